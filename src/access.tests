import server/access_test { Customer }
import server/request_search
import server/scenarios { anonymous }
import ./scenes { add_property, book_loft, event, list_loft_on, operator, with_server }

with scenarios

fn with_loft(scene: fn()) {
  with_server(() => {
    _ = add_property("loft")
    scene()
  })
}

test "only an operator may use a route that isn't for connectors or links" {
  with_loft(() => {
    air = list_loft_on("air")
    for route in [
      "GET /properties",
      "POST /properties",
      "GET /properties/loft",
      "GET /properties/loft/changes",
      "POST /properties/loft/bookings",
      "DELETE /properties/loft/bookings/1",
      "POST /properties/loft/feeds",
      "POST /properties/loft/feeds/air/link",
      "PUT /properties/loft/feeds/air/window",
      "POST /properties/loft/feeds/air/confirm-empty",
      "POST /properties/loft/feeds/air/rulings",
      "POST /sites",
      "POST /sites/air/key",
      "PUT /sites/air/block-phrases",
      "PUT /sites/air/padding",
      "GET /clashes",
      "GET /reviews",
    ] {
      (method, path) = route.cut(' ')
      expect air.connector.call(method, path else "", "").status() == 403
      expect anonymous().call(method, path else "", "").status() == 401
    }

    expect anonymous().get(air.path()).status() == 401
    expect anonymous().post("{air.path()}/snapshots", "").status() == 401
  })
}

test "the health check needs no token" {
  with_server(() => { expect anonymous().get("/healthz").status() == 200 })
}

// Takes one site through a reservation, an echo, a ruling and an empty feed.
fn set_up_site(name: Str) -> Customer {
  listing = list_loft_on(name)
  _ = book_loft(0, 2)
  _ = anonymous().get(listing.calendar_path)
  _ = listing.upload([event("{name}-guest", 10, 15), event("{name}-echo", 0, 2, "Closed")])
  _ = listing.rule("{name}-echo", 0, 2, "echo")
  _ = listing.upload([])
  _ = listing.confirm_empty(listing.show().text_at("empty_since"))
  _ = listing.upload([event("{name}-guest", 20, 25)])
  Customer { people: [listing.connector], staff: [operator()] }
}

test "no sequence of requests breaks a rule or panics" (seed: request_search.Seed) {
  request_search.run(with_loft, seed, set_up_site)
}
