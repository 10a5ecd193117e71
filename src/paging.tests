// The lists that come in pages.
import server/scenarios
import ./scenes { add_feed, add_property, book_at, event, Listing, operator, with_two_sites }

with scenarios

// Runs a scene in which barn, cove and loft are listed on air and bay. It's given air's feeds of
// barn and loft.
fn with_three_properties(scene: fn(Listing, Listing)) {
  with_two_sites((air, bay) => {
    on_air = ["barn", "cove"].map(name => {
      _ = add_property(name)
      _ = add_feed(name, "bay", bay.connector)
      add_feed(name, "air", air.connector)
    })

    scene(on_air[0], air)
  })
}

test "properties come in pages of 1 to 200, by name" {
  with_three_properties((_, _) => {
    first = operator().get("/properties?limit=2")
    expect first.json_at("properties") == `["barn","cove"]`
    last = operator().get("/properties?limit=2&from={first.text_at("next").percent_encode()}")
    expect last.json_at("properties") == `["loft"]` and last.json_at("next") == "null"

    for (limit, status) in [(0, 400), (200, 200), (201, 400)] {
      expect operator().get("/properties?limit={limit}").status() == status
    }
  })
}

test "clashes and reviews come in pages, which leave out a property that has none" {
  with_three_properties((barn, loft) => {
    for air in [barn, loft] {
      _ = book_at(air.property, 10, 14)
      _ = air.upload([event("a@air", 12, 16, "Ann")])
      _ = air.upload([])
    }

    for (route, list) in [("/clashes", "properties"), ("/reviews", "feeds")] {
      pages = properties_by_page(route, list)
      expect pages.first_items(2) == ["barn", "loft"] and pages[2..].all(page => page.is_empty())
    }
  })
}

// Reads a route's list one item at a time, until there's no `next`.
fn properties_by_page(route: Str, list: Str) -> List<Text> {
  var pages = List<Text>(), from = ""
  loop {
    page = operator().get("{route}?limit=1&from={from.percent_encode()}")
    size = Size(page.int_at("{list}.size"))
    pages.push(List.filled_by(size, at => page.text_at("{list}.{at}.property")).join(" "))
    if page.json_at("next") == "null" { return pages }
    from = page.text_at("next")
  }
}
