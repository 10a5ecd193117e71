import server/scenarios { count_writes_containing }
import ./scenes {
  add_property, connector, event, list_loft_on, operator, with_server, with_two_sites,
}

with scenarios

test "a replaced key stops working, and no key is stored" {
  with_server(() => {
    _ = add_property("loft")
    air = list_loft_on("air")
    key = operator().post("/sites/air/key", "").text_at("key")
    expect air.show().status() == 401
    expect connector("air", key).get(air.path()).status() == 200
    expect count_writes_containing(key) == 0
  })
}

test "a site's name can't be used again, and an unknown site has no key" {
  with_server(() => {
    expect operator().post("/sites", `{"name":"air"}`).status() == 201
    expect operator().post("/sites", `{"name":"air"}`).status() == 409
    expect operator().post("/sites/bay/key", "").status() == 404
  })
}

test "a site's own phrases for blocks apply to its next snapshot" {
  with_two_sites((air, bay) => {
    path = "/sites/air/block-phrases"
    expect operator().put(path, `{"phrases":["--"]}`).status() == 400
    expect operator().put(path, `{"phrases":["gesperrt"]}`).status() == 204
    for listing in [air, bay] { _ = listing.upload([event("a", 10, 15, "Gesperrt")]) }
    expect air.show().json_at("reservations.0.names_guest") == "false"
    expect bay.show().json_at("reservations.0.names_guest") == "true"
  })
}

test "a site has at most 50 phrases, of 100 bytes each" {
  with_two_sites((_, _) => {
    for (count, size, status) in [(51, 2, 400), (1, 101, 400), (50, 100, 204)] {
      phrases = List.filled_by(count, number => "{number}".pad_start(size, 'p'))
      body = json.object().put("phrases", phrases).finish()
      expect operator().put("/sites/air/block-phrases", body).status() == status
    }
  })
}

test "a known site's padding is a whole number of nights from 0 to 7" {
  with_two_sites((air, _) => {
    path = "/sites/air/padding"
    for nights in 0..=7 {
      expect operator().put(path, "\{\"nights\":{nights}}").status() == 204
    }

    for nights in ["8", "-1", "1.5", `"1"`, "null"] {
      expect operator().put(path, "\{\"nights\":{nights}}").status() == 400
    }

    expect operator().put(path, `{}`).status() == 400
    expect operator().put("/sites/cove/padding", `{"nights":1}`).status() == 404
    expect air.connector.put(path, `{"nights":1}`).status() == 403
  })
}
