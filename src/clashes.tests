import server/scenarios { move_clock }
import ./scenes { book_loft, event, operator, with_two_sites }

with scenarios

test "two channels that sell the same night clash, until one of them cancels" {
  with_two_sites((air, bay) => {
    _ = book_loft(20, 22)
    _ = air.upload([event("a", 10, 15)])
    _ = bay.upload([event("b", 14, 16), event("c", 16, 20), event("d", 21, 22)])
    found = operator().get("/clashes")
    expect found.text_at("properties.0.property") == "loft"
    expect found.int_at("properties.0.clashes.size") == 2
    expect found.text_at("properties.0.clashes.0.first.site") == "air"
    expect found.text_at("properties.0.clashes.0.second.check_in") == "2027-03-14"
    expect found.json_at("properties.0.clashes.1.first.site") == "null"

    _ = bay.upload([event("c", 16, 20)])
    expect operator().get("/clashes").int_at("properties.size") == 0
  })
}

test "a site clashes with itself only if it names two guests" {
  with_two_sites((air, _) => {
    _ = air.upload([event("a", 10, 15), event("b", 9, 16, "Not available")])
    expect operator().get("/clashes").int_at("properties.size") == 0
    _ = air.upload([event("a", 10, 15), event("c", 10, 15)])
    expect operator().get("/clashes").int_at("properties.0.clashes.size") == 1
  })
}

test "a clash ends when its last night has passed" {
  with_two_sites((air, bay) => {
    _ = air.upload([event("a", 1, 5)])
    _ = bay.upload([event("b", 1, 2)])
    expect operator().get("/clashes").int_at("properties.size") == 1
    move_clock(24h)
    expect operator().get("/clashes").int_at("properties.size") == 0
  })
}

test "a list that's cut short says so" {
  with_two_sites((air, _) => {
    _ = air.upload(List.filled_by(46, i => event("{i}", 10, 15)))
    found = operator().get("/clashes")
    expect found.int_at("properties.0.clashes.size") == 1000
    expect found.json_at("properties.0.has_more") == "true"
  })
}
