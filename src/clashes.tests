import server/scenarios { move_clock }
import ./samples { stay }
import ./scenes { book_loft, date, event, operator, with_two_sites }

with scenarios

test "two channels that sell the same night clash, until one of them cancels" {
  with_two_sites((air, bay) => {
    _ = book_loft(20, 22)
    _ = air.upload([event("a", 10, 15)])
    _ = bay.upload([event("b", 14, 16), event("c", 16, 20), event("d", 21, 22)])
    found = operator().get("/clashes")
    expect found.text_at("properties.0.property") == "loft"
    expect found.int_at("properties.0.clashes.size") == 2
    expect found.text_at("properties.0.clashes.0.first.site") == "air"
    expect found.text_at("properties.0.clashes.0.second.check_in") == date(14)
    expect found.json_at("properties.0.clashes.1.first.site") == "null"

    _ = bay.upload([event("c", 16, 20)])
    expect operator().get("/clashes").int_at("properties.size") == 0
  })
}

test "a site clashes with itself only if it names two guests" {
  with_two_sites((air, _) => {
    _ = air.upload([event("a", 10, 15), event("b", 9, 16, "Not available")])
    expect operator().get("/clashes").int_at("properties.size") == 0
    _ = air.upload([event("a", 10, 15), event("c", 10, 15)])
    expect operator().get("/clashes").int_at("properties.0.clashes.size") == 1
  })
}

test "a clash ends when its last night has passed" {
  with_two_sites((air, bay) => {
    _ = air.upload([event("a", 0, 4)])
    _ = bay.upload([event("b", 0, 1)])
    expect operator().get("/clashes").int_at("properties.size") == 1
    move_clock(24h)
    expect operator().get("/clashes").int_at("properties.size") == 0
  })
}

test "a list that's cut short says so" {
  with_two_sites((air, _) => {
    _ = air.upload(List.filled_by(46, i => event("{i}", 10, 15)))
    found = operator().get("/clashes")
    expect found.int_at("properties.0.clashes.size") == 1000
    expect found.json_at("properties.0.has_more") == "true"
  })
}

type Few = Int where 0 <= it <= 3
type Limit = Int where 0 <= it <= 30
data Drawn { site: Few?, start: Few, length: Few, names_guest: Bool, is_missing: Bool }

// Tries every pair, in the order that their stays begin.
fn slow_clashes(holds: [Hold]) -> List<Clash> {
  by_date = holds.sorted_by(hold => hold.stay.check_in)
  var clashes = List<Clash>()
  for at, first in by_date {
    for second in by_date[at + 1..] {
      are_guests = [first, second].all(hold => hold.names_guest and not hold.is_missing)
      if second.stay.check_in < first.stay.check_out and (first.site != second.site or are_guests) {
        clashes.push(Clash { first, second })
      }
    }
  }

  clashes
}

test "a feed's clashes are the first of the property's that it's in, in the same order" (
  drawn: List<Drawn>,
  limit: Limit,
) {
  holds = List.filled_by(drawn.size, at => Hold {
    site: drawn[at].site.map(number => "{number}"),
    id: "{at}",
    summary: "",
    names_guest: drawn[at].names_guest,
    stay: stay(2 * drawn[at].start, 2 * drawn[at].start + 1 + drawn[at].length),
    is_missing: drawn[at].is_missing,
  })

  every_clash = slow_clashes(holds)
  expect clashes_among(holds, none, limit) == every_clash.first_items(limit)
  for site in ["0", "1", "2", "3"] {
    own = every_clash.filter(clash => clash.first.site == site or clash.second.site == site)
    expect clashes_among(holds, site, limit) == own.first_items(limit)
  }
}
