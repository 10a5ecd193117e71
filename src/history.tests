import server/scenarios
import ./samples { guest }
import ./scenes { changes_in, event, later, operator, unnamed, with_two_sites }
import ./tracking { track }

test "each change is listed once, in order" with scenarios {
  with_two_sites((air, bay) => {
    taken_at = later()
    for _ in 0..2 { _ = air.upload([event("a", 10, 15)], taken_at) }
    _ = bay.upload([event("b", 0, 1)])
    _ = air.upload([event("a", 11, 15)])
    _ = air.upload([])
    _ = air.confirm_empty(air.show().text_at("empty_since"))

    all = operator().get("/properties/loft/changes")
    expect all.int_at("changes.size") == 4
    expect List.filled_by(
      4,
      i => "{all.text_at("changes.{i}.site")} {all.text_at("changes.{i}.kind")}",
    ) == ["air new", "bay new", "air moved", "air canceled"]

    page = operator().get("/properties/loft/changes?after=2&limit=1")
    expect page.int_at("changes.size") == 1 and page.int_at("changes.0.number") == 3
    expect operator().get("/properties/barn/changes").status() == 404
  })
}

test "a ruling is in the history just when it changes a reservation" with scenarios {
  with_two_sites((air, _) => {
    _ = air.upload([unnamed("s@air", 50, 60)])
    for verdict in ["closure", "closure", "reservation"] {
      expect air.rule("s@air", 50, 60, verdict).status() == 200
    }

    expect changes_in(operator().get("/properties/loft/changes"), "id")
      == ["1 new", "1 canceled", "2 new"]
  })
}

test "only a property's latest changes are kept" {
  var state = State {}
  changes = track([], [guest("a", 1, 2), guest("b", 2, 3)], 0, 0).changes
  for property in ["loft", "barn", "loft"] {
    record(edit state, property, "air", changes, Moment.epoch(), kept: 3)
  }

  expect state.history.all().keys()
    == [("barn", 1), ("barn", 2), ("loft", 2), ("loft", 3), ("loft", 4)]
}
