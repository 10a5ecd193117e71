import tasks
import server/scenarios { move_clock }
import ./scenes {
  book_loft, calendar_of, changes_in, date, event, later, Listing, operator, with_two_sites,
}

with scenarios

test "direct bookings are checked against the newest snapshot" {
  with_two_sites((air, _) => {
    first = air.upload([event("a", 10, 15), event("b", 20, 22)])
    expect first.text_at("outcome") == "applied" and first.int_at("changes.size") == 2
    expect book_loft(14, 16).text_at("held_by.site") == "air"

    second = air.upload([event("a", 5, 8)])
    expect second.text_at("changes.0.kind") == "moved"
    expect second.text_at("changes.0.was.check_in") == date(10)
    expect second.text_at("changes.1.kind") == "canceled"
    expect book_loft(7, 8).status() == 409 and book_loft(10, 22).status() == 201
  })
}

test "the same snapshot changes nothing, and a different one of the same time is refused" {
  with_two_sites((air, _) => {
    (taken_at, a, b) = (later(), event("a", 10, 15), event("b", 20, 22))
    _ = air.upload([a, b], taken_at)
    before = air.show().body
    expect air.upload([b, a, a], taken_at).text_at("outcome") == "repeated"
    expect air.upload([a], taken_at).text_at("error") == "conflicting_snapshot"
    expect air.show().body == before
    expect air.upload([a, b]).int_at("changes.size") == 0
  })
}

test "a late snapshot is ignored, even if the newer one had changed nothing" {
  with_two_sites((air, _) => {
    _ = air.upload([event("a", 10, 15)])
    delayed = later()
    _ = air.upload([event("a", 10, 15)])
    expect air.upload([event("b", 0, 1)], delayed).text_at("outcome") == "stale"
    expect air.show().text_at("reservations.0.uid") == "a"
  })
}

test "whatever fails while three snapshots race, the newest wins once they're sent again" {
  with_two_sites((air, _) => {
    times = [later(), later(), later()]
    replies =
      simulate(() => tasks.map_index(3, i => air.upload([event("{i}", 9, 10 + i)], times[i])))
    if replies[2].end is :status(200) { expect air.show().text_at("reservations.0.uid") == "2" }

    for i in reverse 0..3 {
      expect air.upload([event("{i}", 9, 10 + i)], times[i]).status() == 200
    }

    expect air.show().int_at("reservations.size") == 1
    expect air.show().text_at("reservations.0.uid") == "2"
  })
}

test "a stay that's over isn't canceled" {
  with_two_sites((air, _) => {
    _ = air.upload([event("a", 0, 2), event("b", 20, 22)])
    move_clock(48h)
    expect air.upload([event("b", 20, 22)]).int_at("changes.size") == 0
    expect air.show().int_at("reservations.size") == 1
  })
}

test "a connector's fast clock doesn't free tonight" {
  with_two_sites((air, _) => {
    move_clock(14h + 57m)
    _ = air.upload([event("a", 0, 1), event("b", 20, 22)], later() + 4m)
    expect book_loft(0, 1).status() == 409
  })
}

test "a bad upload is refused, and changes nothing" {
  with_two_sites((air, bay) => {
    _ = air.upload([event("a", 10, 15)])
    before = air.show().body
    other = [event("b", 0, 1)]
    expect Listing { ..air, connector: bay.connector }.upload(other).status() == 403
    expect air.upload(other, later() + 6m).text_at("error") == "in_the_future"
    expect air.connector.post("{air.path()}/snapshots", calendar_of(other), :text).status() == 400
    expect air.send("BEGIN:VCALENDAR\n", later()).text_at("message")
      == "line 1: the calendar ends before END:VCALENDAR"
    expect air.upload(List.filled_by(1001, i => event("{i}", 0, 1))).status() == 422
    expect air.show().body == before
  })
}

test "a reservation that's listed as canceled isn't carried on by another entry" {
  with_two_sites((air, _) => {
    canceled = "BEGIN:VEVENT\nUID:a\nSTATUS:CANCELLED\nEND:VEVENT\n"
    _ = air.upload([event("a", 10, 15)])
    reply = air.upload([canceled, event("b", each(10, 14), 15)])
    expect changes_in(reply, "uid") == ["b new", "a canceled"]
  })
}

test "an echo doesn't keep a reservation alive that its site lists as canceled" {
  with_two_sites((air, _) => {
    id = book_loft(10, 15).text_at("id")
    taken_at = later()
    _ = later()
    _ = air.fetch_blocks()
    _ = air.upload([event("a", 10, 15, "Closed")], taken_at)

    canceled = "BEGIN:VEVENT\nUID:a\nSTATUS:CANCELLED\nEND:VEVENT\n"
    reply = air.upload([canceled, event("echo", 10, 15, "Closed")])
    expect changes_in(reply, "uid") == ["a canceled"]
    _ = operator().delete("/properties/loft/bookings/{id}")
    expect book_loft(10, 15).status() == 201
  })
}

test "a UID that's listed both as canceled and as a stay is a stay" {
  with_two_sites((air, _) => {
    both = ["BEGIN:VEVENT\nUID:a\nSTATUS:CANCELLED\nEND:VEVENT\n", event("a", 10, 15)]
    expect changes_in(air.upload(both), "uid") == ["a new"]
    expect air.upload(both).int_at("changes.size") == 0
  })
}

test "a long summary is cut to 200 bytes, but not inside a character" {
  with_two_sites((air, _) => {
    _ = air.upload([event("a", 10, 15, "x{"é".repeat(150)}")])
    summary = air.show().text_at("reservations.0.summary")
    expect summary == "x{"é".repeat(99)}" and summary.size == 199
  })
}
