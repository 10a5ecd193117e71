import tasks
import server/scenarios { move_clock, Reply }
import ./scenes {
  book_loft, changes_in, count_reviews, event, later, list_at, mark_of, operator, with_two_sites,
}

with scenarios

test "an empty feed frees no dates until an operator confirms it" {
  with_two_sites((air, _) => {
    _ = air.upload([event("a", 10, 15)])
    first_empty = later()
    expect air.upload([], first_empty).text_at("outcome") == "held"
    expect air.upload([]).text_at("outcome") == "held"
    expect book_loft(10, 15).status() == 409

    reviews = operator().get("/reviews")
    expect reviews.int_at("feeds.size") == 1 and reviews.text_at("feeds.0.site") == "air"
    expect reviews.text_at("feeds.0.empty_since") == "{first_empty}"

    body = json.object().put("empty_since", "{first_empty}").finish()
    expect air.connector.post("{air.path()}/confirm-empty", body).status() == 403
    expect air.confirm_empty("{first_empty}").text_at("changes.0.kind") == "canceled"
    expect book_loft(10, 15).status() == 201
    expect air.upload([]).text_at("outcome") == "applied"
    expect operator().get("/reviews").int_at("feeds.size") == 0
  })
}

test "a feed that recovers needs no confirmation, and an old one doesn't count for the next time" {
  with_two_sites((air, _) => {
    _ = air.upload([event("a", 10, 15)])
    _ = air.upload([])
    since = air.show().text_at("empty_since")
    expect air.upload([event("a", 10, 15)]).int_at("changes.size") == 0
    expect air.confirm_empty(since).status() == 409

    _ = air.upload([])
    expect air.confirm_empty(since).status() == 409
    expect book_loft(10, 15).status() == 409
  })
}

test "when a confirmation races the feed's recovery, the dates end up taken" {
  with_two_sites((air, _) => {
    _ = air.upload([event("a", 10, 15)])
    _ = air.upload([])
    (since, taken_at) = (air.show().text_at("empty_since"), later())
    _ = simulate(only: [], () => {
      tasks.all(() => air.confirm_empty(since), () => air.upload([event("a", 10, 15)], taken_at))
    })

    expect book_loft(10, 15).status() == 409
  })
}

test "a feed with only past stays is empty, unless its reservations are over too" {
  with_two_sites((air, bay) => {
    _ = air.upload([event("a", 0, 1), event("b", 10, 15)])
    _ = bay.upload([event("c", 1, 2)])
    move_clock(48h)
    expect air.upload([event("a", 0, 1)]).text_at("outcome") == "held"
    expect bay.upload([]).text_at("outcome") == "applied"
  })
}

test "a feed needs no confirmation if it lists every reservation as canceled" {
  with_two_sites((air, _) => {
    _ = air.upload([event("a", 10, 15), event("b", 20, 22)])
    [a, b] = ["a", "b"].map(uid => "BEGIN:VEVENT\nUID:{uid}\nSTATUS:CANCELLED\nEND:VEVENT\n")
      else panic("there are two")

    if each(true, false) {
      first = air.upload([a])
      expect first.text_at("outcome") == "held"
      expect changes_in(first, "uid") == ["a canceled"]
    }

    expect air.upload([a, b]).text_at("outcome") == "applied"
    history = operator().get("/properties/loft/changes?after=2")
    expect changes_in(history, "uid") == ["a canceled", "b canceled"]
  })
}

test "an inferred echo that outlives its stay is listed, and may be ruled a reservation" {
  with_two_sites((air, bay) => {
    _ = air.upload([event("a", 10, 15), event("b", 25, 26)])
    _ = bay.fetch_blocks()
    _ = bay.upload([event("x", 10, 15, "Closed")])
    expect operator().get("/reviews").int_at("feeds.size") == 0

    _ = air.upload([event("b", 25, 26)])
    expect operator().get("/reviews").text_at("feeds.0.lingering_echoes.0.uid") == "x"
    expect bay.rule("x", 10, 15, "reservation").text_at("changes.0.kind") == "new"
    expect bay.upload([event("y", 10, 15, "Closed")]).int_at("changes.size") == 0
    expect book_loft(10, 15).status() == 409
    expect operator().get("/reviews").int_at("feeds.size") == 0
  })
}

test "a reservation that's ruled an echo stays one, until the site stops listing it" {
  with_two_sites((air, bay) => {
    _ = air.upload([event("a", 10, 15)])
    _ = bay.upload([event("x", 10, 15, "Closed")])
    expect bay.rule("x", 10, 15, "echo").text_at("changes.0.kind") == "canceled"
    expect bay.rule("x", 10, 15, "echo").int_at("changes.size") == 0
    expect bay.upload([event("y", 10, 15, "Closed")]).int_at("changes.size") == 0
    expect operator().get("/clashes").int_at("properties.size") == 0

    _ = bay.upload([])
    expect bay.upload([event("y", 10, 15, "Closed")]).text_at("changes.0.kind") == "new"
  })
}

test "a ruling needs an unmarked entry that the site still lists" {
  with_two_sites((air, _) => {
    mark = mark_of(10, 15)
    _ = air.upload([event("a", 10, 15), event(mark, 10, 15)])
    expect air.rule("b", 10, 15, "echo").text_at("error") == "no_such_entry"
    expect air.rule(mark, 10, 15, "reservation").text_at("error") == "has_mark"
    _ = air.upload([])
    expect air.rule("a", 10, 15, "echo").text_at("error") == "feed_is_empty"
  })
}

test "a ruling cancels the entry that it names, and not one like it that has no UID" {
  with_two_sites((air, _) => {
    named = event("x", 10, 15, "Closed")
    _ = air.upload([event("", 10, 15, "Closed"), named])
    _ = air.rule("", 10, 15, "echo")
    _ = air.rule("", 10, 15, "reservation")
    expect list_at(air.show(), "reservations", "id", "uid") == ["2 x", "3 "]

    ruled = air.rule("x", 10, 15, "echo")
    expect changes_in(ruled, "uid") == ["x canceled"]
    expect list_at(air.show(), "reservations", "id", "uid") == ["3 "]
  })
}

test "an echo that's ruled a reservation is new, even if a missing stay that's over had its UID" {
  with_two_sites((air, _) => {
    _ = book_loft(10, 15)
    _ = air.fetch_blocks()
    echo = event("x", 10, 15, "Closed")
    _ = air.upload([event("x", 0, 1, "Closed"), echo])
    expect air.upload([echo]).text_at("outcome") == "held"
    move_clock(48h)
    expect changes_in(air.rule("x", 10, 15, "reservation"), "id") == ["2 new"]
  })
}

test "a ruling on a named entry with no UID lasts, but doesn't pass to another guest" {
  with_two_sites((air, _) => {
    _ = air.upload([event("", 10, 15, "Ann")])
    _ = air.rule("", 10, 15, "echo")
    expect air.upload([event("", 10, 15, "Ann")]).int_at("changes.size") == 0
    expect air.upload([event("", 10, 15, "Bob")]).text_at("changes.0.kind") == "new"
  })
}

test "a ruled echo isn't up for review when its nights are for sale, but a named guest takes them" {
  with_two_sites((air, _) => {
    id = book_loft(10, 15).text_at("id")
    _ = air.fetch_blocks()
    _ = air.upload([event("x", 10, 15, "Closed")])
    _ = operator().delete("/properties/loft/bookings/{id}")
    expect count_reviews() == 1

    _ = air.rule("x", 10, 15, "echo")
    expect air.upload([event("x", 10, 15, "Closed")]).int_at("changes.size") == 0
    expect count_reviews() == 0
    expect air.upload([event("x", 10, 15, "Ann")]).text_at("changes.0.kind") == "new"
  })
}
