// What becomes of the reservations that a feed had when it went suddenly empty.
import error
import server/scenarios { move_clock }
import ./feed { Feed, Outcome }
import ./holds { holds_of }
import ./samples { guest, snapshot }
import ./snapshots { Entry, Snapshot }
import ./state { State }
import ./stays { Day }
import ./uploads
import ./scenes {
  book_loft, changes_in, count_clashes, count_reviews, event, list_at, Listing, operator,
  with_two_sites,
}

fn ann() -> Text { event("ann", 0, 4, "Ann") }
fn bob() -> Text { event("bob", 10, 14, "Bob") }
fn cy() -> Text { event("cy", 20, 23, "Cy") }

// Runs a scene in which air has lost Ann and Bob. It's given the feed's `empty_since`.
fn with_two_missing(scene: fn(Listing, Listing, Str)) {
  with_two_sites((air, bay) => {
    _ = air.upload([ann(), bob()])
    expect air.upload([]).text_at("outcome") == "held"
    scene(air, bay, air.show().text_at("empty_since"))
  })
}

test "a new guest holds their nights at once, and frees no missing reservation's" with scenarios {
  with_two_missing((air, bay, since) => {
    reply = air.upload([cy()])
    expect reply.text_at("outcome") == "held" and changes_in(reply, "summary") == ["Cy new"]
    expect changes_in(operator().get("/properties/loft/changes?after=2"), "summary") == ["Cy new"]
    expect bay.fetch_blocks() == [(0, 4), (10, 14), (20, 23)]
    expect operator().get("/reviews").text_at("feeds.0.empty_since") == since

    expect changes_in(air.confirm_empty(since), "summary") == ["Ann canceled", "Bob canceled"]
    expect bay.fetch_blocks() == [(20, 23)] and count_reviews() == 0
  })
}

test "a feed needs no confirmation once the site has accounted for each one" with scenarios {
  with_two_missing((air, _, since) => {
    first = air.upload([ann()])
    expect first.text_at("outcome") == "held" and changes_in(first).is_empty()
    expect list_at(air.show(), "missing", "id", "summary") == ["2 Bob"]
    expect list_at(air.show(), "reservations", "id", "summary") == ["1 Ann", "2 Bob"]

    second = air.upload([ann(), bob().replace("END:VEVENT", "STATUS:CANCELLED\nEND:VEVENT")])
    expect second.text_at("outcome") == "applied"
      and changes_in(second, "summary") == ["Bob canceled"]
    expect count_reviews() == 0 and air.confirm_empty(since).status() == 409
    expect air.show().int_at("missing.size") == 0
  })
}

test "when more reservations go missing, an earlier confirmation doesn't count" with scenarios {
  with_two_missing((air, bay, since) => {
    _ = air.upload([cy()])
    expect air.upload([]).text_at("outcome") == "held"
    expect air.confirm_empty(since).status() == 409
    expect bay.fetch_blocks() == [(0, 4), (10, 14), (20, 23)]

    expect air.show().text_at("empty_since") == air.show().text_at("taken_at")
    confirmed = air.confirm_empty(air.show().text_at("empty_since"))
    expect changes_in(confirmed, "summary").sorted()
      == ["Ann canceled", "Bob canceled", "Cy canceled"]
  })
}

test "a missing reservation clashes with other channels, but not with its own site" with scenarios {
  with_two_missing((air, bay, _) => {
    reply = air.upload([event("eve", 12, 16, "Eve")])
    expect reply.text_at("outcome") == "held" and changes_in(reply, "summary") == ["Eve new"]
    expect count_clashes() == 0 and bay.fetch_blocks() == [(0, 4), (10, 16)]
    expect book_loft(10, 11).status() == 409

    _ = bay.upload([event("gus", 10, 11, "Gus")])
    expect count_clashes() == 1
  })
}

test "a missing reservation may come back moved or renamed" with scenarios {
  with_two_missing((air, bay, _) => {
    reply = air.upload([event("ann", 6, 8, "Ann"), event("bob-2", 10, 14, "Bob")])
    expect reply.text_at("outcome") == "applied" and changes_in(reply, "summary") == ["Ann moved"]
    expect bay.fetch_blocks() == [(6, 8), (10, 14)]
  })
}

test "a new guest with a missing one's summary and one of their nights frees none" with scenarios {
  with_two_sites((air, bay) => {
    _ = air.upload([event("a@air", 10, 20)])
    _ = air.upload([])
    reply = air.upload([event("b@air", 19, 22)])
    expect reply.text_at("outcome") == "held"
    expect changes_in(reply, "uid") == ["b@air new"]
    expect count_clashes() == 0 and book_loft(10, 19).status() == 409

    confirmed = air.confirm_empty(air.show().text_at("empty_since"))
    expect changes_in(confirmed, "uid") == ["a@air canceled"]
    expect bay.fetch_blocks() == [(19, 22)]
  })
}

test "a summary carries a missing reservation on its own nights, and a listed one to others"
    with scenarios {
  with_two_sites((air, _) => {
    (is_missing, last, changes) = each(
      (true, event("b@air", 10, 20), ""),
      (true, event("a@air", 19, 22), "Reserved moved"),
      (false, event("b@air", 19, 22), "Reserved moved"),
    )

    _ = air.upload([event("a@air", 10, 20)])
    if is_missing { _ = air.upload([]) }
    reply = air.upload([last])
    expect reply.text_at("outcome") == "applied"
      and changes_in(reply, "summary").join(", ") == changes
  })
}

test "a guest who came after the feed went empty is canceled as usual" with scenarios {
  with_two_missing((air, _, since) => {
    _ = air.upload([cy()])
    expect changes_in(air.upload([ann()]), "summary") == ["Cy canceled"]
    expect air.show().text_at("empty_since") == since
  })
}

test "a reservation stops being missing when its stay is over, even with no upload" with scenarios {
  with_two_missing((air, _, _) => {
    _ = air.upload([cy()])
    move_clock(24h * 13)
    expect list_at(air.show(), "missing", "id", "summary") == ["2 Bob"] and count_reviews() == 1
    expect air.rule("cy", 20, 23, "echo").text_at("error") == "feed_is_empty"

    move_clock(24h)
    expect air.show().json_at("empty_since") == "null" and count_reviews() == 0
    expect changes_in(air.rule("cy", 20, 23, "echo"), "summary") == ["Cy canceled"]
    expect air.upload([cy()]).text_at("outcome") == "applied"
  })
}

test "a block's echo doesn't pass for a missing reservation" with scenarios {
  with_two_sites((air, bay) => {
    _ = air.upload([event("x", 10, 14, "Closed")])
    _ = bay.upload([bob()])
    _ = air.upload([])
    expect air.fetch_blocks() == [(10, 14)]
    reply = air.upload([event("echo", 10, 14, "Closed")])
    expect reply.text_at("outcome") == "held" and changes_in(reply).is_empty()
    expect air.upload([event("x", 10, 14, "Closed")]).text_at("outcome") == "applied"
  })
}

test "a held feed's site gets no block that could pass for one that it lists" with scenarios {
  with_two_missing((air, bay, _) => {
    _ = bay.upload([cy()])
    _ = air.upload([event("x", 21, 23, "Closed")])
    expect air.fetch_blocks() == [(20, 21)]
  })
}

// What a snapshot says about one guest.
type Mention = left_out | canceled | early | late
type Step = upload([Mention; 3]) | upload_empty | confirm | next_day

// The rules for missing reservations, for guests whose UIDs never change.
data Model { listed: List<Entry> = [], missing: List<Entry> = [], empty_since: Moment? = none }

fn Model.upload(edit self, taken: Snapshot) {
  @listed.retain(entry => is_unaccounted_for(entry, taken))
  @missing.retain(entry => is_unaccounted_for(entry, taken))
  if taken.entries.is_empty() and not @listed.is_empty() {
    @missing.extend(@listed)
    @empty_since = taken.taken_at
  }

  @listed = taken.entries
  if @missing.is_empty() { @empty_since = none }
}

fn is_unaccounted_for(entry: Entry, taken: Snapshot) -> Bool {
  entry.stay.check_out > taken.today
    and not taken.canceled_uids.has(entry.uid)
    and not taken.entries.any(listed => listed.uid == entry.uid)
}

fn snapshot_with(mentions: [Mention], today: Day, now: Moment) -> Snapshot {
  var taken = snapshot([], today, now)
  for number, mention in mentions {
    name = "{number}"
    match mention {
      :left_out => {}
      :canceled => { taken.canceled_uids.add(name) }
      :early => taken.entries.push(guest(name, today, today + 1 + number, name))
      :late => taken.entries.push(guest(name, today + 5, today + 6 + number, name))
    }
  }

  taken
}

test "a feed holds just the guests that it lists, and those that are missing" (steps: List<Step>) {
  var state = State {}, model = Model {}, today: Day = 0, now = Moment.epoch()
  state.feeds.insert(("loft", "air"), Feed())
  for step in steps {
    now += 1s
    match step {
      :upload(_) | :upload_empty => {
        taken = if step is :upload(mentions) {
          snapshot_with(mentions, today, now)
        } else {
          snapshot([], today, now)
        }

        model.upload(taken)
        outcome = uploads.apply_snapshot(edit state, "loft", "air", taken, now).outcome
        expect outcome == if model.missing.is_empty() { :applied } else { :held }
      }
      :confirm => if model.empty_since is some(since) {
        _ = state.feeds.update(("loft", "air"), feed => { _ = feed.confirm_empty(since, today) })
        model = Model { listed: model.listed }
      }
      :next_day => today += 1
    }

    upcoming = (model.listed + model.missing).filter(entry => entry.stay.check_out > today)
    expect holds_of(state, "loft", today).map(hold => "{hold.summary} {hold.stay}").sorted()
      == upcoming.map(entry => "{entry.summary} {entry.stay}").sorted()
    expect state.feeds.get(("loft", "air"))?.empty_since == model.empty_since
  }
}

test "an echo is still one when the feed comes back from being blank" with scenarios {
  with_two_sites((air, _) => {
    id = book_loft(10, 14).text_at("id")
    _ = air.fetch_blocks()
    is_ruled = each(false, true)
    shown = [ann(), event("x", 10, 14, if is_ruled { "Reserved" } else { "Closed" })]
    _ = air.upload(shown)
    if is_ruled { _ = air.rule("x", 10, 14, "echo") }
    _ = operator().delete("/properties/loft/bookings/{id}")
    _ = air.fetch_blocks()

    for _ in 0..2 { expect air.upload([]).text_at("outcome") == "held" }
    reply = air.upload(shown)
    expect reply.text_at("outcome") == "applied" and changes_in(reply).is_empty()
    expect book_loft(10, 14).status() == 201
  })
}

test "a blank calendar's echoes are forgotten once it's confirmed, or if they'd gone before"
    with scenarios {
  with_two_sites((air, _) => {
    id = book_loft(10, 14).text_at("id")
    _ = air.fetch_blocks()
    closed = event("x", 10, 14, "Closed")
    _ = air.upload([ann(), closed])
    _ = operator().delete("/properties/loft/bookings/{id}")
    _ = air.fetch_blocks()

    is_confirmed = each(true, false)
    _ = air.upload(if is_confirmed { [] } else { [closed] })
    if is_confirmed { _ = air.confirm_empty(air.show().text_at("empty_since")) }
    _ = air.upload([])
    expect changes_in(air.upload([closed]), "summary") == ["Closed new"]
  })
}

test "a ruled echo that comes back from a blank calendar is up for review" with scenarios {
  with_two_sites((air, _) => {
    closed = event("x", 10, 14, "Closed")
    _ = air.upload([ann(), closed])
    _ = air.rule("x", 10, 14, "echo")
    _ = air.upload([])
    expect changes_in(air.upload([ann(), closed])).is_empty() and count_reviews() == 1

    _ = air.rule("x", 10, 14, "echo")
    expect count_reviews() == 0
  })
}

test "reservations can't pile up unconfirmed until the feed is too large to confirm" {
  var state = State {}
  state.feeds.insert(("loft", "air"), Feed())
  for round in 0..5 {
    expect upload_guests(edit state, 2 * round, 1000) is :applied | :held
    expect upload_guests(edit state, 2 * round + 1, 0) is :held
  }

  expect upload_guests(edit state, 10, 1) fails error.Error { status: 422, .. }
  expect holds_of(state, "loft", 0).size == 5000
}

// Uploads `count` guests that no other snapshot has, as of that `second`.
fn upload_guests(edit state: State, second: Int, count: Size) -> Outcome {
  now = Moment.from_seconds(second)
  guests = List.filled_by(count, at => guest("{second}-{at}", 1, 2, "{second}"))
  uploads.apply_snapshot(edit state, "loft", "air", snapshot(guests, 0, now), now).outcome
}
