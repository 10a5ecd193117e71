// These tests break each rule in `State.rules` on purpose. The routes never do, so nothing else
// would notice if a rule were weakened or removed.
import ./feed { Elsewhere }
import ./samples { guest, snapshot, stay }
import ./windows { Window }

fn feed_of(uid: Str, second: Int) -> Feed {
  var feed = Feed()
  _ = feed.apply(
    snapshot([guest(uid, 10, 15)], taken_at: Moment.from_seconds(second)),
    Elsewhere {},
  )
  feed
}

fn is_allowed(user_id: Str, role: Int, make_edit: fn(edit State)) -> Bool {
  var before = State {}
  before.properties.insert("loft", Property { time_zone: "UTC" })
  before.feeds.insert(("loft", "air"), feed_of("a", 5))
  var after = copy before, tx = saved_state.fake_tx(user_id, Moment.epoch(), role)
  make_edit(edit after)
  saved_state.run_rules(before, after, edit tx)
  tx.broken_rule is none
}

fn operator_may(make_edit: fn(edit State)) -> Bool { is_allowed("olga", operator_role, make_edit) }

fn add_booking(edit state: State, check_in: Day) {
  state.bookings.insert(("loft", "1"), Booking { guest: "Dora", stay: stay(check_in, 20) })
}

test "a property is never changed or removed" {
  expect not operator_may(state => state.properties.put("loft", Property { time_zone: "Japan" }))
  expect not operator_may(state => state.properties.remove("loft"))
}

test "a feed never goes back to an older snapshot" {
  expect operator_may(state => state.feeds.put(("loft", "air"), feed_of("b", 6)))
  expect not operator_may(state => state.feeds.put(("loft", "air"), feed_of("b", 4)))
  expect not operator_may(state => state.feeds.remove(("loft", "air")))
}

test "a new booking shares no night with another hold" {
  expect operator_may(state => add_booking(edit state, 15))
  expect not operator_may(state => add_booking(edit state, 14))
}

test "only an operator changes the setup or the bookings" {
  air = connector_id("air")
  expect not is_allowed(air, connector_role, state => add_booking(edit state, 15))
  expect not is_allowed(air, connector_role, state => state.sites.put("bay", Site {
    key_hash: "h",
  }))

  expect not is_allowed(air, connector_role, state => {
    _ = state.feeds.update(("loft", "air"), feed => feed.set_window(Window {
      notice: 2,
      horizon: 9,
    }))
  })

  expect not is_allowed("", 0, state => state.links.put(("loft", "air"), Link { hash: "h" }))
  expect not is_allowed("", 0, state => state.properties.put("barn", Property { time_zone: "UTC" }))
}

test "nobody else drops a site's missing reservations" {
  var before = State {}, feed = feed_of("a", 5)
  _ = feed.apply(snapshot([], taken_at: Moment.from_seconds(6)), Elsewhere {})
  before.feeds.insert(("loft", "air"), feed)
  _ = feed.confirm_empty(Moment.from_seconds(6), 0)
  var after = copy before
  var tx = saved_state.fake_tx(connector_id("bay"), Moment.epoch(), connector_role)
  after.feeds.put(("loft", "air"), feed)
  saved_state.run_rules(before, after, edit tx)
  expect tx.broken_rule is not none
}

test "only its connector or an operator changes a site's reservations" {
  for user_id in [connector_id("air"), connector_id("bay"), ""] {
    expect is_allowed(
      user_id,
      connector_role,
      state => state.feeds.put(("loft", "air"), feed_of("b", 6)),
    ) == (user_id == connector_id("air"))
  }
}
