// Feeds take generated calendars, as their windows change and the days pass.
import ./feed { Elsewhere, Feed, Receipt, Verdict }
import ./samples { block, guest, Night, snapshot, Span, stay, stay_of }
import ./snapshots { Entry, Snapshot }

type Few = Int where 0 <= it <= 2

data Event { nights: Span, is_named: Bool }

// An event's UID is its position.
data Round { is_next_day: Bool, days_late: Few, notice: Few, horizon: Night?, events: [Event?; 4] }

fn Round.window(self) -> Window {
  Window { notice: @notice, horizon: @horizon.map(days => max(days, @notice + 1)) }
}

fn Round.calendar(self, today: Day, taken_at: Moment) -> Snapshot {
  var entries = List<Entry>()
  for uid, listed in @events {
    event = listed else continue
    entry = if event.is_named { guest("{uid}", 0, 1) } else { block("{uid}", 0, 1) }
    entries.push(Entry { ..entry, stay: stay_of(event.nights, today) })
  }

  entries.sort_by(entry => (entry.stay.check_in, entry.stay.check_out))
  Snapshot { ..snapshot(entries, today, taken_at), day: today - @days_late }
}

fn reservations_of(feed: Feed, today: Day) -> List<Entry> {
  (feed.listed + feed.missing).map(held => held.entry).filter(entry => entry.stay.check_out > today)
}

fn by_night(entries: [Entry], today: Day) -> Set<(Text, Int)> {
  var nights = Set<(Text, Int)>()
  for entry in entries {
    for night in max(entry.stay.check_in, today)..entry.stay.check_out {
      nights.add((entry.uid, night))
    }
  }

  nights
}

fn nights_of(entries: [Entry], today: Day) -> Set<Int> {
  Set.of(by_night(entries, today).map(((_, night)) => night))
}

// Whether the event with the reservation's UID shares a night with it, or can only be it moved.
fn is_apart(own: Entry, reservations: [Entry], guests: [Entry], calendar: Snapshot) -> Bool {
  by_night(calendar.entries, calendar.today).has_any(by_night([own], calendar.today))
    or (guests.any(event => event.uid == own.uid)
      and reservations.count(other => other.uid == own.uid) == 1)
}

// Whether that event has the missing guest's very nights, or has them and no others on sale.
fn could_bring_back(uid: Str, own: Entry, calendar: Snapshot, off_sale: [(Text, Int)]) -> Bool {
  shown = nights_of(calendar.entries.filter(event => event.uid == uid), calendar.today)
  on_sale = shown.difference(Set.of(off_sale.map(((_, night)) => night)))
  nights = nights_of([own], calendar.today)
  shown == nights or (shown.has_all(nights) and nights.has_all(on_sale) and not on_sale.is_empty())
}

test "closures and reservations match a model that goes night by night" (rounds: [Round; 5]) {
  var feed = Feed(), today: Day = 0, had_closure = Set<Text>(), ended = List<Entry>()
  for at, round in rounds {
    if round.is_next_day { today += 1 }
    (window, calendar) = (round.window(), round.calendar(today, Moment.from_seconds(at)))
    before = reservations_of(feed, today)
    unnamed = calendar.entries.filter(event => not event.names_guest)
    for held in feed.listed + feed.missing {
      if held.entry.stay.check_out <= today { ended.push(held.entry) }
    }

    ended.retain(own => own.stay.check_out >= max(calendar.day, today - 1))
    guests = unnamed.filter(event => {
      known = if event.stay.check_in == today { before + ended } else { before }
      known.any(own => own.uid == event.uid) and not had_closure.has(event.uid)
    })

    reserved = by_night(before.filter(own => not own.names_guest) + guests, today)
    off_sale = by_night(unnamed, today).keys().filter(((_, night)) => {
      ahead = night - calendar.day
      ahead < window.notice or (window.horizon is some(days) and ahead >= days)
    })

    is_empty = off_sale.size == by_night(calendar.entries, today).size
    (was_listed, was_missing) = (feed.listed.map(held => held.entry), feed.missing)
    feed.set_window(window)
    changes = feed.apply(calendar, Elsewhere {}).changes
    listed = by_night(feed.listed.map(held => held.entry), today)

    // Any other night is a closure, unless its event stands in for a guest who has left their own.
    // If several events could, the model leaves open which does.
    strays =
      before.filter(own => not own.names_guest and not is_apart(own, before, guests, calendar))
    others = Set.of(off_sale).difference(reserved)
    (stand_ins, closures) = (others.intersection(listed), others.difference(listed))
    for (uid, night) in stand_ins {
      there = strays.filter(own => nights_of([own], today).has(night))
      expect stand_ins.count(shown => shown.1 == night) <= there.size
      expect there.any(
        own => (was_listed.has(own) and not is_empty)
          or could_bring_back(uid, own, calendar, off_sale)
      )
    }

    gone = was_listed.filter(own => not calendar.uids().has(own.uid))
    if is_empty {
      expect nights_of(reservations_of(feed, today), today).has_all(nights_of(gone, today))
      expect changes.all(change => change.kind is not :canceled)
    } else {
      covered = nights_of(gone.filter(own => not own.names_guest), today)
        .intersection(nights_of(unnamed, today))
      expect nights_of(feed.listed.map(held => held.entry), today).has_all(covered)
      expect feed.missing.all(held => was_missing.has(held))
    }

    expect by_night(feed.echoes.map(echo => echo.entry), today) == closures
    expect listed == by_night(calendar.entries, today).difference(closures)

    had_closure.retain(uid => {
      off_sale.any(shown => shown.0 == uid)
        or feed.missing.any(held => held.entry.uid == uid)
        or (ended.any(own => own.uid == uid) and not calendar.uids().has(uid))
    })

    had_closure.extend(closures.map(((uid, _)) => uid))
  }
}

test "beside blocks and padding, a window frees no listed reservation, and unsettles no repeat" (
  rounds: [(Round, [Span; 2]?); 4],
  padding: Few,
) {
  var feed = Feed(), today: Day = 0
  for at, (round, fetched) in rounds {
    if round.is_next_day { today += 1 }
    now = Moment.from_seconds(3 * at)
    if fetched is some(blocks) {
      _ = feed.record_fetch(
        Nights.of(blocks.map(nights => stay_of(nights, today))).runs,
        now,
        today,
      )
    }

    calendar = Snapshot { ..round.calendar(today, now + 1s), padding }
    var plain = copy feed
    plain.set_window(always_on_sale)
    _ = plain.apply(calendar, Elsewhere {})

    // With no window, each of these would be inside a reservation that could be it.
    still_listed = reservations_of(feed, today).filter(own => plain.listed.any(held => {
      (held.entry.uid == own.uid or not (own.names_guest or calendar.uids().has(own.uid)))
        and nights_of([held.entry], today).has_all(nights_of([own], today))
    }))

    feed.set_window(round.window())
    _ = feed.apply(calendar, Elsewhere {})
    expect nights_of(reservations_of(feed, today), today).has_all(nights_of(still_listed, today))

    // With or without a window, padding may be guessed anew where unnamed entries overlap.
    unnamed = calendar.entries.filter(event => not event.names_guest)
    is_guess = padding > 0 and by_night(unnamed, today).size > nights_of(unnamed, today).size
    again = feed.apply(Snapshot { ..calendar, taken_at: now + 2s }, Elsewhere {})
    expect again.changes.is_empty() or is_guess
  }
}

// Returns a feed that has the first round's events as reservations, and then the next one's window.
fn feed_before(first: Round, next: Round) -> Feed {
  var feed = Feed()
  _ = feed.apply(first.calendar(0, Moment.epoch()), Elsewhere {})
  feed.set_window(next.window())
  feed
}

// Returns an event for each run of those nights that's off sale.
fn closures_on(nights: Span, feed: Feed, calendar: Snapshot) -> List<Entry> {
  feed.window.off_sale(calendar.day).inside(stay_of(nights, calendar.today)).map(run => Entry {
    ..block("closure-{run.check_in}", run.check_in, run.check_out),
    summary: "Not available",
  })
}

fn unordered(receipt: Receipt) -> List<Text> {
  receipt.changes.map(change => "{change.kind} {change.reservation.entry}").sorted()
}

test "closures make no difference to guests who are listed apart from them, or are missing" (
  first: Round,
  next: Round,
  closed: Span,
  was_blank: Bool,
) {
  var feed = feed_before(first, next), calendar = next.calendar(0, Moment.from_seconds(2))
  if was_blank {
    _ = feed.apply(snapshot([], 0, Moment.from_seconds(1)), Elsewhere {})
  }

  uids = calendar.uids()
  calendar.entries += feed.listed.map(held => held.entry).filter(own => not uids.has(own.uid))

  var plain = copy feed
  expected = plain.apply(calendar, Elsewhere {})
  calendar.entries += closures_on(closed, feed, calendar)
  expect unordered(feed.apply(calendar, Elsewhere {})) == unordered(expected)
  expect Set.of(reservations_of(feed, 0)) == Set.of(reservations_of(plain, 0))
  expect feed.missing == plain.missing
}

test "a guest who extends by their check-out day holds every night, whatever else is listed" (
  first: Round,
  earlier: [Round?; 2],
  last: Round,
  days_left: Few,
  more_nights: Night,
  is_named: Bool,
  padding: Few,
) {
  (today, check_out) = (5, 5 + days_left)
  known = if is_named { guest("known", 0, check_out, "Kim") } else { block("known", 0, check_out) }
  extended = Entry { ..known, stay: stay(each(0, today), check_out + more_nights + 1) }
  var feed = Feed(), calendar = first.calendar(0, Moment.epoch())
  calendar.entries.push(known)
  _ = feed.apply(calendar, Elsewhere {})
  number = feed.listed.first_where(held => held.entry == known)?.number

  // A stay that's over is left out of its snapshot.
  for at, round in earlier {
    calendar = (round else continue).calendar(today, Moment.from_seconds(at + 1))
    if days_left > 0 { calendar.entries.push(known) }
    _ = feed.apply(calendar, Elsewhere {})
  }

  // The next guest's block begins just as this one leaves.
  next = stay(extended.stay.check_out, 30)
  calendar = Snapshot { ..last.calendar(today, Moment.from_seconds(3)), padding }
  calendar.entries += [extended, Entry { ..block("echo", next.check_in, 30), mark: next }]
  feed.set_window(last.window())
  changes = feed.apply(calendar, Elsewhere {}).changes
  expect changes
      .filter(change => change.reservation.number == number)
      .map(change => (change.reservation.entry, change.was))
    == [(extended, some(known.stay))]
}

test "a window doesn't make an echo of a guest who extends onto the very nights that another left" {
  var feed = Feed()
  _ = feed.record_fetch([stay(0, 3)], Moment.epoch(), 0)
  _ = feed.apply(snapshot([block("e", 0, 3), block("g", 0, 3), block("h", 0, 2)]), Elsewhere {})
  feed.set_window(Window { notice: 0, horizon: 2 })
  _ = feed.apply(
    snapshot([block("h", 0, 3), guest("g", 2, 3)], 0, Moment.from_seconds(1)),
    Elsewhere {},
  )
  expect reservations_of(feed, 0).has(block("h", 0, 3))
}

test "padding doesn't take a renamed guest's off-sale night from the entry that carries them on" {
  echo = block("e", 2, 4)
  var feed = Feed()
  _ = feed.record_fetch([stay(3, 4)], Moment.epoch(), 0)
  _ = feed.apply(Snapshot { ..snapshot([block("g", 1, 3), echo], 1), padding: 1 }, Elsewhere {})
  feed.set_window(Window { notice: 1, horizon: none })
  calendar = snapshot([echo, block("renamed", 2, 4)], 2, Moment.from_seconds(1))
  _ = feed.apply(Snapshot { ..calendar, padding: 1 }, Elsewhere {})
  expect reservations_of(feed, 2) == [block("renamed", 2, 4)]
}
