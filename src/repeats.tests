// The same calendar is uploaded again, after any mix of what a feed remembers.
import ./echoes { Echo }
import ./feed { Elsewhere, Feed, Verdict }
import ./samples { block, guest, snapshot, stay }
import ./snapshots { Entry, Snapshot }
import ./stays { Day, Stay }
import ./windows { Window }

type Few = Int where 0 <= it <= 2
type Night = Int where 0 <= it <= 5
type Span = (Night, Night)  // the first and last nights from today, in either order

data Round {
  is_next_day: Bool,
  is_renamed: Bool,
  fetched: Span??,
  events: [Span?; 2],
  copied: Span?,
  ann: (Span, Bool, Bool)?,  // whether she's listed, and whether her returned copy is
  ruling: (Night, Verdict)?,
}

fn stay_of(nights: Span, today: Day) -> Stay {
  stay(today + min(nights.0, nights.1), today + max(nights.0, nights.1) + 1)
}

fn Round.entries(self, has_uids: Bool, today: Day) -> List<Entry> {
  var shown = List<(Entry, Span)>()
  for at, nights in @events {
    uid = if has_uids { "{at}-{@is_renamed}@air" } else { "" }
    shown.push((block(uid, 0, 1), nights else continue))
  }

  if @copied is some(nights) { shown.push((block("copy@bay", 0, 1), nights)) }
  if @ann is some((nights, is_listed, is_copied)) {
    if is_listed { shown.push((guest("ann@air", 0, 1), nights)) }
    if is_copied { shown.push((block("ann@air", 0, 1), nights)) }
  }

  var entries = shown.map(((entry, nights)) => Entry { ..entry, stay: stay_of(nights, today) })
  entries.sort_by(entry => (entry.stay.check_in, entry.stay.check_out))
  entries.dedup()
  entries
}

// Overlapping entries are a limit in README.md. The tests of feeds and windows repeat some of
// those.
fn may_be_cut_anew(calendar: Snapshot) -> Bool {
  calendar.entries.any(a => calendar.entries.any(b => {
    a != b and a.stay.overlaps(b.stay) and (a.uid == b.uid or not (a.names_guest or b.names_guest))
  }))
}

test "a repeat reports no change, among blocks, padding, closures, copies and rulings" (
  rounds: [Round; 5],
  has_uids: Bool,
  padding: Few,
  notice: Few,
  horizon: Few?,
  window_from: Few,
) {
  var feed = Feed(), today: Day = 0, copies = List<Echo>()
  for at, round in rounds {
    now = Moment.from_seconds(3 * at)
    if round.is_next_day { today += 1 }
    if at == window_from {
      feed.set_window(Window { notice, horizon: horizon.map(days => days + 3) })
    }

    if round.fetched is some(nights) {
      _ = feed.record_fetch(
        [nights].filter_map(span => span.map(it => stay_of(it, today))),
        now,
        today,
      )
    }

    entries = round.entries(has_uids, today)
    elsewhere = Elsewhere {
      reservations: entries.filter(entry => entry.uid == "copy@bay"),
      echoes: copies,
    }

    calendar = Snapshot { ..snapshot(entries, today, now + 1s), padding }
    _ = feed.apply(calendar, elsewhere)
    if not may_be_cut_anew(calendar) {
      var again = copy feed
      expect again.apply(Snapshot { ..calendar, taken_at: now + 2s }, elsewhere).changes.is_empty()
      expect again.missing.all(reservation => feed.missing.has(reservation))
    }

    for ann in entries.filter(entry => entry.names_guest) {
      copies.push(Echo {
        entry: Entry { ..ann, names_guest: false },
        evidence: :uid,
        is_relayed: true,
      })
    }

    known = feed.listed.map(held => held.entry) + feed.echoes.map(echo => echo.entry)
    if round.ruling is some((which, verdict)) and which < known.size and feed.missing.is_empty() {
      _ = feed.rule(known[which].uid, known[which].stay, verdict, today)
    }
  }
}

// Uploads each calendar after a fetch of its blocks, and expects a repeat of the last to change
// nothing.
fn expect_settled(edit feed: Feed, rounds: [(List<Stay>, List<Entry>)], elsewhere: Elsewhere) {
  for at, (blocks, entries) in rounds + rounds.last_items(1) {
    now = Moment.from_seconds(2 * at + 1)
    _ = feed.record_fetch(blocks, now, 0)
    missing = feed.missing
    changes = feed.apply(snapshot(entries, 0, now + 1s), elsewhere).changes
    expect at < rounds.size or (changes.is_empty() and feed.missing == missing)
  }
}

test "a block doesn't cut up a renamed copy in a repeat, once the guest on its nights has gone" {
  (original, zed) = (block("copy@bay", 3, 9), guest("z@air", 40, 44))
  var feed = Feed()
  expect_settled(
    edit feed,
    [([], [block("g@air", 3, 5), original, zed]), ([stay(4, 5)], [block("x@air", 3, 9), zed])],
    Elsewhere { reservations: [original] },
  )
}

test "two events that the window cuts don't swap a block's echo in a repeat" {
  var feed = Feed()
  _ = feed.apply(snapshot([block("g@air", -1, 4)]), Elsewhere {})
  feed.set_window(Window { notice: 0, horizon: 3 })
  expect_settled(
    edit feed,
    [([stay(1, 4)], [block("x@air", 0, 4), block("g@air", 0, 6)])],
    Elsewhere {},
  )
}

test "padding stays padding in a repeat that takes its block's echo for a copy" {
  echo = block("copy@bay", 0, 1)
  var feed = Feed()
  _ = feed.record_fetch([echo.stay], Moment.epoch(), 0)
  _ = feed.apply(snapshot([block("copy@bay", 0, 3)]), Elsewhere {})
  entries = [echo, block("x@air", 1, 2), guest("z@air", 40, 44)]
  for second in 1..4 {
    calendar = Snapshot { ..snapshot(entries, 0, Moment.from_seconds(second)), padding: 1 }
    changes = feed.apply(calendar, Elsewhere { reservations: [echo] }).changes
    expect second == 1 or changes.is_empty()
  }
}

test "padding stays padding in a repeat that takes the pieces of its block's echo for one copy" {
  echo = block("copy@bay", 3, 5)
  var feed = Feed()
  _ = feed.apply(snapshot([block("copy@bay", 4, 6)]), Elsewhere {})
  for fetched in [stay(2, 4), stay(2, 5)] {
    _ = feed.record_fetch([fetched], Moment.from_seconds(1), 0)
  }

  _ = feed.apply(snapshot([block("copy@bay", 2, 6)], 0, Moment.from_seconds(2)), Elsewhere {})
  entries = [guest("a@air", 2, 3), echo, block("x@air", 5, 6)]
  for second in 3..6 {
    calendar = Snapshot { ..snapshot(entries, 0, Moment.from_seconds(second)), padding: 1 }
    changes = feed.apply(calendar, Elsewhere { reservations: [echo] }).changes
    expect second == 3 or changes.is_empty()
  }
}

test "a closure on a block's very nights doesn't make an echo of a guest there in a repeat" {
  var feed = Feed()
  _ = feed.apply(snapshot([block("g@air", 0, 1), block("h@air", 0, 1)]), Elsewhere {})
  feed.set_window(Window { notice: 2, horizon: none })
  entries: List<Entry> = [block("j@air", 0, 2), block("n@air", 0, 2), block("h@air", 0, 3)]
  expect_settled(edit feed, [([stay(0, 2)], entries)], Elsewhere {})
}
