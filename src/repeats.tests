// The same calendar is uploaded again, after any mix of what a feed remembers. The simulated sites
// in world.tests also repeat each upload, and so does one generated test in windows.tests.
import server/scenarios
import ./echoes { Echo }
import ./entries { nights_shown }
import ./feed { Elsewhere, Feed, Verdict }
import ./nights { Nights }
import ./samples { block, block_between, guest, snapshot, Span, stay, stay_of }
import ./scenes {
  book_loft, changes_in, count_clashes, event, Listing, too_late, too_soon, unnamed, with_two_sites,
  with_window, zed,
}
import ./snapshots { Entry, Snapshot }
import ./stays { Day, Stay }
import ./windows { Window }

type Few = Int where 0 <= it <= 2

// These are fewer nights than a Span's, so that the calendars are more crowded.
type Soon = Int where 0 <= it <= 5
type ShortSpan = (Soon, Soon)

data Round {
  is_next_day: Bool,
  is_renamed: Bool,
  fetched: ShortSpan??,
  events: [ShortSpan?; 2],
  copied: ShortSpan?,
  ann: (ShortSpan, Bool, Bool)?,  // whether she's listed, and whether her returned copy is
  ruling: (Soon, Verdict)?,
}

fn Round.entries(self, has_uids: Bool, today: Day) -> List<Entry> {
  var shown = List<(Entry, ShortSpan)>()
  for at, nights in @events {
    uid = if has_uids { "{at}-{@is_renamed}@air" } else { "" }
    shown.push((block(uid, 0, 1), nights else continue))
  }

  if @copied is some(nights) { shown.push((block("copy@bay", 0, 1), nights)) }
  if @ann is some((nights, is_listed, is_copied)) {
    if is_listed { shown.push((guest("ann@air", 0, 1), nights)) }
    if is_copied { shown.push((block("ann@air", 0, 1), nights)) }
  }

  var entries = shown.map(((entry, nights)) => Entry { ..entry, stay: stay_of(nights, today) })
  entries.sort_by(entry => (entry.stay.check_in, entry.stay.check_out))
  entries.dedup()
  entries
}

// Overlapping entries are a limit in README.md. Other tests here repeat some of those.
fn may_be_cut_anew(calendar: Snapshot) -> Bool {
  calendar.entries.any(a => calendar.entries.any(b => {
    a != b and a.stay.overlaps(b.stay) and (a.uid == b.uid or not (a.names_guest or b.names_guest))
  }))
}

test "a repeat reports no change, among blocks, padding, closures, copies and rulings" (
  rounds: [Round; 5],
  has_uids: Bool,
  padding: Few,
  notice: Few,
  horizon: Few?,
  window_from: Few,
) {
  var feed = Feed(), today: Day = 0, copies = List<Echo>()
  for at, round in rounds {
    now = Moment.from_seconds(3 * at)
    if round.is_next_day { today += 1 }
    if at == window_from {
      feed.set_window(Window { notice, horizon: horizon.map(days => days + 3) })
    }

    if round.fetched is some(nights) {
      _ = feed.record_fetch(
        [nights].filter_map(span => span.map(it => stay_of(it, today))),
        now,
        today,
      )
    }

    entries = round.entries(has_uids, today)
    elsewhere = Elsewhere {
      reservations: entries.filter(entry => entry.uid == "copy@bay"),
      echoes: copies,
    }

    calendar = Snapshot { ..snapshot(entries, today, now + 1s), padding }
    _ = feed.apply(calendar, elsewhere)
    if not may_be_cut_anew(calendar) {
      var again = copy feed
      expect again.apply(Snapshot { ..calendar, taken_at: now + 2s }, elsewhere).changes.is_empty()
      expect again.missing.all(reservation => feed.missing.has(reservation))
    }

    for ann in entries.filter(entry => entry.names_guest) {
      copies.push(Echo {
        entry: Entry { ..ann, names_guest: false },
        evidence: :uid,
        is_relayed: true,
      })
    }

    known = feed.listed.map(held => held.entry) + feed.echoes.map(echo => echo.entry)
    if round.ruling is some((which, verdict)) and which < known.size and feed.missing.is_empty() {
      _ = feed.rule(known[which].uid, known[which].stay, verdict, today)
    }
  }
}

// Uploads each calendar after a fetch of its blocks, and expects a repeat of the last to change
// nothing.
fn expect_settled(edit feed: Feed, rounds: [(List<Stay>, List<Entry>)], elsewhere: Elsewhere) {
  for at, (blocks, entries) in rounds + rounds.last_items(1) {
    now = Moment.from_seconds(2 * at + 1)
    _ = feed.record_fetch(blocks, now, 0)
    missing = feed.missing
    changes = feed.apply(snapshot(entries, 0, now + 1s), elsewhere).changes
    expect at < rounds.size or (changes.is_empty() and feed.missing == missing)
  }
}

test "a block doesn't cut up a renamed copy in a repeat, once the guest on its nights has gone" {
  (original, zed) = (block("copy@bay", 3, 9), guest("z@air", 40, 44))
  var feed = Feed()
  expect_settled(
    edit feed,
    [([], [block("g@air", 3, 5), original, zed]), ([stay(4, 5)], [block("x@air", 3, 9), zed])],
    Elsewhere { reservations: [original] },
  )
}

test "two events that the window cuts don't swap a block's echo in a repeat" {
  var feed = Feed()
  _ = feed.apply(snapshot([block("g@air", -1, 4)]), Elsewhere {})
  feed.set_window(Window { notice: 0, horizon: 3 })
  expect_settled(
    edit feed,
    [([stay(1, 4)], [block("x@air", 0, 4), block("g@air", 0, 6)])],
    Elsewhere {},
  )
}

test "padding stays padding in a repeat that takes its block's echo for a copy" {
  echo = block("copy@bay", 0, 1)
  var feed = Feed()
  _ = feed.record_fetch([echo.stay], Moment.epoch(), 0)
  _ = feed.apply(snapshot([block("copy@bay", 0, 3)]), Elsewhere {})
  entries = [echo, block("x@air", 1, 2), guest("z@air", 40, 44)]
  for second in 1..4 {
    calendar = Snapshot { ..snapshot(entries, 0, Moment.from_seconds(second)), padding: 1 }
    changes = feed.apply(calendar, Elsewhere { reservations: [echo] }).changes
    expect second == 1 or changes.is_empty()
  }
}

test "padding stays padding in a repeat that takes the pieces of its block's echo for one copy" {
  echo = block("copy@bay", 3, 5)
  var feed = Feed()
  _ = feed.apply(snapshot([block("copy@bay", 4, 6)]), Elsewhere {})
  for fetched in [stay(2, 4), stay(2, 5)] {
    _ = feed.record_fetch([fetched], Moment.from_seconds(1), 0)
  }

  _ = feed.apply(snapshot([block("copy@bay", 2, 6)], 0, Moment.from_seconds(2)), Elsewhere {})
  entries = [guest("a@air", 2, 3), echo, block("x@air", 5, 6)]
  for second in 3..6 {
    calendar = Snapshot { ..snapshot(entries, 0, Moment.from_seconds(second)), padding: 1 }
    changes = feed.apply(calendar, Elsewhere { reservations: [echo] }).changes
    expect second == 3 or changes.is_empty()
  }
}

test "a closure on a block's very nights doesn't make an echo of a guest there in a repeat" {
  var feed = Feed()
  _ = feed.apply(snapshot([block("g@air", 0, 1), block("h@air", 0, 1)]), Elsewhere {})
  feed.set_window(Window { notice: 2, horizon: none })
  entries: List<Entry> = [block("j@air", 0, 2), block("n@air", 0, 2), block("h@air", 0, 3)]
  expect_settled(edit feed, [([stay(0, 2)], entries)], Elsewhere {})
}

fn nights_held(feed: Feed) -> Nights {
  nights_shown((feed.listed + feed.missing).map(held => held.entry))
}

type Uid = Int where 0 <= it <= 3

test "the same unnamed entries change nothing in a newer snapshot, however they overlap" (
  blocks: [Span; 2],
  calendars: [List<(Uid, Span)>; 2],
) {
  var feed = Feed()
  _ = feed.record_fetch(
    Nights.of(blocks.map(nights => block_between("", nights).stay)).runs,
    Moment.epoch(),
    0,
  )
  for at, calendar in calendars {
    var entries = calendar.first_items(4).map(((uid, nights)) => block_between("{uid}", nights))
    entries.sort_by(entry => (entry.stay.check_in, entry.stay.check_out, entry.uid[..]))
    entries.dedup()
    _ = feed.apply(snapshot(entries, taken_at: Moment.from_seconds(2 * at)), Elsewhere {})
    again = snapshot(entries, taken_at: Moment.from_seconds(2 * at + 1))
    held = nights_held(feed)
    changes = feed.apply(again, Elsewhere {}).changes
    expect nights_held(feed).runs == held.runs

    // If events share a UID, a piece of one can't be told from another that has those nights.
    if Set.of(entries.map(entry => entry.uid)).size == entries.size { expect changes.is_empty() }
  }
}

test "a repeated calendar changes nothing as blocks are replaced and reservations go missing" (
  rounds: [([Span; 2]?, [Span?; 4]); 3],
  has_guest: Bool,
) {
  var feed = Feed()
  for at, (fetched, calendar) in rounds {
    now = Moment.from_seconds(3 * at)
    if fetched is some(blocks) {
      stays = blocks.map(nights => block_between("", nights).stay)
      _ = feed.record_fetch(Nights.of(stays).runs, now, 0)
    }

    var entries = List<Entry>()
    for uid, span in calendar {
      entry = block_between("{uid}", span else continue)
      is_guest = has_guest and uid == 0
      entries.push(
        if is_guest { guest("0", entry.stay.check_in, entry.stay.check_out) } else { entry }
      )
    }

    entries.sort_by(entry => (entry.stay.check_in, entry.stay.check_out))
    _ = feed.apply(snapshot(entries, taken_at: now + 1s), Elsewhere {})
    expect feed.apply(snapshot(entries, taken_at: now + 2s), Elsewhere {}).changes.is_empty()
  }
}

// Events begin and end on few days, so that their pieces often have each other's nights.
type Edge = Int where 0 <= it <= 3

data Turn {
  events: [(Edge, Edge)?; 3],  // another site has the last one too
  is_renamed: Bool,
  ruling: (Edge, Verdict)?,
}

fn Turn.entries(self) -> List<Entry> {
  var entries = List<Entry>()
  for at, nights in @events {
    uid = if at == 2 { "copy@bay" } else { "{at}-{@is_renamed}@air" }
    entries.push(Entry { ..block(uid, 0, 1), stay: stay_of(nights else continue, 0) })
  }

  entries.sorted_by(entry => (entry.stay.check_in, entry.stay.check_out))
}

test "whatever was ruled, copied or blank before, a window cuts a repeated calendar the same way" (
  turns: [Turn; 6],
  has_notice: Bool,
) {
  var feed = Feed()
  feed.set_window(Window { notice: if has_notice { 1 } else { 0 }, horizon: 3 })
  for at, turn in turns {
    (entries, now) = (turn.entries(), Moment.from_seconds(2 * at))
    elsewhere = Elsewhere { reservations: entries.filter(entry => entry.uid == "copy@bay") }
    _ = feed.apply(snapshot(entries, 0, now), elsewhere)

    var again = copy feed
    expect again.apply(snapshot(entries, 0, now + 1s), elsewhere).changes.is_empty()
    expect again.missing == feed.missing and again.empty_since == feed.empty_since

    shown = feed.listed.map(held => held.entry) + feed.echoes.map(echo => echo.entry)
    if turn.ruling is some((which, verdict)) and which < shown.size and feed.missing.is_empty() {
      _ = feed.rule(shown[which].uid, shown[which].stay, verdict, 0)
    }
  }
}

test "two unnamed entries that share a night of a block are split the same way each time"
    with scenarios {
  with_two_sites((air, _) => {
    _ = book_loft(10, 15)
    _ = air.fetch_blocks()
    shown = [event("x", 8, 11, "Closed"), event("y", 10, 16, "Closed")]
    _ = air.upload(shown)
    expect air.upload(shown).int_at("changes.size") == 0
  })
}

test "a closure over a guest who has just moved there is cut the same way next time"
    with scenarios {
  with_window((air, _) => {
    _ = air.report([unnamed("g@air", 20, 24), too_late()])
    shown = [unnamed("g@air", 200, 204), too_late()]
    expect air.report(shown).has("200-204 moved")
    expect air.report(shown).is_empty()
  })
}

test "a guest whom the window cuts short doesn't swap places with a block's echo" with scenarios {
  with_window((air, _) => {
    _ = book_loft(179, 181)
    _ = air.fetch_blocks()
    _ = air.report([unnamed("e@air", 178, 180), unnamed("f@air", 178, 181)])
    shown = [unnamed("x@air", 178, 181), unnamed("y@air", 179, 181)]
    _ = air.report(shown)
    expect air.report(shown).is_empty() and count_clashes() == 1
  })
}

// The site has sold the four nights before its horizon, and lists them with its closure.
fn Listing.expect_four_nights(self, shown: [Text]) {
  expect @report(shown) == ["176-180 new"]
  for _ in 0..2 { expect @report(shown).is_empty() }
  expect book_loft(200, 204).status() == 201
}

test "a closure that's remembered as an echo isn't a reservation when it's uploaded again"
    with scenarios {
  with_two_sites((air, _) => {
    _ = air.report([too_late(), zed()])
    air.set_window(notice: 0)
    verdict = each("closure", "echo")
    _ = air.decide("w@air", 180, 366, verdict)
    if verdict == "closure" { _ = air.report([]) }
    air.expect_four_nights([unnamed("w@air", 176, 366), zed()])
  })
}

test "a closure that passes for a renamed copy isn't a reservation when it's uploaded again"
    with scenarios {
  with_two_sites((air, bay) => {
    for site in [air, bay] { site.set_window(notice: 0) }
    bays = unnamed("w@bay", 180, 366)
    _ = bay.report([bays])
    _ = air.report([too_late(), bays])
    air.expect_four_nights([unnamed("j@air", 176, 366)])
  })
}

test "a ruled echo off sale is one when it's uploaded again, after rulings on the piece beside it"
    with scenarios {
  with_window((air, _) => {
    shown = [unnamed("w@air", 176, 366), zed()]
    _ = air.report(shown)
    _ = air.decide("w@air", 180, 366, "echo")
    for verdict in ["echo", "reservation"] { _ = air.decide("w@air", 176, 180, verdict) }
    expect air.report(shown).is_empty() and air.echoes() == ["180-366 ruling"]
  })
}

test "a repeat changes nothing when two missing reservations share a UID, and one has moved"
    with scenarios {
  with_window((air, _) => {
    _ = air.report([unnamed("g@air", 0, 4)])
    _ = air.decide("g@air", 0, 2, "reservation")
    _ = air.report([])
    shown = [too_soon(), unnamed("g@air", 6, 8)]
    outcome = air.upload(shown).text_at("outcome")
    again = air.upload(shown)
    expect again.text_at("outcome") == outcome and changes_in(again).is_empty()
  })
}

test "a piece that keeps a guest's night isn't taken for a dropped copy with its dates"
    with scenarios {
  with_two_sites((air, bay) => {
    bays = unnamed("b@bay", 0, 180)
    _ = bay.report([bays])
    _ = air.report([unnamed("g@air", 0, 2), bays])
    air.set_window()
    expect air.report([unnamed("j@air", 0, 366)]) == ["0-180 moved"]
    expect air.report([unnamed("j@air", 0, 366)]).is_empty()
  })
}

test "a ruling on one piece of an event doesn't make a returned copy of the rest" with scenarios {
  with_window((air, bay) => {
    returned = unnamed("a@air", 0, 4)
    _ = air.report([event("a@air", 0, 4, "Ann"), returned])
    _ = air.decide("a@air", 0, 2, "echo")
    _ = bay.report([returned])
    _ = air.report([returned])
    expect air.receipt([returned]) == ["applied"]
  })
}
