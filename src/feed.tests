// How a feed tells the echoes of blocks from reservations, over several snapshots.
import server/scenarios { anonymous, move_clock, power_loss, start }
import ./samples { block, block_between, guest, snapshot, Span, stay }
import ./scenes {
  book_loft, changes_in, count_clashes, event, later, list_at, Listing, mark_of, operator,
  with_two_sites,
}

with scenarios

// Fetches the blocking calendar, and returns its events as a site would that copies them whole.
fn fetch_events(listing: Listing) -> Text {
  calendar = anonymous().get(listing.calendar_path).body
  "BEGIN:VEVENT{calendar.cut_text("BEGIN:VEVENT").1 else ""}".replace("END:VCALENDAR", "")
}

test "a marked echo is no clash, isn't sent back, and doesn't keep a canceled stay alive" {
  with_two_sites((air, bay) => {
    _ = air.upload([event("a", 10, 15), event("b", 25, 26)])
    echoes = fetch_events(bay).replace(each("UID:", "DESCRIPTION:"), "X-DROPPED:")
    expect bay.upload([echoes]).int_at("changes.size") == 0
    expect bay.show().text_at("echoes.0.evidence") == "mark"
    expect count_clashes() == 0 and air.fetch_blocks().is_empty()

    _ = air.upload([event("b", 25, 26)])
    _ = bay.upload([echoes])
    expect bay.fetch_blocks() == [(25, 26)]
    expect book_loft(10, 15).status() == 201
  })
}

test "a feed with nothing but echoes is empty" {
  with_two_sites((air, _) => {
    _ = book_loft(0, 2)
    echoes = fetch_events(air)
    _ = air.upload([echoes, event("a", 10, 15)])
    expect air.upload([echoes]).text_at("outcome") == "held"
  })
}

test "an unmarked echo stays one for as long as the site shows it, and then its nights can be sold" {
  with_two_sites((air, bay) => {
    _ = air.upload([event("a", 10, 15), event("b", 25, 26)])
    _ = bay.fetch_blocks()
    power_loss()
    start([])
    _ = air.upload([event("b", 25, 26)])
    expect bay.fetch_blocks() == [(25, 26)]

    for uid in ["x", "y"] {
      expect bay.upload([event(uid, 10, 15, "Closed")]).int_at("changes.size") == 0
      expect air.fetch_blocks().is_empty()
    }

    _ = bay.upload([])
    expect bay.upload([event("z", 10, 15, "Closed")]).text_at("changes.0.kind") == "new"
  })
}

test "a site can't have echoed a block that it fetched after its snapshot was taken" {
  with_two_sites((air, bay) => {
    _ = air.upload([event("a", 10, 15)])
    taken_at = later()
    _ = later()
    _ = bay.fetch_blocks()
    _ = bay.upload([event("x", 10, 15, "Closed")], taken_at)
    expect count_clashes() == 1
  })
}

test "a site gets no block that could pass for its own unnamed reservation" {
  with_two_sites((air, bay) => {
    _ = air.upload([event("a", 10, 15)])
    _ = bay.upload([event("x", 12, 15, "Closed"), event("y", 25, 26)])
    expect bay.fetch_blocks() == [(10, 12)]

    // It gets the rest as soon as it stops showing those nights, even if that's still unconfirmed.
    _ = bay.upload(each([event("y", 25, 26)], List<Text>()))
    expect bay.fetch_blocks() == [(10, 15)]
  })
}

test "a copy of another site's reservation is an echo, even if it's first seen after a cancellation" {
  with_two_sites((air, bay) => {
    (a, b, c) = (event("a@air", 10, 15), event("b@air", 20, 22), event("c@air", 25, 26))
    _ = air.upload([a, b, c])
    _ = air.upload([event("b@air", 5, 7), c])
    expect bay.upload([a, b, c]).int_at("changes.size") == 0
    expect count_clashes() == 0 and air.fetch_blocks().is_empty()
    expect book_loft(10, 22).status() == 201
  })
}

test "a site may sell tonight, once it has shown that it no longer blocks it" {
  with_two_sites((air, bay) => {
    _ = air.upload([event("a", 0, 1), event("b", 1, 4)])
    _ = bay.fetch_blocks()
    _ = air.upload([event("b", 1, 4)])
    _ = bay.fetch_blocks()
    echo = event("x", 1, 4, "Closed")
    _ = bay.upload([echo])
    expect bay.upload([echo, event("y", 0, 1, "Closed")]).text_at("changes.0.kind") == "new"
  })
}

test "in a late snapshot, the echo of a stay that has since ended doesn't hide that the feed is empty" {
  with_two_sites((air, _) => {
    _ = book_loft(0, 1)
    _ = air.upload([event("a", 10, 15)])
    _ = air.fetch_blocks()
    taken_at = later()
    move_clock(24h)
    _ = air.fetch_blocks()
    expect air.upload([event("x", 0, 1, "Closed")], taken_at).text_at("outcome") == "held"
  })
}

test "in data from before reservations could be missing, all of a held feed's are" {
  reservations: List<Reservation> = [Reservation { number: 1, entry: guest("a", 10, 15) }]
  held = Feed.upgrade(FeedV1 { reservations, empty_since: Moment.epoch() })
  expect held.missing == reservations and held.listed.is_empty()
  expect held.empty_since == Moment.epoch()

  usual = Feed.upgrade(FeedV1 { reservations })
  expect usual.listed == reservations and usual.missing.is_empty()
}

test "an echo is known by the mark in its description, if the site has cut its UID short" {
  with_two_sites((air, _) => {
    _ = book_loft(10, 15)
    mark = mark_of(10, 15)
    _ = air.upload([event(mark[..32], 10, 15, "Reserved\nDESCRIPTION:{mark}")])
    expect count_clashes() == 0 and air.show().text_at("echoes.0.evidence") == "mark"
  })
}

test "an echo is still the echo when an unnamed guest comes, and when that guest goes" {
  with_two_sites((air, _) => {
    _ = book_loft(10, 15)
    _ = air.fetch_blocks()
    shown = [event("m", 10, 15, "Closed"), event("ann", 20, 22)]
    _ = air.upload(shown)

    uid = each("a", "z")
    reply = air.upload(shown + [event(uid, 10, 15, "Closed")])
    expect changes_in(reply, "uid") == ["{uid} new"]
    expect changes_in(air.upload(shown), "uid") == ["{uid} canceled"]
    expect count_clashes() == 0
  })
}

test "however a site splits its echo, any second entry is the guest until it's canceled" (
  is_cut: [Bool; 4],
  nights: Span,
  position: u8,
) {
  var pieces: List<Entry> = [block("piece-10", 10, 15)]
  for night in 11..15 {
    if is_cut[night - 11] {
      pieces[pieces.size - 1].stay.check_out = night
      pieces.push(block("piece-{night}", night, 15))
    }
  }

  second = block_between("second", nights)
  var both = copy pieces, feed = Feed()
  both.insert(position % (pieces.size + 1), second)
  _ = feed.record_fetch([stay(10, 15)], Moment.epoch(), 0)
  for at, entries in [pieces, both, both, pieces] {
    _ = feed.apply(snapshot(entries, taken_at: Moment.from_seconds(at + 1)), Elsewhere {})
    expect feed.echoes.map(echo => echo.entry) == pieces
    expect entries_of(feed.listed) == entries.filter(entry => entry == second)
  }
}

test "an echo of the rest of a block is still one once the guest beside it has gone" {
  with_two_sites((air, _) => {
    _ = book_loft(10, 15)
    _ = air.fetch_blocks()
    (ann, bob) = (event("ann", 8, 12, "Ann"), event("bob", 20, 22, "Bob"))
    _ = air.upload([ann, bob, event("x", 12, 15, "Closed")])

    rest = event(each("x", "renamed"), 12, 15, "Closed")
    if each(true, false) {
      expect changes_in(air.upload([bob, rest]), "uid") == ["ann canceled"]
      expect count_clashes() == 0
    } else {
      expect air.upload([rest]).text_at("outcome") == "held"
    }

    expect air.fetch_blocks() == [(10, 15)]
  })
}

test "an entry that was taken for the echo is the guest if it outlasts its block" {
  with_two_sites((air, _) => {
    _ = book_loft(10, 15)
    _ = air.fetch_blocks()
    real = event("a", 10, 15, "Closed")
    _ = air.upload([real, event("echo", 10, 15, "Closed")])
    expect air.fetch_blocks().is_empty()
    expect air.upload([real]).int_at("changes.size") == 0 and count_clashes() == 1
  })
}

test "with no block fetched, a reservation is one wherever it moves and whatever echo was there" (
  nights: [Span; 3],
  is_ruled: Bool,
  is_dropped: Bool,
) {
  (echo, before) = (block_between("echo@air", nights[0]), block_between("x", nights[1]))
  moved = block_between("x", nights[each(0, 2)])
  elsewhere = Elsewhere { reservations: if is_ruled { [] } else { [echo] } }
  var feed = Feed()
  _ = feed.apply(snapshot([before, echo]), elsewhere)
  if is_ruled { _ = feed.rule(echo.uid, echo.stay, :echo, 0) }

  entries: List<Entry> = if is_dropped { [moved] } else { [moved, echo] }
  _ = feed.apply(snapshot(entries, taken_at: Moment.from_seconds(1)), elsewhere)
  expect entries_of(feed.listed) == [moved]
}

test "a ruled echo that's renamed isn't cut up by an older block inside it" {
  with_two_sites((air, _) => {
    for (check_in, check_out) in [(13, 15), (10, 13)] {
      _ = book_loft(check_in, check_out)
      _ = air.fetch_blocks()
    }

    bob = event("bob", 20, 22, "Bob")
    _ = air.upload([event("ann", 8, 12, "Ann"), bob, event("x", 12, 15, "Closed")])
    expect air.rule("x", 12, 15, "echo").status() == 200
    reply = air.upload([bob, event("y", 12, 15, "Closed")])
    expect changes_in(reply, "uid") == ["ann canceled"]
  })
}

test "a block that was sent again explains no part of an entry from while it was withdrawn" {
  var feed = Feed()
  _ = feed.record_fetch([stay(10, 15)], Moment.from_seconds(0), 0)
  shown: List<Entry> = [guest("ann", 8, 12), block("x", 12, 15)]
  _ = feed.apply(snapshot(shown, taken_at: Moment.from_seconds(1)), Elsewhere {})
  _ = feed.record_fetch([], Moment.from_seconds(2), 0)
  _ = feed.record_fetch([stay(10, 15)], Moment.from_seconds(4), 0)

  sold = block("y", 12, 15)
  _ = feed.apply(snapshot([sold], taken_at: Moment.from_seconds(3)), Elsewhere {})
  expect entries_of(feed.listed) == [sold]
}

test "a guest called Block isn't taken for the echo of one" {
  with_two_sites((air, _) => {
    _ = book_loft(10, 14)
    _ = air.fetch_blocks()
    ann = "Reserved - Ann Block"
    summary = each(ann, "BLOCK", "Blocked by owner", "Airbnb (Not available)")
    _ = air.upload([event("e@air", 10, 14, summary)])
    if summary == ann {
      clashes = operator().get("/clashes")
      expect list_at(clashes, "properties.0.clashes", "first.summary", "second.summary")
        == ["Dora {ann}"]
    } else {
      expect count_clashes() == 0 and air.show().text_at("echoes.0.evidence") == "dates"
    }
  })
}
