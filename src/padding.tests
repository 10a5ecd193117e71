// Sites that close a few nights on both sides of every block that they import.
import server/scenarios { kill, move_clock, Reply, start }
import ./scenes {
  book_loft, changes_in, count_clashes, count_reviews, date, event, list_at, Listing, mark_of,
  operator, unnamed, with_two_sites,
}

with scenarios

fn with_padding(nights: Int, scene: fn(Listing, Listing)) {
  with_two_sites((air, bay) => {
    air.set_padding(nights)
    for site in [air, bay] { _ = site.upload_with_guest([]) }
    scene(air, bay)
  })
}

// These two leave out the later guests that `upload_with_guest` adds.
fn Listing.fetch_march(self) -> List<(Int, Int)> { @fetch_blocks().filter(block => block.0 < 31) }

fn holds_in_march() -> List<Text> {
  holds = list_at(operator().get("/properties/loft"), "holds", "summary", "check_in")
  holds.filter(hold => hold.contains("2027-03"))
}

// Runs a scene in which air has that much padding, and has fetched Dora's block of 10-14.
fn with_dora(padding: Int, scene: fn(Listing, Listing)) {
  with_padding(padding, (air, bay) => {
    _ = book_loft(10, 14)
    _ = air.fetch_blocks()
    scene(air, bay)
  })
}

type Shape = one_event | our_uid | night_by_night

fn Listing.echo_padded(self, shape: Shape) {
  _ = @upload_with_guest(@fetch_march().flat_map(((start, end)) => match shape {
    :night_by_night => List.filled_by(
      end - start + 2,
      at => unnamed("{start + at}@{@site}", start + at - 1, start + at),
    )
    :one_event => [unnamed("{start}@{@site}", start - 1, end + 1)]
    :our_uid => [unnamed(mark_of(start, end), start - 1, end + 1)]
  }))
}

test "padded echoes don't spread, and don't keep a canceled booking alive" {
  with_padding(1, (air, bay) => {
    shape = each(Shape.all)
    bay.set_padding(1)
    id = book_loft(10, 14).text_at("id")
    for _ in 0..3 {
      for site in [air, bay] { site.echo_padded(shape) }
      expect holds_in_march() == ["Dora {date(10)}"]
      expect count_clashes() == 0 and count_reviews() == 0
    }

    _ = operator().delete("/properties/loft/bookings/{id}")
    for site in [air, bay] { site.echo_padded(shape) }
    expect book_loft(9, 15).status() == 201
  })
}

test "a piece that reaches past the padding is a reservation in full" {
  with_dora(1, (air, _) => {
    expect changes_in(air.upload_with_guest([unnamed("e@air", 9, 17)])) == ["14-17 new"]
    expect air.echoes() == ["10-14 dates", "9-10 padding"]
  })
}

test "a named guest and an earlier reservation keep the nights that are also padding" {
  with_padding(1, (air, bay) => {
    earlier = event("g@air", 14, 15, "Closed")
    _ = air.upload_with_guest([earlier])
    _ = book_loft(10, 14)
    _ = air.fetch_blocks()
    reply = air.upload_with_guest([earlier, unnamed("e@air", 9, 15), event("h@air", 9, 10, "Hal")])
    expect changes_in(reply, "summary") == ["Hal new"]
    expect holds_in_march().has("Closed {date(14)}") and bay.fetch_march() == [(9, 15)]
  })
}

test "a ruling on padding lasts, and leaves the other side padding" {
  with_dora(1, (air, bay) => {
    uid = each("e@air", mark_of(10, 14))
    _ = air.upload_with_guest([unnamed(uid, 9, 15)])
    is_real = each(true, false)
    expect air.rule(uid, 14, 15, if is_real { "reservation" } else { "echo" }).status() == 200
    kill()
    start([])
    expect changes_in(air.upload_with_guest([unnamed(uid, 9, 15)])).is_empty()
    expect bay.fetch_march() == [(10, if is_real { 15 } else { 14 })]
    expect air.echoes().has("9-10 padding") and air.echoes().has("14-15 ruling") == not is_real
  })
}

test "a block phrase stops echoes that are called Reserved from keeping each other alive" {
  with_padding(0, (air, bay) => {
    id = book_loft(10, 14).text_at("id")
    for _ in 0..2 { echo_as_reserved([air, bay]) }
    _ = operator().delete("/properties/loft/bookings/{id}")
    echo_as_reserved([air, bay])
    expect count_clashes() == 1
      and holds_in_march() == ["Reserved {date(10)}", "Reserved {date(10)}"]

    for site in ["air", "bay"] {
      _ = operator().put("/sites/{site}/block-phrases", `{"phrases":["reserved"]}`)
    }

    for _ in 0..3 { echo_as_reserved([air, bay]) }
    expect holds_in_march().is_empty() and count_clashes() == 0
  })
}

fn echo_as_reserved(listings: [Listing]) {
  for listing in listings {
    blocks = listing.fetch_march()
    _ = listing.upload_with_guest(
      blocks.map(((start, end)) => event("e@{listing.site}", start, end))
    )
  }
}

test "a setting applies from the next newer snapshot, but not to what's already a reservation" {
  with_dora(1, (air, _) => {
    padded = unnamed("e@air", 9, 15)
    _ = air.upload_with_guest([padded])
    air.set_padding(0)
    expect holds_in_march().size == 1
    expect changes_in(air.upload_with_guest([padded])) == ["9-10 new", "14-15 new"]

    air.set_padding(1)
    expect changes_in(air.upload_with_guest([unnamed(each("e@air", "renamed"), 9, 15)])).is_empty()
  })
}

test "a feed with nothing but a padded echo is empty" {
  with_dora(1, (air, _) => {
    reply = air.upload([unnamed("e@air", 9, 15)])
    expect reply.text_at("outcome") == "held" and changes_in(reply).is_empty()
  })
}

test "a reservation isn't padding when it's moved there, or comes back from being missing" {
  with_dora(1, (air, bay) => {
    _ = air.upload_with_guest([each(unnamed("g@air", 1, 3), unnamed("old@air", 14, 15))])
    if each(true, false) { _ = air.upload([]) }
    reply = air.upload_with_guest([unnamed("e@air", 9, 14), unnamed("g@air", 14, 15)])
    expect reply.text_at("outcome") == "applied" and bay.fetch_march() == [(10, 15)]
  })
}

test "padding doesn't keep a canceled reservation of the same night alive" {
  with_dora(1, (air, _) => {
    real = event("g@air", 14, 15, each("Closed", "Not available"))
    _ = air.upload_with_guest([real])
    _ = air.upload_with_guest([real, unnamed("e@air", 9, 15)])
    expect changes_in(air.upload_with_guest([unnamed("e@air", 9, 15)])) == ["14-15 canceled"]
  })
}

test "a marked echo's padding needs no block's word, but a guest beside it with the mark is real" {
  with_dora(1, (air, _) => {
    hal = event("h@air", 14, 15, "Hal\nDESCRIPTION:{mark_of(10, 14)}")
    reply = air.upload_with_guest([event(mark_of(10, 14), 9, 15, "Reserved"), hal])
    expect changes_in(reply, "summary") == ["Hal new"]
  })
}

test "only a block that's echoed has padding, and a second entry inside one is a double booking" {
  with_dora(1, (air, _) => {
    _ = book_loft(14, 18)
    _ = air.fetch_blocks()
    by_night = List.filled_by(10, at => unnamed("{at}", 9 + at, 10 + at))
    (shown, night) = each(
      ("", 9),
      (unnamed("e@air", 9, 15), 18),
      (unnamed("e@air", 9, 19), 14),
      (by_night.join(""), 12),
    )

    reply = air.upload_with_guest([shown, unnamed("g@air", night, night + 1)])
    expect changes_in(reply) == ["{night}-{night + 1} new"]
  })
}

test "another site's copy of padding is an echo, even if an older block cuts the original" {
  with_dora(2, (air, bay) => {
    id = book_loft(15, 16).text_at("id")
    _ = air.fetch_blocks()
    _ = operator().delete("/properties/loft/bookings/{id}")
    _ = air.fetch_blocks()
    shown: List<Text> = each(
      [unnamed("e@air", 8, 16)],
      [unnamed(mark_of(10, 14), 8, 16)],
      [unnamed("d@air", 8, 10), unnamed("e@air", 10, 14), unnamed("f@air", 14, 16)],
    )

    for site in [air, bay, air] { expect changes_in(site.upload_with_guest(shown)).is_empty() }
  })
}

test "a site's own padding doesn't become a copy of its copy" {
  with_dora(1, (air, bay) => {
    shown = [unnamed("e@air", 10, 14), unnamed("f@air", 14, 15)]
    for site in [air, bay] { _ = site.upload_with_guest(shown) }
    _ = air.upload_with_guest([])
    _ = air.upload_with_guest(shown)
    expect air.echoes() == ["10-14 dates", "14-15 padding"]
  })
}

test "ruling on a block's echo doesn't make a reservation of its padding" {
  with_dora(1, (air, _) => {
    shown = [unnamed("e@air", 10, 14), unnamed("f@air", 14, 15)]
    _ = air.upload_with_guest(shown)
    expect air.rule("e@air", 10, 14, "echo").status() == 200
    if each(true, false) { _ = air.upload([]) }
    for _ in 0..2 { expect changes_in(air.upload_with_guest(shown)).is_empty() }
  })
}

test "padding is still padding once its block is over, until the site opens those nights" {
  with_dora(3, (air, _) => {
    uid = each("e@air", mark_of(10, 14))
    drops_past_nights = each(true, false)
    if drops_past_nights { _ = air.upload_with_guest([unnamed(uid, 7, 17)]) }
    move_clock(24h * 13)
    for today in [14, 15] {
      move_clock(24h)
      expect changes_in(air.upload_with_guest([
        unnamed(uid, if drops_past_nights { today } else { 7 }, 17),
      ])).is_empty()
      _ = air.fetch_blocks()
    }

    _ = air.upload_with_guest([])
    expect changes_in(air.upload_with_guest([unnamed("g@air", 15, 17)])) == ["15-17 new"]
  })
}

test "padding may reach over the next block, even once its own is over" {
  with_dora(2, (air, _) => {
    _ = book_loft(15, 16)
    _ = air.fetch_blocks()
    expect changes_in(air.upload_with_guest([unnamed("e@air", 8, 16), unnamed("f@air", 13, 18)]))
      .is_empty()
    move_clock(24h * 14)
    shown = [unnamed("e@air", 14, 16), unnamed("f@air", 14, 18)]
    expect changes_in(air.upload_with_guest(shown)).is_empty()

    for (uid, check_out) in [("e@air", 15), ("f@air", 18)] {
      expect air.rule(uid, 14, check_out, "echo").status() == 200
    }

    move_clock(24h)
    expect changes_in(air.upload_with_guest([unnamed("x@air", 15, 16), unnamed("y@air", 15, 17)]))
      .is_empty()
  })
}

test "a block may be padded at either end of the calendar" {
  with_padding(7, (air, _) => {
    _ = air.upload_with_guest([unnamed("feed-reconciler.loft.0000-01-01.9999-12-31", 10, 14)])
    expect air.echoes() == ["10-14 mark"]
  })
}
