// Bay imports air's feed as well as our blocking calendar, and keeps air's UIDs.
import server/scenarios { Reply }
import ./scenes {
  book_loft, changes_in, count_clashes, event, ical_date, list_at, list_loft_on, Listing, mark_of,
  operator, with_two_sites,
}

with scenarios

fn airs_echo() -> Text { event("e1@air", 10, 14, "Not available") }

// Books Dora, whose block air then echoes. Returns the booking's path.
fn book_and_echo(air: Listing) -> Text {
  id = book_loft(10, 14).text_at("id")
  _ = air.fetch_blocks()
  _ = air.upload_with_guest([airs_echo()])
  "/properties/loft/bookings/{id}"
}

test "a copied echo is no clash, and doesn't keep a canceled booking alive" {
  with_two_sites((air, bay) => {
    booking = book_and_echo(air)
    _ = bay.fetch_blocks()
    uid = each("e2@bay", "a2@bay")
    _ = bay.upload_with_guest([airs_echo(), event(uid, 10, 14, "Blocked")])
    expect bay.echoes("uid") == ["e1@air uid", "{uid} dates"].sorted() and count_clashes() == 0

    _ = operator().delete(booking)
    for site in [air, bay] { _ = site.fetch_blocks() }
    for site in [air, bay] {
      expect changes_in(site.upload_with_guest([airs_echo()])).is_empty()
    }

    expect air.fetch_blocks() == [bay.guests_stay()] and bay.fetch_blocks() == [air.guests_stay()]
    expect book_loft(10, 14).status() == 201
  })
}

test "a copy whose UID has no @ is only known if that has 16 bytes" {
  with_two_sites((air, bay) => {
    size = each(15, 16)
    ann = event("u".repeat(size), 10, 14, "Ann")
    _ = air.upload([ann])
    if size == 15 {
      expect bay.report([ann]) == ["10-14 new"] and count_clashes() == 1
    } else {
      expect bay.report([ann]).is_empty() and bay.echoes() == ["10-14 uid"] and count_clashes() == 0
    }
  })
}

test "a copy is an echo even if the other site has since dropped its own" {
  with_two_sites((air, bay) => {
    _ = operator().delete(book_and_echo(air))
    _ = air.fetch_blocks()
    _ = air.upload_with_guest([])
    _ = bay.upload_with_guest([airs_echo()])
    expect bay.echoes("uid") == ["e1@air uid"]
    expect operator().get("/reviews").text_at("feeds.0.lingering_echoes.0.uid") == "e1@air"
    expect book_loft(10, 14).status() == 201
  })
}

test "a copy of a reservation and an echo of its block are no clash, but a third entry is" {
  with_two_sites((air, bay) => {
    closed = event("r1@air", 10, 14, "Closed")
    _ = air.upload_with_guest([closed])
    _ = bay.fetch_blocks()
    uid = each("z@bay", "a@bay")
    both = [closed, event(uid, 10, 14, "Blocked")]
    _ = bay.upload_with_guest(both)
    expect bay.echoes("uid") == ["r1@air uid", "{uid} dates"].sorted() and count_clashes() == 0

    _ = bay.upload_with_guest(both + [event("g@bay", 10, 14, "Gus")])
    clashes =
      list_at(operator().get("/clashes"), "properties.0.clashes", "first.summary", "second.summary")
    expect clashes == ["Closed Gus"]
  })
}

test "a site's own echo doesn't become a copy of its copy, and so still uses up its block" {
  with_two_sites((air, bay) => {
    _ = book_and_echo(air)
    _ = bay.upload_with_guest([airs_echo()])
    if each(false, true) { _ = air.upload_with_guest([]) }
    _ = air.upload_with_guest([airs_echo(), event("x@air", 10, 14, "Closed")])
    expect air.echoes("uid") == ["e1@air dates"] and count_clashes() == 1
  })
}

test "an echo that comes back by way of the site that copied it is still one" {
  with_two_sites((air, bay) => {
    _ = operator().delete(book_and_echo(air))
    _ = bay.upload_with_guest([airs_echo()])
    _ = air.fetch_blocks()
    _ = air.upload_with_guest([])
    _ = air.upload_with_guest([airs_echo()])
    expect air.echoes("uid") == ["e1@air uid"]

    // It could also be a sale that reuses the UID, so an operator gets to see it.
    expect operator().get("/reviews").text_at("feeds.0.site") == "air"
  })
}

test "a copy of a copy is known, even once the first site has forgotten its echo" {
  with_two_sites((air, bay) => {
    _ = book_and_echo(air)
    _ = bay.upload_with_guest([airs_echo()])
    mark = mark_of(10, 14)
    for round in 0..3 {
      _ = air.upload_with_guest(
        List.filled_by(500, i => event("{mark}-{round}-{i}", 10, 14, "Closed"))
      )
    }

    cove = list_loft_on("cove")
    _ = cove.fetch_blocks()
    _ = cove.upload([airs_echo(), event("e3@cove", 10, 14, "Blocked")])
    expect cove.echoes("uid") == ["e1@air uid", "e3@cove dates"]
  })
}

test "a reservation stays one when it's copied, even if it's moved back or reinstated" {
  with_two_sites((air, bay) => {
    ann = event("ann@air", 10, 14, "Ann")
    _ = air.upload_with_guest([ann])
    _ = bay.upload_with_guest([ann])
    expect changes_in(air.upload_with_guest([ann])).is_empty()

    _ = air.upload_with_guest(each([event("ann@air", 0, 2, "Ann")], List<Text>()))
    _ = air.upload_with_guest([ann])
    expect air.echoes().is_empty() and book_loft(10, 14).text_at("held_by.site") == "air"
  })
}

test "a reservation stays one when its copy is the first to show that it was moved or renamed" {
  with_two_sites((air, bay) => {
    _ = air.upload_with_guest([event("x@air", 10, 14, "Closed")])
    changed = each(event("x@air", 0, 2, "Closed"), event("y@air", 10, 14, "Closed"))
    _ = bay.upload_with_guest([changed])
    _ = air.upload_with_guest([changed])
    expect air.echoes().is_empty() and count_clashes() == 1
  })
}

test "a copy that's reported before its original is a reservation, until it's ruled an echo" {
  with_two_sites((air, bay) => {
    _ = book_loft(10, 14)
    _ = air.fetch_blocks()
    for site in [bay, air, bay] { _ = site.upload_with_guest([airs_echo()]) }
    expect bay.echoes().is_empty() and count_clashes() == 1

    _ = bay.rule("e1@air", 10, 14, "echo")
    _ = bay.fetch_blocks()
    _ = bay.upload_with_guest([airs_echo(), event("e2@bay", 10, 14, "Blocked")])
    expect bay.echoes("uid") == ["e1@air ruling", "e2@bay dates"] and count_clashes() == 0
  })
}

test "a copy of an echo doesn't pass for the unnamed reservation that caused it" {
  with_two_sites((air, bay) => {
    (closed, echo) = (event("x@air", 10, 14, "Closed"), event("z@bay", 10, 14, "Blocked"))
    _ = air.upload_with_guest([closed])
    _ = bay.fetch_blocks()
    _ = bay.upload_with_guest([echo])
    if each(true, false) { _ = air.upload_with_guest([closed, echo]) }
    expect changes_in(air.upload_with_guest([echo]), "summary") == ["Closed canceled"]
  })
}

test "a copy is known if its original has since been renamed, or was joined to an echo" {
  with_two_sites((air, bay) => {
    _ = book_and_echo(air)
    (ann, joined) = (event("ann@air", 0, 2, "Ann"), event("e1@air", 8, 14, "Not available"))
    _ = air.upload_with_guest([ann, joined])
    _ = air.upload_with_guest([ann.replace("ann@", "ann-2@"), joined])
    expect changes_in(bay.upload_with_guest([ann, joined]), "summary") == ["Reserved new"]
  })
}

test "a copy is known even if only its original's site has those words for a block" {
  with_two_sites((air, bay) => {
    _ = operator().put("/sites/air/block-phrases", `{"phrases":["no disponible"]}`)
    _ = book_and_echo(air)
    echo = event("e1@air", 10, 14, "No disponible")
    for site in [air, bay] { _ = site.upload_with_guest([echo]) }
    expect bay.echoes("uid") == ["e1@air uid"]
  })
}

test "a marked echo uses up its site's block, unless it was copied from another site" {
  with_two_sites((air, bay) => {
    mark = mark_of(10, 14)
    (marked, is_copied) = each(
      (event(mark, 10, 14, "Blocked"), false),
      (event(mark, 10, 14, "Not available"), true),
      (event("e1@air", 10, 14, "Blocked\nDESCRIPTION:{mark}"), true),
    )

    _ = book_loft(10, 14)
    for site in [air, bay] { _ = site.fetch_blocks() }
    _ = air.upload_with_guest([marked])
    _ = bay.upload_with_guest([marked, event("e2@bay", 10, 14, "Closed")])
    expect count_clashes() == if is_copied { 0 } else { 1 }
    expect changes_in(air.upload_with_guest([marked, event("x@air", 10, 14, "Closed")]), "summary")
      == ["Closed new"]
  })
}

test "a marked copy stays a copy after the other site's feed has forgotten the original" {
  with_two_sites((air, bay) => {
    mark = mark_of(10, 14)
    marked = event("{mark}-air", 10, 14, "Blocked")
    _ = book_loft(10, 14)
    for site in [air, bay] { _ = site.fetch_blocks() }
    _ = air.upload_with_guest([marked])
    shown = [marked, event("e2@bay", 10, 14, "Closed")]
    _ = bay.upload_with_guest(shown)
    for round in 0..3 {
      _ = air.upload_with_guest(
        List.filled_by(500, i => event("{mark}-{round}-{i}", 10, 14, "Closed"))
      )
    }

    expect changes_in(bay.upload_with_guest(shown)).is_empty()
  })
}

test "ruling on one piece of a split block doesn't make a reservation of another, beside a copy" {
  with_two_sites((air, bay) => {
    ann = event("ann@air", 10, 14, "Ann")
    _ = air.upload_with_guest([ann])
    _ = bay.fetch_blocks()
    shown = [ann, event("x@bay", 10, 12, "Closed"), event("y@bay", 12, 14, "Closed")]
    _ = bay.upload_with_guest(shown)
    expect bay.rule("y@bay", 12, 14, "echo").status() == 200
    expect changes_in(bay.upload_with_guest(shown)).is_empty() and count_clashes() == 0

    // A second entry on the ruled piece's own nights is still a double booking.
    expect changes_in(bay.upload_with_guest(shown + [event("z@bay", 13, 14, "Closed")]), "summary")
      == ["Closed new"]
  })
}

test "a copy is still known for one after a mistaken ruling is put right" {
  with_two_sites((air, bay) => {
    _ = book_and_echo(air)
    _ = bay.upload_with_guest([airs_echo()])
    for verdict in ["reservation", "echo"] {
      expect bay.rule("e1@air", 10, 14, verdict).status() == 200
    }

    _ = air.upload_with_guest([airs_echo(), event("x@air", 10, 14, "Closed")])
    expect air.echoes("uid") == ["e1@air dates"] and count_clashes() == 1
  })
}

test "a ruled echo of the rest of a block is still one if it's renamed, and a copy overlaps it" {
  with_two_sites((air, bay) => {
    (ann, gus) = (event("ann@air", 8, 10, "Ann"), event("gus@air", 10, 11, "Gus"))
    _ = book_loft(10, 14)
    _ = air.upload_with_guest([ann, gus])
    _ = bay.fetch_blocks()
    _ = bay.upload_with_guest([ann, event("x@bay", 10, 14, "Closed")])
    expect bay.rule("x@bay", 10, 14, "echo").status() == 200
    expect changes_in(bay.upload_with_guest([ann, gus, event("y@bay", 10, 14, "Closed")]))
      .is_empty()
  })
}

test "an unnamed guest who moves to the nights of a dropped copy isn't taken for that copy" {
  with_two_sites((air, bay) => {
    closed = event("r@air", 10, 14, "Closed")
    _ = air.upload_with_guest([closed])
    _ = bay.upload_with_guest([closed, event("x@bay", 20, 22, "Closed")])
    _ = air.upload_with_guest([])
    expect changes_in(bay.upload_with_guest([event("x@bay", 10, 14, "Closed")]), "summary")
      == ["Closed moved"]
    expect book_loft(10, 14).status() == 409
  })
}

test "a renamed reservation isn't taken for a dropped copy that had just its nights" {
  with_two_sites((air, bay) => {
    closed = event("r@air", 10, 14, "Closed")
    _ = air.upload_with_guest([closed])
    _ = bay.upload_with_guest([
      closed,
      event("x@bay", 10, 12, "Closed"),
      event("y@bay", 12, 14, "Closed"),
    ])
    _ = air.upload_with_guest([])
    _ = bay.upload_with_guest([event("joined@bay", 10, 14, "Closed")])
    expect book_loft(10, 14).status() == 409
  })
}

fn returned_copy() -> Text { event("a@air", 10, 14, "Not available") }

// Runs a scene in which air lists a guest, whose event it's given, and its copy of bay's copy of
// her. Her name may come before or after the copy's summary.
fn with_returned_copy(scene: fn(Listing, Listing, Text)) {
  with_two_sites((air, bay) => {
    guest = event("a@air", 10, 14, each("Ann", "Zoe"))
    _ = air.upload_with_guest([guest])
    _ = bay.upload([returned_copy()])
    expect changes_in(air.upload_with_guest([guest, returned_copy()])).is_empty()
    expect air.echoes("uid") == ["a@air uid"]
    scene(air, bay, guest)
  })
}

test "a returned copy doesn't keep a canceled stay alive, even if it's dropped for a while" {
  with_returned_copy((air, bay, _) => {
    shown = each([returned_copy()], List<Text>())
    expect changes_in(air.upload_with_guest(shown), "id") == ["1 canceled"]
    for _ in 0..2 {
      for site in [air, bay] { _ = site.fetch_blocks() }
      expect changes_in(air.upload_with_guest([returned_copy()])).is_empty()
      expect changes_in(bay.upload([returned_copy()])).is_empty()
    }

    expect list_loft_on("cove").fetch_blocks() == [air.guests_stay()]
      and book_loft(10, 14).status() == 201
  })
}

test "a returned copy doesn't hide an empty feed, or bring its missing guest back" {
  with_returned_copy((air, _, guest) => {
    if each(false, true) { _ = air.upload([]) }
    for _ in 0..2 {
      expect air.upload([returned_copy()]).text_at("outcome") == "held"
    }

    expect list_at(air.show(), "missing", "id", "uid") == ["1 a@air", "2 own@air"]
    reply = air.upload_with_guest([guest, returned_copy()])
    expect reply.text_at("outcome") == "applied" and changes_in(reply).is_empty()
  })
}

test "a returned copy doesn't keep a guest who is listed as canceled" {
  with_returned_copy((air, _, guest) => {
    if each(false, true) { _ = air.upload([]) }
    canceled = guest.replace("END:VEVENT", "STATUS:CANCELLED\nEND:VEVENT")
    expect changes_in(air.upload([canceled, returned_copy()]), "id") == ["1 canceled"]
  })
}

test "a returned copy doesn't keep the nights that its guest has moved from" {
  with_returned_copy((air, _, guest) => {
    moved = guest.replace(ical_date(10), ical_date(12))
    expect changes_in(air.upload_with_guest([moved, returned_copy()]), "id") == ["1 moved"]
    expect book_loft(10, 12).status() == 201
  })
}

test "a ruling lasts on a returned copy" {
  with_returned_copy((air, _, guest) => {
    is_real = each(true, false)
    shown: List<Text> = if is_real { [guest, returned_copy()] } else { [returned_copy()] }
    _ = air.upload_with_guest(shown)
    expect air.rule("a@air", 10, 14, if is_real { "reservation" } else { "echo" }).status() == 200
    expect changes_in(air.upload_with_guest(shown)).is_empty()
    expect air.echoes("uid").join("") == if is_real { "" } else { "a@air ruling" }
  })
}

test "a returned copy is a reservation until another site reports it, and its guest keeps her id" {
  with_two_sites((air, bay) => {
    guest = event("a@air", 10, 14, each("Ann", "Zoe"))
    _ = air.upload_with_guest([guest])
    expect changes_in(air.upload_with_guest([guest, returned_copy()]), "id") == ["3 new"]
    _ = bay.upload([returned_copy()])
    expect changes_in(air.upload_with_guest([guest, returned_copy()]), "id") == ["3 canceled"]
  })
}

test "a returned copy is its guest if it first appears as she goes, or she's unnamed too" {
  with_two_sites((air, bay) => {
    is_named = each(true, false)
    guest = event("a@air", 10, 14, if is_named { "Ann" } else { "Closed" })
    _ = air.upload_with_guest([guest])
    _ = bay.upload([returned_copy()])
    if not is_named { _ = air.upload_with_guest([guest, returned_copy()]) }
    _ = air.upload_with_guest([returned_copy()])
    expect air.echoes().is_empty() and book_loft(10, 14).status() == 409
  })
}
