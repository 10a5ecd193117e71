// Sites that list the nights that they don't sell.
import server/scenarios { kill, move_clock, Reply, start }
import ./scenes {
  add_property, book_loft, changes_in, count_clashes, count_reviews, event, later, list_loft_on,
  Listing, mark_of, operator, too_late, too_soon, unnamed, with_server, with_two_sites, with_window,
  zed,
}

with scenarios

fn ann() -> Text { event("a@air", 10, 14, "Ann") }

test "closures hold nothing, close nothing elsewhere, and withhold no block from their site" {
  with_window((air, bay) => {
    expect air.report([too_soon(), too_late(), ann()]) == ["10-14 new"]
    expect air.closures() == ["0-2 window", "180-366 window"] and air.echoes().is_empty()
    expect bay.fetch_blocks() == [(10, 14)] and count_reviews() == 0
    expect book_loft(0, 2).status() == 201 and book_loft(200, 207).status() == 201
    expect count_clashes() == 0 and air.fetch_blocks() == [(0, 2), (200, 207)]
  })
}

test "a window counts from the snapshot's day, and a copy of a dropped closure is an echo" {
  with_window((air, bay) => {
    earlier = unnamed("w@air", 178, 364)
    expect changes_in(air.upload([ann(), earlier], later() - 48h)) == ["10-14 new"]
    expect air.report([ann(), too_late()]).is_empty()
    expect bay.report([earlier]).is_empty() and bay.echoes() == ["178-364 uid"]
  })
}

test "a snapshot's day is the date at the property" {
  with_server(() => {
    _ = add_property("loft", "Pacific/Honolulu")
    air = list_loft_on("air")
    air.set_window()
    expect air.report([too_soon(), unnamed("w@air", 179, 365)]) == ["1-2 new"]
  })
}

test "a fast clock takes no night off sale on a feed with no window" {
  with_two_sites((air, _) => {
    move_clock(14h + 57m)
    expect changes_in(air.upload([too_soon()], later() + 4m)) == ["0-2 new"]
  })
}

test "a stay isn't cut for having past nights" {
  with_two_sites((air, _) => {
    air.set_window(notice: 0)
    expect air.report([unnamed("g@air", -3, 2)]) == ["-3-2 new"]
  })
}

test "closures don't hide an empty feed" {
  with_window((air, _) => {
    _ = air.report([too_soon(), too_late(), ann()])
    reply = air.upload([too_soon(), too_late()])
    expect reply.text_at("outcome") == "held" and changes_in(reply).is_empty()
    expect book_loft(10, 14).status() == 409
    expect changes_in(air.confirm_empty(air.show().text_at("empty_since"))) == ["10-14 canceled"]
  })
}

test "what's left beside a closure is a reservation, and its event keeps the closure" {
  with_window((air, _) => {
    joined = unnamed("w@air", 177, 366)
    expect air.report([joined]) == ["177-180 new"] and air.closures() == ["180-366 window"]
    kill()
    start([])
    expect air.report([joined]).is_empty() and air.closures() == ["180-366 window"]

    // That outlasts the reservation's going missing.
    _ = air.report([])
    _ = air.report([ann()])
    expect air.report([ann(), joined]).is_empty() and air.closures() == ["180-366 window"]
  })
}

test "closures come out after a block's echo, and before its padding" {
  with_window((air, _) => {
    air.set_padding(1)
    _ = book_loft(175, 179)
    _ = air.fetch_blocks()
    expect air.report([unnamed("w@air", 174, 366)]).is_empty()
    expect air.echoes() == ["174-175 padding", "175-179 dates", "179-180 padding"]
    expect air.closures() == ["180-366 window"]
  })
}

test "an unnamed reservation keeps its nights, and may be extended off sale" {
  with_two_sites((air, _) => {
    _ = air.report([unnamed("g@air", 0, 1), unnamed("h@air", 200, 204)])
    is_missing = each(false, true)
    if is_missing { _ = air.report([]) }
    air.set_window()
    shown = [unnamed("g@air", 0, 2), unnamed("x@air", 180, 366), event("b@air", 400, 403, "Bea")]
    expect air.report(shown).sorted() == ["0-2 moved", "400-403 new"]
    expect book_loft(200, 204).text_at("held_by.site") == "air"
    expect air.closures().join(", ")
      == if is_missing { "180-366 window" } else { "180-200 window, 204-366 window" }
    expect air.report(shown).is_empty()
  })
}

test "a closure that rolls over an unnamed guest is still a closure once they've left" {
  with_window((air, _) => {
    for today in 0..8 {
      _ = air.report([ann(), unnamed("n@air", today, max(today + 2, 6))])
      guest: List<Text> = if today < 6 { ["{max(today, 2)}-6 n@air"] } else { [] }
      expect air.reservations() == ["10-14 a@air"] + guest
      move_clock(24h)
    }
  })
}

test "a guest who passed for a closure is a guest in full once all of their nights are on sale" {
  with_window((air, _) => {
    expect air.report([unnamed("g@air", 178, 181)]) == ["178-180 new"]
    move_clock(24h)
    expect air.report([unnamed("g@air", 178, 181)]) == ["178-181 moved"]
    expect air.report([unnamed("g@air", 178, 185)]) == ["178-185 moved"]
  })
}

test "a named guest is no closure, even with a mark" {
  with_window((air, _) => {
    mark = mark_of(2, 4)
    expect air.report([event("h@air", 0, each(2, 4), "Hal\nDESCRIPTION:{mark}")]) == ["0-2 new"]
  })
}

test "a closure doesn't become a copy of its copy" {
  with_window((air, bay) => {
    for site in [air, bay] { _ = site.report([too_late()]) }
    if each(false, true) { _ = air.report([]) }
    _ = air.report([too_late()])
    expect air.closures() == ["180-366 window"]
  })
}

// Runs a scene in which air's closure has the echo of Dora's 200-207. It's given her booking's
// path.
fn with_distant_booking(scene: fn(Listing, Text)) {
  with_window((air, _) => {
    id = book_loft(200, 207).text_at("id")
    _ = air.fetch_blocks()
    expect air.report([too_late()]).is_empty() and air.echoes() == ["200-207 dates"]
    expect air.closures() == ["180-200 window", "207-366 window"]
    scene(air, "/properties/loft/bookings/{id}")
  })
}

test "a block's echo stays one as the horizon passes over it" {
  with_distant_booking((air, _) => {
    air.set_window(horizon: 203)
    shown: List<Text> =
      each([unnamed("w@air", 200, 389)], [unnamed("e@air", 200, 207), unnamed("w@air", 203, 389)])

    expect air.report(shown).is_empty() and count_clashes() == 0
  })
}

test "an echo isn't up for review while it's beyond the horizon of the newest snapshot" {
  with_distant_booking((air, booking) => {
    _ = operator().delete(booking)
    _ = air.fetch_blocks()
    expect air.report([too_late()]).is_empty() and count_reviews() == 0

    horizon = each(200, 201)
    air.set_window(horizon: horizon)
    move_clock(24h)
    expect count_reviews() == 0
    _ = air.upload([unnamed("w@air", 200, 366)], later() - 24h)
    expect count_reviews() == horizon - 200
  })
}

test "a closure that was counted as a reservation needs one ruling, which can be reversed" {
  with_two_sites((air, _) => {
    _ = air.report([ann(), too_late()])
    air.set_window()
    expect air.report([ann(), too_late()]).is_empty() and air.closures().is_empty()
    expect air.decide("w@air", 180, 366, "closure") == ["180-366 canceled"]

    rolled = [ann(), unnamed("w@air", 181, 367)]
    expect air.report(rolled).is_empty() and air.closures() == ["181-367 window"]
    expect air.decide("w@air", 181, 367, "reservation") == ["181-367 new"]
    if each(true, false) {
      expect air.report(rolled).is_empty() and air.closures().is_empty()
    }

    expect air.report([ann(), unnamed("w@air", 400, 410)]) == ["400-410 moved"]
  })
}

test "a ruled closure needs no window, and its site is sent the blocks inside it" {
  with_two_sites((air, bay) => {
    shown = [ann(), unnamed("s@air", 50, 60)]
    _ = air.report(shown)
    _ = air.decide("s@air", 50, 60, "closure")
    expect book_loft(52, 55).status() == 201 and air.fetch_blocks() == [(52, 55)]
    expect air.report(shown).is_empty() and count_clashes() == 0
    expect air.closures() == ["50-60 ruling"] and bay.fetch_blocks() == [(10, 14), (52, 55)]
  })
}

test "a ruled closure outlasts a new UID, and is only an inferred echo after a blank calendar" {
  with_two_sites((air, _) => {
    _ = air.report([ann(), unnamed("s@air", 50, 60)])
    _ = air.decide("s@air", 50, 60, "closure")
    renamed = [ann(), unnamed("t@air", 50, 60)]
    expect air.report(renamed).is_empty() and air.closures() == ["50-60 ruling"]

    _ = air.report([])
    expect air.report(renamed).is_empty() and air.echoes() == ["50-60 uid"] and count_reviews() == 1
  })
}

test "a ruling can make a named guest a closure" {
  with_window((air, _) => {
    _ = air.report([ann()])
    expect air.decide("a@air", 10, 14, "closure") == ["10-14 canceled"]
    expect air.report([ann()]).is_empty() and air.closures() == ["10-14 ruling"]
  })
}

test "an event rolls on as a closure once one of its pieces is ruled one" {
  with_two_sites((air, _) => {
    _ = book_loft(175, 180)
    _ = air.fetch_blocks()
    expect air.report([unnamed("w@air", 170, 366)]) == ["170-175 new", "180-366 new"]
    air.set_window()
    _ = air.decide("w@air", 180, 366, "closure")
    expect air.report([unnamed("w@air", 170, 367)]).is_empty()
  })
}

test "a ruling lasts on either piece of an event that the window cuts" {
  with_window((air, _) => {
    _ = air.report([ann(), unnamed("w@air", 177, 366)])
    (check_in, check_out) = each((177, 180), (180, 366))
    verdict = each("echo", "closure")
    _ = air.decide("w@air", check_in, check_out, verdict)
    before = (air.echoes(), air.closures())
    expect (if verdict == "echo" { before.0 } else { before.1 }).has(
      "{check_in}-{check_out} ruling"
    )

    for uid in ["w@air", "w@air", "renamed@air"] {
      expect air.report([ann(), unnamed(uid, 177, 366)]).is_empty()
      expect (air.echoes(), air.closures()) == before
    }
  })
}

test "a ruling lasts on the piece of a closure that's over a guest who has gone" {
  with_two_sites((air, _) => {
    _ = air.report([ann(), unnamed("g@air", 190, 194), unnamed("h@air", 200, 204)])
    air.set_window()
    expect air.report([ann(), too_late()]).is_empty()
    expect air.decide("w@air", 200, 204, "closure") == ["200-204 canceled"]
    expect air.report([ann(), too_late()]).is_empty()
  })
}

test "a copy that's joined to a closure is still a copy" {
  with_window((air, bay) => {
    _ = bay.report([unnamed("g@bay", 177, 180)])
    expect air.report([unnamed("g@bay", 177, 366)]).is_empty() and air.echoes() == ["177-180 uid"]
  })
}

test "a reservation beside a closure isn't taken for padding when the horizon moves" {
  with_window((air, _) => {
    air.set_padding(2)
    expect air.report([ann(), unnamed("w@air", 179, 366)]) == ["10-14 new", "179-180 new"]
    _ = book_loft(175, 179)
    _ = air.fetch_blocks()
    move_clock(24h)
    shown = [ann(), unnamed(each("w@air", "renamed@air"), 173, 367)]
    expect air.report(shown) == ["179-181 moved"]
    expect air.report(shown).is_empty()
  })
}

test "padding beside a closure is still padding over a guest who is listed apart, or has gone" {
  with_window((air, _) => {
    air.set_padding(2)
    guest = unnamed("g@air", 178, 179)
    _ = air.report([ann(), guest])
    _ = book_loft(175, 178)
    _ = air.fetch_blocks()
    shown = [ann(), unnamed("w@air", 173, 366)]
    expect air.report(shown + [guest]).is_empty()
    expect air.report(shown) == ["178-179 canceled"]
  })
}

test "a guest who had a closure is still that guest when they move onto a block" {
  with_window((air, _) => {
    _ = book_loft(50, 54)
    _ = air.fetch_blocks()
    _ = air.report([unnamed("g@air", 178, 182)])
    expect air.report([unnamed("g@air", 50, 54)]) == ["50-54 moved"] and count_clashes() == 1
  })
}

test "a closure that was hidden under a guest isn't that guest moved when it rolls onto a block" {
  with_window((air, _) => {
    _ = air.report([ann(), unnamed("n@air", 0, 6)])
    move_clock(48h)
    _ = air.report([ann(), unnamed("n@air", 2, 6)])
    _ = book_loft(6, 9)
    _ = air.fetch_blocks()
    move_clock(48h)
    _ = air.report([ann(), unnamed("n@air", 5, 9)])
    expect air.echoes() == ["6-9 dates"] and count_clashes() == 0
  })
}

test "a guest whose name differs from a block phrase by a vowel sign or an accent is no closure" {
  with_window((air, _) => {
    _ = operator().put("/sites/air/block-phrases", `{"phrases":["बंद","ปิด"]}`)
    if each(true, false) {
      name = each("बिंदु शर्मा", "ปูดี", "Jan Busy\u{301}")
      expect air.report([event("g@air", 0, 2, name)]) == ["0-2 new"]
        and book_loft(0, 2).status() == 409
    } else {
      expect air.report([event("g@air", 0, 2, each("बंद", "ปิด"))]).is_empty()
      expect air.closures() == ["0-2 window"]
    }
  })
}

test "a closure over a guest who is listed by another entry is no second reservation" {
  with_two_sites((air, _) => {
    _ = air.report([unnamed("g@air", 1, 5), zed()])
    air.set_window()
    (uid, check_out) = (each("g@air", "renamed@air"), each(5, 6))
    changes = air.report([unnamed(uid, 1, check_out), zed(), too_soon()])
    expect changes.join("") == if check_out == 5 { "" } else { "1-6 moved" }
    expect air.reservations() == ["1-{check_out} {uid}", "40-44 z@air"]
    expect air.closures() == ["0-2 window"]
  })
}

test "a closure over a guest who is missing is no second reservation" {
  with_two_sites((air, _) => {
    _ = air.report([unnamed("g@air", 1, each(2, 5)), zed()])
    _ = air.report([])
    air.set_window()
    expect air.report([zed(), too_soon()]).is_empty() and air.closures() == ["0-2 window"]
    expect air.show().text_at("missing.0.uid") == "g@air"
  })
}

test "a missing guest who is partly on sale comes back, even renamed and joined to a closure" {
  with_two_sites((air, _) => {
    _ = air.report([unnamed("g@air", 1, 5)])
    _ = air.report([])
    air.set_window()
    expect air.report([unnamed("j@air", 0, 5)]).is_empty() and air.reservations() == ["1-5 j@air"]
  })
}

test "a guest who shortens their stay takes no night from another whom a closure covers" {
  with_two_sites((air, _) => {
    _ = air.report([unnamed("g@air", 0, 2), unnamed("h@air", 1, 3), zed()])
    air.set_window()
    _ = air.report([unnamed("g@air", 0, 1), too_soon(), zed()])
    expect air.reservations() == ["0-1 g@air", "1-2 n@air", "40-44 z@air"]
  })
}

fn Listing.confirm(self) -> List<Text> {
  changes_in(@confirm_empty(@show().text_at("empty_since")))
}

test "a closure over an unnamed guest doesn't hide an empty feed" {
  with_two_sites((air, _) => {
    _ = air.report([unnamed("g@air", 1, 3), ann()])
    air.set_window()
    for _ in 0..2 { expect air.receipt([too_soon()]) == ["held"] }
    expect air.missing() == ["1-3 g@air", "10-14 a@air"] and air.closures() == ["0-2 window"]
    expect book_loft(2, 3).status() == 409 and book_loft(10, 14).status() == 409
    expect air.confirm().sorted() == ["1-3 canceled", "10-14 canceled"]
    expect air.receipt([too_soon()]) == ["applied"] and air.reservations().is_empty()
  })
}

test "an unnamed guest off sale stays listed by their UID, but doesn't hide an empty feed" {
  with_two_sites((air, _) => {
    _ = air.report([unnamed("g@air", 0, 1), ann()])
    air.set_window()
    shown = [unnamed("g@air", 0, 2)]
    expect air.receipt(shown) == ["held", "0-2 moved"] and air.missing() == ["10-14 a@air"]
    since = air.show().text_at("empty_since")
    expect air.receipt(shown) == ["held"]
    expect changes_in(air.confirm_empty(since)) == ["10-14 canceled"]
    expect air.receipt(shown) == ["applied"] and air.reservations() == ["0-2 g@air"]
  })
}

test "a guest with another UID needs their summary and very nights to stay listed in an empty feed" {
  with_two_sites((air, _) => {
    (check_in, summary) = (each(0, 1), each("Not available", "Closed"))
    _ = air.report([event("g@air", check_in, 2, summary)])
    air.set_window()
    is_same = check_in == 0 and summary == "Not available"
    expect air.receipt([too_soon()]) == [if is_same { "applied" } else { "held" }]
  })
}

test "a closure that's joined to a padded echo doesn't hide an empty feed" {
  with_two_sites((air, _) => {
    _ = air.report([unnamed("g@air", 1, 2), ann()])
    air.set_window()
    air.set_padding(1)
    _ = book_loft(3, 6)
    _ = air.fetch_blocks()
    for _ in 0..2 { expect air.receipt([unnamed("j@air", 0, 7)]) == ["held"] }
    expect air.missing() == ["1-2 g@air", "10-14 a@air"]
  })
}

test "a closure with one missing guest's UID and another's nights frees no night of either" {
  with_two_sites((air, _) => {
    _ = air.report([unnamed("g@air", 0, 2)])
    air.set_window()
    expect air.report([unnamed("g@air", 0, 2), unnamed("n@air", 0, 6)]) == ["2-6 new"]
    _ = air.report([])
    expect air.receipt([too_soon()]) == ["held"] and book_loft(2, 6).status() == 409
  })
}

test "a closure that rolls onto a missing guest's very nights doesn't bring them back" {
  with_two_sites((air, _) => {
    _ = air.report([unnamed("g@air", 1, 3)])
    air.set_window()
    _ = air.report([too_soon()])
    move_clock(24h)
    expect air.receipt([unnamed("n@air", 1, 3)]) == ["held"] and air.closures() == ["1-3 window"]
  })
}
