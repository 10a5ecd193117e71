// Guests who extend on their check-out day, which is day 1 in these scenes.
import server/scenarios { kill, move_clock, Reply, start }
import ./scenes {
  book_loft, changes_in, count_clashes, event, later, list_at, Listing, unnamed, with_two_sites,
  zed,
}

with scenarios

// Runs a scene that starts on the day before air's first guest checks out.
fn with_guest(summary: Str, scene: fn(Listing, Listing)) {
  with_two_sites((air, bay) => {
    guest = event("g@air", -2, 1, summary)
    expect changes_in(air.upload([guest]), "id") == ["1 new"]
      and air.report([guest, zed()], "id") == ["2 new"]
    air.set_window()
    scene(air, bay)
  })
}

test "a guest who extends on their check-out day is moved, and holds their nights" {
  summary = each("Not available", "Ann")
  with_guest(summary, (air, _) => {
    move_clock(24h)
    extended = event("g@air", each(-2, 1), 3, summary)
    expect air.report([extended, zed()], "id") == ["1 moved"] and book_loft(1, 3).status() == 409
    expect air.report([extended, zed()]).is_empty()
  })
}

test "an extension may arrive just after either midnight of the check-out day" {
  with_guest("Not available", (air, _) => {
    air.set_window(notice: 3)
    move_clock(each(0h, 24h) + 14h + 59m + 30s)
    taken_at = later()
    move_clock(1m)
    expect changes_in(air.upload([unnamed("g@air", -2, 3), zed()], taken_at), "id") == ["1 moved"]
    expect book_loft(2, 3).status() == 409
  })
}

test "a stay is known on its check-out day, whatever was uploaded or confirmed earlier" {
  with_guest("Not available", (air, _) => {
    if each(false, true) { _ = air.upload([]) }
    move_clock(24h)
    extended = unnamed("g@air", -2, 3)
    if each(false, true) { _ = air.upload([extended, zed()]) }
    _ = air.upload([unnamed("g@air", -2, 1), unnamed("n@air", 1, 3), zed()])
    _ = air.upload([])
    _ = air.confirm_empty(air.show().text_at("empty_since"))
    kill()
    start([])
    expect changes_in(air.upload([extended, unnamed("n@air", 1, 3)]), "id") == ["1 moved"]
    expect book_loft(1, 3).status() == 409
  })
}

test "an extension on the check-out day isn't padding, even if it's joined to the echo" {
  with_two_sites((air, _) => {
    air.set_padding(1)
    _ = book_loft(2, 6)
    _ = air.fetch_blocks()
    echo = unnamed("e@air", 2, 6)
    _ = air.upload([unnamed("g@air", -2, 1), echo, zed()])
    id = air.show().text_at("reservations.1.id")
    move_clock(24h)
    shown: List<Text> = each([unnamed("g@air", -2, 2), echo], [unnamed("g@air", -2, 7)])
    expect air.report(shown + [zed()], "id") == ["{id} moved"]
      and air.report(shown + [zed()]).is_empty()
    expect book_loft(1, 2).status() == 409 and book_loft(6, 7).status() == 201
  })
}

test "an extension on the check-out day isn't a copy, even if its copy is reported first" {
  with_guest("Ann", (air, bay) => {
    move_clock(24h)
    extended = event("g@air", -2, 3, "Ann")
    _ = bay.upload([extended])
    expect air.report([extended, zed()], "id") == ["1 moved"]
  })
}

test "a stay that isn't extended on its check-out day is simply over" {
  with_guest("Not available", (air, _) => {
    move_clock(24h)
    reply = air.upload([unnamed("g@air", -2, 1), unnamed("n@air", 1, 3), zed()])
    expect reply.text_at("outcome") == "applied" and changes_in(reply).is_empty()
    expect book_loft(1, 3).status() == 201
    _ = air.upload([])
    expect list_at(air.show(), "missing", "id", "summary") == ["2 Zed"]
    expect air.report([unnamed("g@air", 21, 25), zed()], "id") == ["3 new"]
  })
}

test "an echo that's joined to a stay on its check-out day doesn't extend it" {
  with_guest("Not available", (air, _) => {
    _ = book_loft(1, 5)
    _ = air.fetch_blocks()
    move_clock(24h)
    expect air.report([unnamed("g@air", each(-2, 1), 5), zed()]).is_empty() and count_clashes() == 0
  })
}

test "a stay is forgotten after its check-out day" {
  with_guest("Ann", (air, _) => {
    move_clock(48h)
    expect air.report([event("g@air", -2, 3, "Ann"), zed()], "id") == ["3 new"]
  })
}

test "a closure that was joined to a guest doesn't extend them on their check-out day" {
  with_two_sites((air, _) => {
    _ = air.upload([unnamed("g@air", 0, 1), zed()])
    air.set_window()
    expect air.report([unnamed("n@air", 0, 2), zed()]).is_empty()
    move_clock(24h)
    if each(false, true) { _ = air.upload([]) }
    expect air.report([unnamed("n@air", 1, 3), zed()]).is_empty()
      and book_loft(1, 3).status() == 201
  })
}

test "a ruling lasts on an extension from the check-out day" {
  with_guest("Not available", (air, _) => {
    move_clock(24h)
    extended = unnamed("g@air", -2, 10)
    _ = air.upload([extended, zed()])
    expect changes_in(air.rule("g@air", -2, 10, each("echo", "closure")), "id") == ["1 canceled"]
    expect book_loft(5, 7).status() == 201
    _ = air.fetch_blocks()
    expect air.report([extended, zed()]).is_empty()
  })
}

test "a later guest with a stay's UID who moves to its check-out day doesn't extend it" {
  with_guest("Ann", (air, _) => {
    move_clock(24h)
    expect air.report([event("g@air", 6, 8, "Bea"), zed()], "id") == ["3 new"]
    if each(false, true) { _ = air.upload([]) }
    reply = air.upload([event("g@air", 1, 3, "Bea"), zed()])
    expect reply.text_at("outcome") == "applied" and changes_in(reply, "id") == ["3 moved"]
  })
}
