import ./samples { guest, stay }

// Numbers the entries of `before` from 1, and describes what changes when `after` is listed.
fn changes(before: [Entry], after: [Entry], today: Day = 0) -> List<Text> {
  first = track([], before, 0, 0)
  second = track(first.reservations, after, today, first.last_number)
  second.changes.map(change => "{change.kind.name} {change.reservation.number}")
}

test "reservations are new, moved or canceled" {
  before = [guest("a", 1, 3), guest("b", 5, 7), guest("c", 10, 12)]
  after = [guest("a", 1, 3), guest("d", 15, 16), guest("b", 20, 22)]
  expect changes(before, after) == ["new 4", "moved 2", "canceled 3"]
}

test "a move says where the stay was" {
  known = [Reservation { number: 1, entry: guest("a", 1, 3) }]
  expect track(known, [guest("a", 2, 6)], 0, 1).changes[0].was == stay(1, 3)
}

test "a changed or missing UID is no change" {
  before = [guest("a", 1, 3), guest("", 5, 7)]
  expect changes(before, [guest("", 1, 3), guest("x", 5, 7)]).is_empty()
}

test "with a changed UID, a stay moves only if it keeps its summary and one of its nights" {
  before = [guest("a", 1, 3, "Ann")]
  expect changes(before, [guest("x", 2, 6, "Ann")]) == ["moved 1"]
  expect changes(before, [guest("x", 3, 6, "Ann")]) == ["new 2", "canceled 1"]
  expect changes(before, [guest("x", 1, 3, "Bo")]) == ["new 2", "canceled 1"]
}

test "a guest who takes the nights that another has left is new" {
  expect changes([guest("a", 1, 3)], [guest("b", 1, 3), guest("a", 8, 9)]) == ["new 2", "moved 1"]
}

test "entries that share a UID are followed by their nights" {
  expect changes([guest("a", 1, 3), guest("a", 5, 7)], [guest("a", 5, 7)]) == ["canceled 1"]
}

test "dropping the nights that have passed isn't a move" {
  expect changes([guest("a", 1, 5)], [guest("a", 3, 5)], today: 3).is_empty()
  expect changes([guest("a", 1, 5)], [guest("a", 4, 5)], today: 3) == ["moved 1"]
}
