import ./samples { stay }

test "stays that touch or overlap become one run" {
  nights = Nights.of([stay(9, 10), stay(3, 5), stay(1, 3), stay(2, 4)])
  expect nights.runs == [stay(1, 5), stay(9, 10)]
}

test "taking nights away may split a run" {
  cuts = Nights.of([stay(0, 2), stay(4, 5), stay(9, 12)])
  expect Nights.of([stay(1, 10), stay(11, 12)]).without(cuts).runs == [stay(2, 4), stay(5, 9)]
}
