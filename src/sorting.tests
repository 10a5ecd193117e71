import ./samples { block, guest, snapshot, stay }

// Describes the site's own stays, and then its echoes.
fn describe(entries: [Entry], background: Background = Background {}, today: Day = 0) -> Text {
  separated = without_echoes(snapshot(entries, today), background)
  own = separated.own.map(entry => "own {entry.stay.check_in}-{entry.stay.check_out}")
  echoes = separated.echoes.map(echo => {
    "{echo.evidence.name} {echo.entry.stay.check_in}-{echo.entry.stay.check_out}"
  })

  (own + echoes).join(", ")
}

fn marked(check_in: Day, check_out: Day, mark: Stay) -> Entry {
  Entry { ..guest("copy", check_in, check_out), mark }
}

test "a marked entry is an echo, even if the site calls it a reservation" {
  entries = [marked(10, 15, stay(10, 15)), guest("a", 10, 15)]
  expect describe(entries) == "own 10-15, mark 10-15"
}

test "a mark only speaks for the nights of its block" {
  entries = [marked(8, 18, stay(10, 15))]
  expect describe(entries) == "own 8-10, own 15-18, mark 10-15"
  expect describe(entries, today: 10) == "own 15-18, mark 10-15"
}

fn fetched(reservations: List<Entry> = []) -> Background {
  Background { listed: reservations, blocks: [stay(10, 15)] }
}

test "an unmarked copy is an echo only if the site had the block, and names no guest" {
  expect describe([block("x", 10, 15)], fetched()) == "dates 10-15"
  expect describe([block("x", 10, 15)]) == "own 10-15"
  expect describe([guest("x", 10, 15)], fetched()) == "own 10-15"
}

test "a block explains one copy" {
  expect describe([block("x", 10, 15), block("y", 10, 15)], fetched()) == "own 10-15, dates 10-15"
  expect describe([block("x", 8, 16), block("y", 10, 15)], fetched()) == "own 8-16, dates 10-15"
  expect describe([block("x", 10, 15), marked(10, 15, stay(10, 15))], fetched())
    == "own 10-15, mark 10-15"

  expect describe([block("x", 9, 15), block("y", 10, 16)], fetched())
    == "own 9-10, own 10-16, dates 10-15"
}

test "an entry with only some of a block's nights is a double booking" {
  expect describe([block("x", 11, 13)], fetched()) == "own 11-13"
  expect describe([block("x", 12, 18)], fetched()) == "own 12-18"
}

test "a block may be split, joined to the site's own nights, or lose its past nights" {
  expect describe([block("x", 10, 12), block("y", 12, 15)], fetched()) == "dates 10-12, dates 12-15"
  expect describe([guest("x", 10, 12), block("y", 12, 15)], fetched()) == "own 10-12, dates 12-15"
  expect describe([block("x", 10, 18)], fetched([block("x", 15, 18)])) == "own 15-18, dates 10-15"
  expect describe([block("x", 12, 15)], fetched(), today: 12) == "dates 12-15"
  expect describe([block("x", 13, 15)], fetched(), today: 12) == "dates 13-15"
}

test "a site may keep an old mark on a block that has grown" {
  expect describe([marked(10, 15, stay(10, 12))], fetched()) == "mark 10-12, dates 12-15"
}

test "a reservation stays real when it's renamed, resized or moved onto a block" {
  expect describe([block("y", 10, 15)], fetched([block("x", 10, 15)])) == "own 10-15"
  expect describe([block("y", 10, 15)], fetched([block("x", 10, 20)])) == "own 10-15"
  expect describe([block("x", 10, 15)], fetched([block("x", 20, 22)])) == "own 10-15"
}

test "an echo stays one when the reservation that it was joined to is canceled" {
  echoes: List<Echo> = [Echo { entry: block("x", 10, 15), evidence: :dates }]
  background = Background { ..fetched([block("x", 15, 18)]), echoes }
  expect describe([block("x", 10, 15)], background) == "dates 10-15"
}

test "an entry with another site's UID and nights is a copy, unless that could be chance" {
  background = Background {
    elsewhere: [guest("a@air", 10, 15), guest("17", 1, 2), block("b@air", 5, 6)],
  }

  expect describe([guest("a@air", 10, 15), block("b@air", 5, 6)], background)
    == "uid 10-15, uid 5-6"
  expect describe([guest("a@air", 10, 14)], background) == "own 10-14"
  expect describe([guest("17", 1, 2)], background) == "own 1-2"
  expect describe([guest("b@air", 5, 6)], background) == "own 5-6"
}

test "a reservation stays real when another site has the same one" {
  original = guest("a@air", 10, 15)
  expect describe([original], Background { listed: [original], elsewhere: [original] })
    == "own 10-15"
}

test "part of a split block may have the dates of an older one" {
  background = Background { blocks: [stay(11, 12), stay(10, 12)] }
  expect describe([block("x", 10, 11), block("y", 11, 12)], background)
    == "dates 11-12, dates 10-11"
}

test "an echo stays one beside a reservation that's part of a longer entry" {
  echoes: List<Echo> = [Echo { entry: block("y", 15, 16), evidence: :dates }]
  blocks: List<Stay> = [stay(10, 15), stay(15, 16)]
  background = Background { listed: [block("x", 15, 18)], echoes, blocks }
  expect describe([block("x", 10, 18), block("y", 15, 16)], background)
    == "own 15-18, dates 15-16, dates 10-15"
}

test "a copy may stand in for part of a block, but doesn't make an echo of a partial entry" {
  original = block("a@air", 10, 15)
  background = Background { blocks: [stay(10, 18)], elsewhere: [original] }
  expect describe([original, block("x", 15, 18)], background) == "uid 10-15, dates 15-18"
  expect describe([original, block("x", 11, 13)], Background { ..fetched(), elsewhere: [original] })
    == "own 11-13, uid 10-15"
}

test "a remembered copy explains one entry" {
  echoes: List<Echo> = [Echo { entry: block("b@air", 10, 15), evidence: :uid, is_relayed: true }]
  expect describe([block("a", 10, 15), block("b@air", 10, 15)], Background { echoes })
    == "own 10-15, uid 10-15"
}

test "a copy on the same nights doesn't turn a joined reservation into an echo" {
  duplicate = block("a@air", 10, 15)
  echoes: List<Echo> = [
    Echo { entry: duplicate, evidence: :uid, is_relayed: true },
    Echo { entry: block("x", 12, 15), evidence: :dates },
  ]
  background = Background { ..fetched([block("x", 10, 12)]), echoes }
  expect describe([duplicate, block("x", 10, 15)], background)
    == "own 10-12, uid 10-15, dates 12-15"
}

test "a copy doesn't pass for a canceled reservation" {
  duplicate = Entry { ..block("a@air", 10, 15), summary: "Busy" }
  background = Background { listed: [block("x", 10, 15)], elsewhere: [duplicate] }
  expect describe([duplicate], background) == "uid 10-15"
}

test "an entry that was only taken for a renamed copy may still be part of a block" {
  echoes: List<Echo> = [Echo { entry: block("x", 10, 12), evidence: :uid }]
  expect describe([block("x", 10, 12), block("y", 12, 15)], Background { ..fetched(), echoes })
    == "dates 10-12, dates 12-15"
}

test "a copy that's listed again doesn't use up another remembered echo of its nights" {
  (relayed, renamed) = (block("a@air", 10, 15), block("x", 10, 15))
  echoes: List<Echo> = [
    Echo { entry: relayed, evidence: :uid, is_relayed: true },
    Echo { entry: renamed, evidence: :uid },
  ]
  expect describe([relayed, renamed], Background { echoes }) == "uid 10-15, uid 10-15"
}

test "a new copy with another summary doesn't use up a remembered echo" {
  (fresh, renamed) = (Entry { ..block("a@air", 10, 15), summary: "Busy" }, block("x", 10, 15))
  background = Background { echoes: [Echo { entry: renamed, evidence: :uid }], elsewhere: [fresh] }
  expect describe([fresh, renamed], background) == "uid 10-15, uid 10-15"
}
