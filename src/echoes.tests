import ./samples { guest, snapshot, stay }

// Describes the site's own stays, and then its echoes.
fn describe(separated: Separated) -> Text {
  own = separated.own.map(entry => "own {entry.stay.check_in}-{entry.stay.check_out}")
  echoes = separated.echoes.map(echo => {
    "{echo.evidence.name} {echo.entry.stay.check_in}-{echo.entry.stay.check_out}"
  })

  (own + echoes).join(", ")
}

fn marked(check_in: Day, check_out: Day, block: Stay) -> Entry {
  Entry { ..guest("copy", check_in, check_out), mark: block }
}

test "a marked entry is an echo, even if the site calls it a reservation" {
  entries = [marked(10, 15, stay(10, 15)), guest("a", 10, 15)]
  expect describe(separate(snapshot(entries))) == "own 10-15, mark 10-15"
}

test "a mark only speaks for the nights of its block" {
  entries = [marked(8, 18, stay(10, 15))]
  expect describe(separate(snapshot(entries))) == "own 8-10, own 15-18, mark 10-15"
  expect describe(separate(snapshot(entries, today: 10))) == "own 15-18, mark 10-15"
}
