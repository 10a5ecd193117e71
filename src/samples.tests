// Short ways to write values in tests. Days are small numbers, and today is day 0 unless it's
// given.
import ./snapshots { Entry, Snapshot }
import ./stays { Day, Stay }

pub fn stay(check_in: Day, check_out: Day) -> Stay { Stay { check_in, check_out } }

pub fn guest(uid: Str, check_in: Day, check_out: Day, summary: Str = "Reserved") -> Entry {
  Entry { uid, summary, stay: stay(check_in, check_out), names_guest: true }
}

pub fn snapshot(entries: [Entry], today: Day = 0, taken_at: Moment = Moment.epoch()) -> Snapshot {
  Snapshot { taken_at, day: today, today, digest: "", entries: copy entries, canceled_uids: Set() }
}

pub fn block(uid: Str, check_in: Day, check_out: Day) -> Entry {
  Entry { uid, summary: "Closed", stay: stay(check_in, check_out), names_guest: false }
}

// Generated stays are drawn from few nights, so that they often overlap. A span has the first and
// last of a stay's nights, in either order.
pub type Night = Int where 0 <= it <= 9
pub type Span = (Night, Night)

// The nights count `from` that day.
pub fn stay_of(nights: Span, from: Day) -> Stay {
  stay(from + min(nights.0, nights.1), from + max(nights.0, nights.1) + 1)
}

// Returns an unnamed entry on or around the nights 10-15, which many tests have as a block.
pub fn block_between(uid: Str, nights: Span) -> Entry {
  Entry { ..block(uid, 0, 1), stay: stay_of(nights, from: 8) }
}
