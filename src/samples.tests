// Short ways to write values in tests. Days are small numbers, and today is day 0 unless it's
// given.
import ./snapshots { Entry, Snapshot }
import ./stays { Day, Stay }

pub fn stay(check_in: Day, check_out: Day) -> Stay { Stay { check_in, check_out } }

pub fn guest(uid: Str, check_in: Day, check_out: Day, summary: Str = "Reserved") -> Entry {
  Entry { uid, summary, stay: stay(check_in, check_out), names_guest: true }
}

pub fn snapshot(entries: [Entry], today: Day = 0, taken_at: Moment = Moment.epoch()) -> Snapshot {
  Snapshot { taken_at, day: today, today, digest: "", entries: copy entries, canceled_uids: Set() }
}

pub fn block(uid: Str, check_in: Day, check_out: Day) -> Entry {
  Entry { uid, summary: "Closed", stay: stay(check_in, check_out), names_guest: false }
}
