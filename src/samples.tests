// Short ways to write values in tests. Days are small numbers, and today is day 0 unless it's
// given.
import ./snapshots { Entry }
import ./stays { Day, Stay }

pub fn stay(check_in: Day, check_out: Day) -> Stay { Stay { check_in, check_out } }

pub fn guest(uid: Str, check_in: Day, check_out: Day, summary: Str = "Reserved") -> Entry {
  Entry { uid, summary, stay: stay(check_in, check_out), names_guest: true }
}
