// Stays, which are runs of nights. A night is named by the local date on which it begins.
import time

// A date, as a number of days since 1970.
pub type Day = time.DayNumber

// The ends of that range, which a calendar's dates can reach.
pub const first_day: Day = -719_528
pub const last_day: Day = 2_932_896

// A guest arrives on `check_in` and leaves on `check_out`, when the next one may arrive.
pub data Stay { check_in: Day, check_out: Day } where @check_in < @check_out

pub fn stay_between(check_in: Day, check_out: Day) -> Stay? {
  if check_in < check_out { Stay { check_in, check_out } } else { none }
}

pub fn date_of(day: Day) -> time.Date { time.Date.from_day_number(day) }

pub spec fn Stay.has(self, night: Int) -> Bool { @check_in <= night < @check_out }

pub fn Stay.overlaps(self, other: Stay) -> Bool {
  claim result == any night: Int { @has(night) and other.has(night) }

  spec first = max(@check_in, other.check_in)
  prove if @check_in < other.check_out and other.check_in < @check_out {
    @has(first) and other.has(first)
  }

  @check_in < other.check_out and other.check_in < @check_out
}

pub fn Stay.is_over(self, today: Day) -> Bool { @check_out <= today }

// Sites drop the nights that have passed, so only those from `today` on are compared.
pub fn Stay.nights_from(self, today: Day) -> (Day, Day) { (max(@check_in, today), @check_out) }

pub fn Stay.has_same_nights(self, other: Stay, today: Day) -> Bool {
  @nights_from(today) == other.nights_from(today)
}

pub fn Stay.has_all_of(self, other: Stay) -> Bool { @has_rest_of(other, other.check_in) }

// Whether it has all of the other's nights from `today` on.
pub fn Stay.has_rest_of(self, other: Stay, today: Day) -> Bool {
  claim result == @includes(other, today)

  (first, end) = other.nights_from(today)
  @check_in <= first and end <= @check_out
}

// Whether it has all of the other's nights from `today` on.
pub spec fn Stay.includes(self, other: Stay, today: Day) -> Bool {
  @check_in <= max(other.check_in, today) and other.check_out <= @check_out
}

pub spec fn Stay.matches(self, other: Stay, today: Day) -> Bool {
  @includes(other, today) and other.includes(self, today)
}
