// Selling windows. A site lists the nights outside its window as taken, though nobody has them.
import json { Json }
import ./nights { Nights }
import ./stays { Day, stay_between }

pub type Notice = Int where 0 <= it <= 30
pub type Horizon = Int where 1 <= it <= 1095

// The site sells the nights from `notice` days ahead, and stops at the one `horizon` days ahead.
pub data Window { notice: Notice, horizon: Horizon? }
  where not (@horizon is some(days) and days <= @notice), "horizon must be more than notice"

pub Window is Json { writes_null = true }

pub const always_on_sale = Window { notice: 0, horizon: none }

pub spec fn Window.is_beyond_horizon(self, night: Int, day: Day) -> Bool {
  @horizon is some(days) and night >= day + days
}

pub spec fn Window.is_off_sale(self, night: Int, day: Day) -> Bool {
  (@notice > 0 or @horizon is not none)
    and (night < day + @notice or @is_beyond_horizon(night, day))
}

// Returns the nights that are off sale in a snapshot of that `day`.
pub fn Window.off_sale(self, day: Day) -> Nights {
  claim every night: Int {
    result.has(night) == (stays.first_day <= night < stays.last_day and @is_off_sale(night, day))
  }

  // Otherwise a connector's fast clock could take tonight off sale, on a feed with no window.
  if self == always_on_sale { return Nights.of([]) }

  too_soon = stay_between(stays.first_day, min(day + @notice, stays.last_day))
  too_late = stay_between(@end_of_sale(day), stays.last_day)
  Nights.of([too_soon, too_late].filter_map(run => run))
}

// Returns the first night that's beyond the horizon. No stay has the calendar's last one.
pub fn Window.end_of_sale(self, day: Day) -> Day {
  claim every night: Int {
    if night < stays.last_day { (night >= result) == @is_beyond_horizon(night, day) }
  }

  min(day + (@horizon else return stays.last_day), stays.last_day)
}
