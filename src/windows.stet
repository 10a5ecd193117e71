// Selling windows. A site lists the nights outside its window as taken, though nobody has them.
import json { Json }

pub type Notice = Int where 0 <= it <= 30
pub type Horizon = Int where 1 <= it <= 1095

// The site sells the nights from `notice` days ahead, and stops at the one `horizon` days ahead.
pub data Window { notice: Notice, horizon: Horizon? }
  where not (@horizon is some(days) and days <= @notice), "horizon must be more than notice"

pub Window is Json { writes_null = true }

pub const always_on_sale = Window { notice: 0, horizon: none }
