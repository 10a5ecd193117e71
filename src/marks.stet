// The mark that's written into each exported block, so that a copy of it can be recognized. It
// holds the block's dates, so it can be read without remembering what was exported.
import time
import ./stays { date_of, Stay, stay_between }

fn prefix_for(property: Str) -> Text { "feed-reconciler.{property}." }

pub fn mark_for(property: Str, block: Stay) -> Text {
  "{prefix_for(property)}{date_of(block.check_in)}.{date_of(block.check_out)}"
}

// Returns the block that the first of this property's marks in `text` names.
pub fn find(text: Str, property: Str) -> Stay? {
  lower = text.lower_ascii()
  dates = (try lower.cut_text(prefix_for(property)).1).bytes
  check_in = try time.Date.parse(try dates.slice(0, 10))
  check_out = try time.Date.parse(try dates.slice(11, 21))
  stay_between(check_in.day_number(), check_out.day_number())
}
