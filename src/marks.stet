// The mark that's written into each exported block, so that a copy of it can be recognized. It
// holds the block's dates, so it can be read without remembering what was exported.
import ./stays { date_of, Stay }

pub fn mark_for(property: Str, block: Stay) -> Text {
  "feed-reconciler.{property}.{date_of(block.check_in)}.{date_of(block.check_out)}"
}
