// The mark that's written into each exported block, so that a copy of it can be recognized. It
// holds the block's dates, so it can be read without remembering what was exported.
import time
import ./stays { date_of, Stay, stay_between }

// The summary of each exported block.
pub const block_summary = "Blocked"

const first_word = "feed-reconciler."

fn prefix_for(property: Str) -> Text { "{first_word}{property}." }

pub fn mark_for(property: Str, block: Stay) -> Text {
  "{prefix_for(property)}{date_of(block.check_in)}.{date_of(block.check_out)}"
}

// Whether the UID is just as it was exported, so that any site could have it.
pub fn is_exported_uid(uid: Str, block: Stay) -> Bool {
  lower = uid.lower_ascii()
  lower.starts_with(first_word) and lower.ends_with(".{date_of(block.check_out)}")
}

// Returns the block that the first of this property's whole marks in `text` names. A site may cut
// one short, as in a UID, and keep another.
pub fn find(text: Str, property: Str) -> Stay? {
  lower = text.lower_ascii()
  for rest in lower.split_text(prefix_for(property))[1..] {
    if dates_at_start(rest.bytes) is some(block) { return block }
  }

  none
}

fn dates_at_start(bytes: [u8]) -> Stay? {
  check_in = try time.Date.parse(try bytes.slice(0, 10))
  check_out = try time.Date.parse(try bytes.slice(11, 21))
  stay_between(check_in.day_number(), check_out.day_number())
}
