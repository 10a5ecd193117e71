// Tells a guest's reservation from a block, by its summary. Sites show what they've imported as
// blocks, but they show an owner's own days off that way too, and some show every guest that way.
import unicode

const usual_block_phrases: List<Text> = [
  "block",
  "blocked",
  "busy",
  "closed",
  "not available",
  "unavailable",
]

// A summary that isn't known to be a block's is taken for a guest's. A mistake that way shows up as
// a clash, while the opposite one could hide a clash.
pub fn names_guest(summary: Str, site_phrases: [Text]) -> Bool {
  text = spaced_words(summary)
  not summary.is_blank()
    and not (usual_block_phrases + site_phrases).any(phrase => text.contains(spaced_words(phrase)))
}

pub fn has_word(phrase: Str) -> Bool { not spaced_words(phrase).is_blank() }

// Returns the words in lower case, with one space on each side of each.
fn spaced_words(text: Str) -> Text {
  var words = " "
  for char in unicode.lower(text).chars {
    if unicode.is_letter(char) or char.is_digit() {
      words.push_char(char)
    } else if not words.ends_with(" ") {
      words.push(' ')
    }
  }

  if not words.ends_with(" ") { words.push(' ') }
  words
}
