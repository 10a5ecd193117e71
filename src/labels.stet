// Tells a guest's reservation from a block, by its summary. Sites show what they've imported as
// blocks, but they show an owner's own days off that way too, and some show every guest that way.
import unicode

const usual_block_phrases: List<Text> = [
  "blocked",
  "busy",
  "closed",
  "not available",
  "unavailable",
]

// This is also a surname, so it only counts as a summary's only word.
const lone_block_word = "block"

// The phrases that one site's blocks are known by.
pub type Wording { phrases: List<Text> }

pub fn Wording.new(site_phrases: [Text]) -> Wording {
  Wording { phrases: (usual_block_phrases + site_phrases).map(phrase => spaced_words(phrase)) }
}

// A summary that isn't known to be a block's is taken for a guest's. A mistake that way shows up as
// a clash, while the opposite one could hide a clash.
pub fn Wording.names_guest(self, summary: Str) -> Bool {
  text = spaced_words(summary)
  not summary.is_blank()
    and text.trim() != lone_block_word
    and not @phrases.any(phrase => text.contains(phrase))
}

// Any other summary could have a name in it, even a block's, such as "Blocked for Bea".
pub fn is_just_block_phrase(summary: Str) -> Bool { usual_block_phrases.has(summary.lower_ascii()) }

pub fn has_word(phrase: Str) -> Bool { not spaced_words(phrase).is_blank() }

// Returns the words in lower case, with one space on each side of each.
fn spaced_words(text: Str) -> Text {
  var words = " ", is_after_word = false
  for char in unicode.lower(text).chars {
    if unicode.is_letter(char) or char.is_digit() {
      words.push_char(char)
      is_after_word = true
    } else if is_after_word and is_sign(char) {
      // An invisible joiner may come between a letter and its sign.
      if words.ends_with(" ") { _ = words.pop() }
      words.push_char(char)
    } else {
      if not words.ends_with(" ") { words.push(' ') }
      is_after_word = is_after_word and unicode.is_default_ignorable(char)
    }
  }

  if not words.ends_with(" ") { words.push(' ') }
  words
}

// Whether it's a vowel sign or an accent, written as a character of its own.
fn is_sign(char: Char) -> Bool {
  unicode.category(char) is :nonspacing_mark | :spacing_mark
    and not unicode.is_default_ignorable(char)
}
