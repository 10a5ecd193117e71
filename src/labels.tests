test "the usual summaries of blocks name no guest" {
  summary = each("", "Blocked", "Airbnb (Not available)", "CLOSED - Not  available")
  expect not Wording([]).names_guest(summary)
}

test "any other summary does, even if a block's word is part of one of its own" {
  expect Wording([])
    .names_guest(each("Reserved", "Ann Blockley", "Available", "No disponible", "山田"))
}

test "a site can have phrases of its own" {
  wording = Wording(["não disponível"])
  expect not wording.names_guest("NÃO DISPONÍVEL.") and not wording.names_guest("Blocked")
  expect wording.names_guest("Reservado")
}

table Word | text: Str {
  block    | "Block"
  shouted  | "BLOCK"
  ann      | "Ann"
  reserved | "Reserved"
  yamada   | "山田"
  number   | "2"
}

table Gap | text: Str {
  space   | " "
  hyphen  | "-"
  comma   | ", "
  bracket | " ("
}

test "a summary made of guests' words names one, unless Block is all that it says" (
  first: Word,
  rest: List<(Gap, Word)>,
  end: Gap?,
) {
  middle = rest.map(((gap, word)) => "{gap.text}{word.text}").join("")
  summary = "{first.text}{middle}{end?.text else ""}"
  expect Wording([]).names_guest(summary) == not (rest.is_empty() and first is :block | :shouted)

  // Any other usual phrase counts wherever it is, and so does a site's own.
  phrase = each("blocked", "busy", "closed", "not available", "unavailable")
  expect not Wording([]).names_guest("{summary} {phrase} {summary}")
  expect not Wording(["block"]).names_guest("{summary} block {summary}")
}

table Letter | text: Str {
  latin      | "n"
  hindi      | "ब"
  thai       | "ป"
  arabic     | "م"
}

table Sign     | text: Str {
  plain        | ""
  acute        | "\u{301}"
  tilde        | "\u{303}"
  hindi_i      | "\u{93f}"
  hindi_nasal  | "\u{902}"
  hindi_both   | "\u{93f}\u{902}"
  thai_i       | "\u{e34}"
  arabic_a     | "\u{64e}"
  after_joiner | "\u{200d}\u{94d}"
}

test "words with the same letters match just when their vowel signs and accents do" (
  letters: [(Letter, Sign); 3],
  other_signs: [Sign?; 3],
) {
  var phrase = "", word = ""
  for at, (letter, sign) in letters {
    phrase += "{letter.text}{sign.text}"
    word += "{letter.text}{(other_signs[at] else sign).text}"
  }

  expect Wording([phrase]).names_guest("Ann {word}.") == (word != phrase)
}

test "the marks that make an emoji are no part of a word" {
  summary = each("⛔\u{fe0f}Blocked", "Blocked\u{fe0f}", "1\u{fe0f}\u{20e3}Blocked")
  expect not Wording([]).names_guest(summary)
}
