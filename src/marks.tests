test "a mark is found inside other text, in any case" (block: Stay) {
  expect find("imported-{mark_for("loft", block).upper_ascii()}@bay.example", "loft") == block
}

test "another property's mark, or a damaged one, isn't a mark" {
  expect find("feed-reconciler.loft-2.2027-03-10.2027-03-15", "loft") is none
  expect find("feed-reconciler.loft.2027-03-10.2027-03", "loft") is none
  expect find("feed-reconciler.loft.2027-03-10.2027-03-10", "loft") is none
}

test "a whole mark is found among any number of pieces of marks" (
  block: Stay,
  before: List<(Stay, u8)>,
  after: List<(Stay, u8)>,
) {
  text = "{cut_marks(before)} {mark_for("loft", block)} {cut_marks(after)}"
  expect find(text, "loft") == block
}

fn cut_marks(pieces: [(Stay, u8)]) -> Text {
  marks = pieces.map(((block, kept)) => {
    mark = mark_for("loft", block)
    "{mark.first_bytes(kept % mark.size)}"
  })

  marks.join(" ")
}
