test "a mark is found inside other text, in any case" (block: Stay) {
  expect find("imported-{mark_for("loft", block).upper_ascii()}@bay.example", "loft") == block
}

test "another property's mark, or a damaged one, isn't a mark" {
  expect find("feed-reconciler.loft-2.2027-03-10.2027-03-15", "loft") is none
  expect find("feed-reconciler.loft.2027-03-10.2027-03", "loft") is none
  expect find("feed-reconciler.loft.2027-03-10.2027-03-10", "loft") is none
}
