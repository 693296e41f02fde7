import ./helpers { small_rules }

const tiny_rules = Rules { sections: 4, leaks: 1, bucket: 1, dips: 1, patches: 1 }

test "one dip and one section are singular" {
  expect introduction(tiny_rules)
    .contains("has 1 dip and 1 patch. The bucket holds up to 1 section in a row, and\n")
  expect refusal(:too_wide, tiny_rules)
    == "The bucket only holds 1 section, counting up from the first you name."
}

test "the help's example dips shrink to fit the tube and the bucket" {
  (sections, bucket, line) = each(
    (12, 6, "  dip 2 5    to dip sections 2 to 5 (or just 2 5), and dip 12 2 wraps around"),
    (5, 4, "  dip 2 5    to dip sections 2 to 5 (or just 2 5), and dip 5 2 wraps around"),
    (4, 4, "  dip 2 4    to dip sections 2 to 4 (or just 2 4), and dip 4 2 wraps around"),
    (9, 3, "  dip 2 4    to dip sections 2 to 4 (or just 2 4), and dip 9 2 wraps around"),
    (9, 2, "  dip 2 3    to dip sections 2 to 3 (or just 2 3), and dip 9 1 wraps around"),
    (9, 1, "  dip 2      to dip section 2 (or just 2)"),
  )
  expect help(Rules { ..small_rules, sections, bucket }, :mechanic).lines()[1] == line
}

test "the example patch is on the tube" {
  expect help(small_rules, :mechanic).contains("  patch 6    to patch section 6 and end the duel")
  expect unknown_move(tiny_rules) == "I didn't understand that. Try dip 2, patch 4 or help."
}
