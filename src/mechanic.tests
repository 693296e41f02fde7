import ./helpers { clue, duel_after, small_rules }

test "it patches as soon as that wins" {
  state = duel_after(small_rules, [clue(1, 3, 0), clue(1, 3, 0)])
  expect next_dip(state) is none
  expect choose_patches(state) == [4, 5, 6]
}

test "out of dips, it patches the likeliest sections" {
  // Section 6 leaks in every placement, and the others in one each.
  state = duel_after(Rules { ..small_rules, dips: 1 }, [clue(6, 6, 1)])
  expect next_dip(state) is none
  expect choose_patches(state) == [1, 2, 6]
}

test "it considers each dip that fits the bucket, including those past the valve" {
  arc = Arc { first: each(1..=6), last: each(1..=6) }
  expect all_dips(small_rules).has(arc) == (arc.width(6) <= 3)
}

test "it doesn't waste its last dip on sections that are known to be sound" {
  state = duel_after(Rules { ..small_rules, leaks: 1, patches: 1, dips: 2 }, [clue(4, 5, 1)])
  expect next_dip(state) == Arc { first: 4, last: 4 }
}
