import ./helpers { Dice, clue, duel_after, small_rules }

test "it patches as soon as that wins" {
  state = duel_after(small_rules, [clue(1, 3, 0), clue(1, 3, 0)])
  expect next_dip(state) is none
  expect choose_patches(state) == [4, 5, 6]
}

test "out of dips, it patches the likeliest sections" {
  // Section 6 leaks in every placement, and the others in one each.
  state = duel_after(Rules { ..small_rules, dips: 1 }, [clue(6, 6, 1)])
  expect next_dip(state) is none
  expect choose_patches(state) == [1, 2, 6]
}

test "it considers each dip that fits the bucket, including those past the valve" {
  arc = Arc { first: each(1..=6), last: each(1..=6) }
  expect all_dips(small_rules).has(arc) == (arc.width(6) <= 3)
}

test "it doesn't waste its last dip on sections that are known to be sound" {
  state = duel_after(Rules { ..small_rules, leaks: 1, patches: 1, dips: 2 }, [clue(4, 5, 1)])
  expect next_dip(state) == Arc { first: 4, last: 4 }
}

// The plain way to score an answer, which is far too slow for a search.
fn plain_work_after(state: Duel, answer: Clue) -> Int {
  remaining = state.placements_after(answer)
  if tube.leaky_sections(remaining).size <= state.rules.patches { return 0 }

  answers = state.clues + [answer]
  later_dips = state.dips_left() - 1
  remaining.sum(leaks => if clues.covered_dip(leaks, answers) is none { later_dips + 1 } else { 1 })
}

fn plain_best_dip(state: Duel) -> Arc? {
  all_dips(state.rules).filter(arc => tells_placements_apart(state, arc)).min_by(arc => {
    List
      .filled_by(state.rules.leaks + 1, streams => plain_work_after(state, Clue { arc, streams }))
      .sorted()
      .reversed()
  })
}

test "it picks the same dips as the plain scoring does" (dice: Dice, answers: [u8; 12]) {
  var state = Duel.new(dice.rules(max_sections: 9))
  for answer in answers {
    arc = next_dip(state) else return
    expect arc == plain_best_dip(state)
    state.record(Clue {
      arc,
      streams: answer % (state.rules.leaks + 1),
    }) catch :impossible_answer {}
  }
}
