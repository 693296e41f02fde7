import ./helpers { Dice, small_rules }

fn lines(rules: Rules, player: Side) -> List<Text>? { find(rules, player)?.lines() }

test "the mechanic's solution is the hinted dips, and then the patches" {
  rules = Rules { sections: 5, leaks: 3, bucket: 5, dips: 3, patches: 4 }
  expect lines(rules, :mechanic) == ["dip 1", "dip 1", "dip 2", "patch 1 3 4 5"]
  expect lines(Rules { ..rules, dips: 2 }, :mechanic) is none
}

// What the computer mechanic does against the computer gremlin, if that wins.
fn plain_computer_win(rules: Rules) -> List<Move>? {
  var state = Duel.new(rules), moves = List<Move>()
  while mechanic.next_dip(state) is some(arc) {
    moves.push(:dip(arc))
    state.record(gremlin.answer(state, arc))
  }

  patches = mechanic.choose_patches(state)
  if ending.settle(state, patches).winner == :gremlin { return none }
  moves + [Move.patch(patches)]
}

test "a mechanic's solution is the computer's win, or else the first of its shortest" (dice: Dice) {
  rules = dice.rules(max_sections: 10)
  by_dips = List.filled_by(40, at => plain_computer_win(Rules { ..rules, dips: u16(at + 1) }))
  shortest = by_dips.filter_map(win => win).min_by(moves => moves.size) else panic("40 dips win")
  expect shortest_win(rules) == shortest
  for at, win in by_dips {
    dips = at + 1
    fallback: List<Move>? = if dips >= shortest.size - 1 { shortest } else { none }
    expect winning_moves(Rules { ..rules, dips: u16(dips) }) == (win else fallback)
  }
}

// Lists every run of answers after which the computer's patches miss a leak.
fn all_winning_answers(state: Duel) -> List<List<Size>> {
  arc = mechanic.next_dip(state) else {
    winner = ending.settle(state, mechanic.choose_patches(state)).winner
    return if winner == :gremlin { [[]] } else { [] }
  }

  var runs = List<List<Size>>()
  for streams in reverse 0..state.rules.sections + 1 {
    var next = copy state
    next.record(Clue { arc, streams }) catch :impossible_answer { continue }
    for rest in all_winning_answers(next) { runs.push([Size(streams)] + rest) }
  }

  runs
}

test "the gremlin's solution is the smallest of all the runs that win" (dice: Dice) {
  state = Duel.new(Rules { ..dice.rules(max_sections: 8), dips: u16(dice.dips % 9 + 1) })
  expect first_winning_answers(state) == all_winning_answers(state).sorted().first()
}

test "a gremlin has no solution against a mechanic with dips to spare" {
  expect lines(Rules { ..small_rules, dips: 40 }, :gremlin) is none
}
