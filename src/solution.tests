import ./helpers { Dice, small_rules }
import ./plain_play { any_run_of_answers, dip_against_gremlin, winner }

fn lines(rules: Rules, player: Side) -> List<Text>? { find(rules, player)?.lines() }

// What the computer mechanic does against the computer gremlin, if that wins.
fn plain_computer_win(rules: Rules) -> List<Move>? {
  ended = dip_against_gremlin(rules, mechanic.next_dip)
  if winner(ended) == :gremlin { return none }
  ended.clues.map(clue => Move.dip(clue.arc)) + [Move.patch(mechanic.choose_patches(ended))]
}

// Lists every run of answers after which the computer's patches miss a leak.
fn all_winning_answers(state: Duel) -> List<List<Size>> {
  var runs = List<List<Size>>()
  _ = any_run_of_answers(state, ended => {
    if winner(ended) == :gremlin { runs.push(ended.clues.map(clue => clue.streams)) }
    false
  })

  runs
}

test "the mechanic's solution is the hinted dips, and then the patches" {
  rules = Rules { sections: 5, leaks: 3, bucket: 5, dips: 3, patches: 4 }
  expect lines(rules, :mechanic) == ["dip 1", "dip 1", "dip 2", "patch 1 3 4 5"]
  expect lines(Rules { ..rules, dips: 2 }, :mechanic) is none
}

test "a mechanic's solution is the computer's win, or else the first of its shortest" (dice: Dice) {
  rules = dice.rules(max_sections: 10)
  by_dips = List.filled_by(40, at => plain_computer_win(Rules { ..rules, dips: u16(at + 1) }))
  shortest = by_dips.filter_map(win => win).min_by(moves => moves.size) else panic("40 dips win")
  expect shortest_win(rules) == shortest
  for at, win in by_dips {
    dips = at + 1
    fallback: List<Move>? = if dips >= shortest.size - 1 { shortest } else { none }
    expect winning_moves(Rules { ..rules, dips: u16(dips) }) == (win else fallback)
  }
}

test "the gremlin's solution is the smallest of all the runs that win" (dice: Dice) {
  state = Duel.new(Rules { ..dice.rules(max_sections: 8), dips: u16(dice.dips % 9 + 1) })
  expect first_winning_answers(state) == all_winning_answers(state).sorted().first()
}

test "a gremlin has no solution against a mechanic with dips to spare" {
  expect lines(Rules { ..small_rules, dips: 40 }, :gremlin) is none
}
