import ./clues { CoverUp }
import ./helpers { clue, duel_after, small_rules }

test "patches on every suspect win" {
  ending = settle(duel_after(small_rules, [clue(1, 3, 0), clue(1, 3, 0)]), [4, 5, 6])
  expect ending == Ending { winner: :mechanic, story: Story { leaks: [4, 5], cover_up: none } }
}

test "a lucky guess never wins" {
  state = duel_after(small_rules, [clue(1, 3, 0), clue(1, 3, 0)])
  expect settle(state, [4, 5]).winner == :gremlin
  expect settle(state, [4, 5]).story.leaks == [4, 6]
}

test "trusting one calm dip loses to the cover-up" {
  ending = settle(duel_after(small_rules, [clue(1, 3, 0)]), [4, 5, 6])
  expect ending.winner == :gremlin
  expect ending.story == Story { leaks: [1, 4], cover_up: CoverUp { dip: 0, hole: 1 } }
}

test "patches are limited, and go on the tube" {
  state = Duel.new(small_rules)
  expect settle(state, [1, 2, 3, 4]) fails :too_many
  expect settle(state, [each(0, 7)]) fails :off_the_tube
}

test "the finger is on the leak that was under water, which needn't be the first" {
  state = duel_after(small_rules, [clue(1, 1, 1), clue(2, 3, 0), clue(4, 6, 0)])
  expect settle(state, [1, 2, 3]).story
    == Story { leaks: [1, 4], cover_up: CoverUp { dip: 2, hole: 4 } }
}
