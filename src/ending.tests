import ./clues { CoverUp }
import ./helpers { clue, duel_after, small_rules }

fn plain(leaks: Placement) -> Story { Story { leaks, cover_up: none } }

test "patches on every suspect win" {
  ending = settle(duel_after(small_rules, [clue(1, 3, 0), clue(1, 3, 0)]), [4, 5, 6])
  expect ending == Ending { winner: :mechanic, story: Story { leaks: [4, 5], cover_up: none } }
}

test "a lucky guess never wins" {
  state = duel_after(small_rules, [clue(1, 3, 0), clue(1, 3, 0)])
  expect settle(state, [4, 5]).winner == :gremlin
  expect settle(state, [4, 5]).story.leaks == [4, 6]
}

test "trusting one calm dip loses to the cover-up" {
  ending = settle(duel_after(small_rules, [clue(1, 3, 0)]), [4, 5, 6])
  expect ending.winner == :gremlin
  expect ending.story == Story { leaks: [1, 4], cover_up: CoverUp { dip: 0, hole: 1 } }
}

test "patches are limited, and go on the tube" {
  state = Duel.new(small_rules)
  expect settle(state, [1, 2, 3, 4]) fails :too_many
  expect settle(state, [each(0, 7)]) fails :off_the_tube
}

test "the finger is on the leak that was under water, which needn't be the first" {
  state = duel_after(small_rules, [clue(1, 1, 1), clue(2, 3, 0), clue(4, 6, 0)])
  expect settle(state, [1, 2, 3]).story
    == Story { leaks: [1, 4], cover_up: CoverUp { dip: 2, hole: 4 } }
}

test "the first leaks in the list that need no cover-up are shown, whoever wins" {
  // The list starts with (1+2) (1+3) 1+4 1+5.
  open = duel_after(small_rules, [clue(1, 3, 1)])
  expect settle(open, []) == Ending { winner: :gremlin, story: plain([1, 4]) }

  // The list is (1+2) 1+3 2+3.
  cornered = duel_after(small_rules, [clue(1, 3, 2), clue(1, 2, 1)])
  expect settle(cornered, [1, 2, 3]) == Ending { winner: :mechanic, story: plain([1, 3]) }
}

test "if those leaks are patched, a gremlin that can escape is shown the next in the list" {
  // 1+3, 1+4, 2+3 and 2+4 need no cover-up. The duel keeps 2+3 ahead of 1+4, but the list doesn't.
  state = duel_after(small_rules, [clue(1, 2, 1), clue(3, 4, 1)])
  expect settle(state, [1, 3]) == Ending { winner: :gremlin, story: plain([1, 4]) }
}

test "if they all need the cover-up, the leaks whose highest is lowest are shown" {
  // The list is (1+3) (1+4) (2+3) (2+4), and the patches rule out the first.
  rules = Rules { ..small_rules, bucket: 6 }
  state = duel_after(rules, [clue(1, 6, 1), clue(1, 2, 1), clue(3, 4, 1)])
  expect settle(state, [1, 3]).story
    == Story { leaks: [2, 3], cover_up: CoverUp { dip: 0, hole: 2 } }
}
