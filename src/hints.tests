import ./duel { Rules }
import ./helpers { clue, duel_after, small_rules }

test "a mechanic who can't dip any more, or needn't, is told where to patch" {
  cornered = duel_after(small_rules, [clue(1, 3, 0), clue(1, 3, 0)])
  expect for_mechanic(cornered, []) == "Patch sections 4, 5 and 6."

  beaten = duel_after(Rules { ..small_rules, dips: 1 }, [clue(6, 6, 1)])
  expect for_mechanic(beaten, []) == "It's too late, but try sections 1, 2 and 6."
}

test "a gremlin is told what each possible answer keeps" {
  expect for_gremlin(Duel.new(small_rules), Arc { first: 1, last: 1 }) == """
    Say 0 to keep 15 placements, 10 with your finger still free.
    Say 1 to keep 5 placements, 5 with your finger still free.
    """
}

test "the list marks the placements that need the cover-up" {
  state = duel_after(small_rules, [clue(1, 3, 0), clue(1, 1, 0), clue(4, 4, 1)])
  expect placements(state).lines()[1].words().list() == ["(2+4)", "(3+4)", "4+5", "4+6"]
}

test "the list widens its columns for four leaks, to keep them apart within 80 columns" {
  rules = Rules { sections: 20, leaks: 4, bucket: 20, dips: 9, patches: 7 }
  expect placements(duel_after(rules, [clue(16, 20, 3), clue(1, 15, 0), clue(1, 15, 0)])).lines()[1]
    == " (16+17+18+19) (16+17+18+20) (16+17+19+20) (16+18+19+20) (17+18+19+20)"

  lines = placements(duel_after(rules, [clue(1, 20, 3)])).lines()[1..].map(line => "{line}")
  expect lines.all(line => line.size <= 80)
  expect lines.sum(line => line.words().count()) == 4845
}
