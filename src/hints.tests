import ./duel { Rules }
import ./helpers { clue, duel_after, small_rules }
import ./plain_play { dip_against_gremlin }

// The computer mechanic loses this duel, so its solution is the shortest win, which has these dips.
const tight_rules = Rules { sections: 8, leaks: 3, bucket: 3, dips: 5, patches: 5 }
const tight_dips: List<(Int, Int)> = [(1, 2), (1, 3), (8, 2), (1, 2), (1, 1)]

fn duel_after_dips(rules: Rules, dips: [(Int, Int)]) -> Duel {
  dip_against_gremlin(rules, state => {
    (first, last) = try dips.get(state.clues.size)
    Arc { first, last }
  })
}

test "a mechanic who can't dip any more, or needn't, is told where to patch" {
  cornered = duel_after(small_rules, [clue(1, 3, 0), clue(1, 3, 0)])
  expect for_mechanic(cornered, none) == "Patch sections 4, 5 and 6."

  beaten = duel_after(Rules { ..small_rules, dips: 1 }, [clue(6, 6, 1)])
  expect for_mechanic(beaten, none) == "It's too late, but try sections 1, 2 and 6."
}

test "after the solution's first dips, the hint is its next move" {
  found = solution.find(tight_rules, :mechanic) else panic("these are fair dips")
  hinted =
    List.filled_by(6, made => for_mechanic(duel_after_dips(tight_rules, tight_dips[..made]), found))
  expect hinted == [
    "Try dip 1 2.",
    "Try dip 1 3.",
    "Try dip 8 2.",
    "Try dip 1 2.",
    "Try dip 1.",
    "Patch sections 2, 4, 5, 6 and 7.",
  ]
}

test "after any other dip, the hints are the computer's, even if later dips match again" {
  found = solution.find(tight_rules, :mechanic) else panic("these are fair dips")
  var dips = copy tight_dips
  strayed = each(0..5)
  dips[strayed] = each((5, 7), dips[(strayed + 1) % 5])
  state = duel_after_dips(tight_rules, dips[..each(strayed + 1..=5)])
  expect for_mechanic(state, found) == for_mechanic(state, none)
}

test "a dip that's made after the solution's last doesn't change where to patch" {
  rules = Rules { sections: 12, leaks: 3, bucket: 4, dips: 3, patches: 9 }
  found = solution.find(rules, :mechanic) else panic("two dips are fair")
  expect for_mechanic(duel_after_dips(rules, [(1, 4), (1, 3), (1, 1)]), found)
    == "Patch sections 4, 5, 6, 7, 8, 9, 10, 11 and 12."
}

test "a gremlin is told what each possible answer keeps" {
  expect for_gremlin(Duel.new(small_rules), Arc { first: 1, last: 1 }) == """
    Say 0 to keep 15 placements, 10 with your finger still free.
    Say 1 to keep 5 placements, 5 with your finger still free.
    """
}

test "the list marks the placements that need the cover-up" {
  state = duel_after(small_rules, [clue(1, 3, 0), clue(1, 1, 0), clue(4, 4, 1)])
  expect placements(state).lines()[1].words().list() == ["(2+4)", "(3+4)", "4+5", "4+6"]
}

test "the list widens its columns for four leaks, to keep them apart within 80 columns" {
  rules = Rules { sections: 20, leaks: 4, bucket: 20, dips: 9, patches: 7 }
  expect placements(duel_after(rules, [clue(16, 20, 3), clue(1, 15, 0), clue(1, 15, 0)])).lines()[1]
    == " (16+17+18+19) (16+17+18+20) (16+17+19+20) (16+18+19+20) (17+18+19+20)"

  lines = placements(duel_after(rules, [clue(1, 20, 3)])).lines()[1..].map(line => "{line}")
  expect lines.all(line => line.size <= 80)
  expect lines.sum(line => line.words().count()) == 4845
}

test "the list widens its columns as soon as an entry would fill one" {
  // The longest entries here, such as (1+10+11+12), have just 12 characters.
  rules = Rules { sections: 12, leaks: 4, bucket: 6, dips: 5, patches: 7 }
  expect placements(duel_after(rules, [clue(1, 5, 0)]))
    .contains("\n   (1+8+11+12)   (1+9+10+11)   (1+9+10+12)   (1+9+11+12)  (1+10+11+12)\n")
}
