import ./duel { Rules }
import ./helpers { clue, duel_after, small_rules }

const one_leak = Rules { ..small_rules, leaks: 1 }

test "it shows bubbles when that leaves more than calm water does" {
  // One stream leaves 1, 2 and 3. Calm water leaves only 4.
  state = duel_after(Rules { ..one_leak, sections: 4 }, [clue(1, 3, 0)])
  expect answer(state, Arc { first: 1, last: 3 }).streams == 1
}

test "it uses its finger to keep every placement" {
  expect answer(Duel.new(one_leak), Arc { first: 1, last: 3 }).streams == 0
}

test "it owns up when nothing else is possible" {
  state = duel_after(one_leak, [clue(1, 3, 0), clue(2, 2, 1)])
  expect answer(state, Arc { first: 1, last: 2 }).streams == 1
}

test "in a tie it keeps its finger free" {
  // One stream leaves 9 placements as they are and 3 with a cover-up. Calm water leaves 3 and 9.
  expect answer(Duel.new(small_rules), Arc { first: 1, last: 3 }).streams == 1
}

test "in a full tie it shows the fewest streams" {
  // Either answer leaves three placements, none of them with the finger free.
  state = duel_after(Rules { ..one_leak, bucket: 6 }, [clue(1, 6, 0)])
  expect answer(state, Arc { first: 1, last: 3 }).streams == 0
}
