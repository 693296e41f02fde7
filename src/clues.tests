import ./helpers { clue }

test "exact answers need no cover-up" {
  clues = [clue(1, 4, 1), clue(8, 2, 2), clue(3, 5, 0)]
  expect fits([2, 9], clues)
  expect story_for([2, 9], clues) == Story { leaks: [2, 9], cover_up: none }
}

test "one answer may be one stream short" {
  clues = [clue(1, 4, 1), clue(5, 9, 0)]
  expect fits([2, 9], clues)
  expect story_for([2, 9], clues).cover_up == CoverUp { dip: 1, hole: 9 }
}

test "a finger can't cover two holes" { expect not fits([2, 3], [clue(1, 4, 0)]) }

test "a finger can't be used twice, even on the same hole" {
  expect not fits([2], [clue(1, 4, 0), clue(1, 4, 0)])
  expect not fits([2, 9], [clue(1, 4, 0), clue(5, 9, 0)])
}

test "a finger can't make bubbles" {
  expect not fits([2], [clue(3, 4, 1)])
  expect not fits([2], [clue(1, 4, 0), clue(3, 4, 1)])
}
