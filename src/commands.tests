test "a dip can be written in several ways" {
  line = each("dip 11 2", "dip 11-2", "dip  11 - 2", "11 2", "11-2", "dip 11, 2")
  expect parse_move(line) == Move.dip(Arc { first: 11, last: 2 })
}

expect parse_move("dip 5") == Move.dip(Arc { first: 5, last: 5 })
expect parse_move("patch 9, 3 9") == Move.patch([3, 9])

test "anything else is no move" {
  line = each(
    "",
    "dip",
    "dip 1 2 3",
    "dip -1",
    "dip 1-",
    "dip 1-2-3",
    "dip one",
    "dip 99999999999999999999",
    "patch",
    "patch 3-5",
    "patch 3 x",
    "pump",
  )
  expect parse_move(line) is none
}

expect parse_streams("2") == 2

test "an answer is one number, and not negative" {
  expect parse_streams(each("-1", "1 2", "1.5", "none")) is none
}

test "a dip that's written out is read back" {
  move = Move.dip(Arc { first: each(1..=20), last: each(1..=20) })
  expect parse_move(move.line()) == move
}

expect Move.dip(Arc { first: 3, last: 3 }).line() == "dip 3"
expect Move.patch([4, 5, 15]).line() == "patch 4 5 15"
