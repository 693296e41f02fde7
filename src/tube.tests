fn sections_in(arc: Arc, sections: Size) -> List<Int> {
  List.filled_by(sections, index => index + 1).filter(section => arc.has(section))
}

expect sections_in(Arc { first: 3, last: 5 }, 8) == [3, 4, 5]
expect sections_in(Arc { first: 4, last: 4 }, 8) == [4]
expect sections_in(Arc { first: 7, last: 2 }, 8) == [1, 2, 7, 8]

expect Arc { first: 7, last: 2 }.leaks_inside([1, 3, 8]) == 2

test "an arc's width is the number of sections in it" {
  arc = Arc { first: each(1..=6), last: each(1..=6) }
  expect arc.width(6) == sections_in(arc, 6).size
}

test "placements are the combinations of sections" {
  expect all_placements(4, 2).sorted() == [[1, 2], [1, 3], [1, 4], [2, 3], [2, 4], [3, 4]]
  expect all_placements(20, 3).size == 1140
  expect all_placements(2, 3).is_empty()
}

test "placements come in order of their highest leak, then their next highest" {
  expect all_placements(4, 2) == [[1, 2], [1, 3], [2, 3], [1, 4], [2, 4], [3, 4]]
  expect all_placements(20, each(1..=4)).map(leaks => leaks.reversed()).is_sorted()
}
