import ./helpers { clue, duel_after, small_rules }

fn sample() -> Duel {
  duel_after(small_rules, [clue(6, 2, 0), clue(1, 1, 1), clue(3, 4, 1)])
}

test "in play, the board shows the dips and which sections may or must leak" {
  expect with_open_dip(sample(), Arc { first: 4, last: 5 }) == """
    section  1  2  3  4  5  6
    dip 1    ~  ~  .  .  .  ~  no bubbles
    dip 2    ~  .  .  .  .  .  1 stream
    dip 3    .  .  ~  ~  .  .  1 stream
    suspect  !  .  ?  ?  .  .
    dip 4    .  .  .  ~  ~  .  how many?
    """
}

test "at the end, it shows the streams, the finger and the patches" {
  story = Story { leaks: [1, 4], cover_up: CoverUp { dip: 0, hole: 1 } }
  expect at_end(sample(), story, [1, 3]) == """
    section  1  2  3  4  5  6
    dip 1    X  ~  .  .  .  ~  no bubbles
    dip 2    o  .  .  .  .  .  1 stream
    dip 3    .  .  ~  o  .  .  1 stream
    leaks    *  .  .  *  .  .
    patches  #  .  #  .  .  .
    """
}
