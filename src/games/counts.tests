// A count of a thousand or more has a comma, wherever it's printed.
import server/scenarios
import ../main { play_game, with_tool }

test "both counts in a mechanic's status have their commas" with scenarios {
  with_tool(() => {
    expect play_game("--sections 20 --leaks 4", "dip 1\n")
      .contains("\n4,845 placements fit, 3,876 with the finger still free.")
  })
}

test "the counts in a gremlin's status and hints have their commas" with scenarios {
  input = "hint\n0\nquit\n"
  with_tool(() => {
    expect play_game("--side gremlin --sections 20 --leaks 4 --dips 13", input).ends_with("""
      section  1  2  3  4  5  6  7  8  9 10 11 12 13 14 15 16 17 18 19 20
      suspect  ?  ?  ?  ?  ?  ?  ?  ?  ?  ?  ?  ?  ?  ?  ?  ?  ?  ?  ?  ?
      dip 1    ~  ~  ~  ~  ~  ~  .  .  .  .  .  .  .  .  .  .  .  .  .  .  how many?
      4,845 placements fit, the finger is still free. 13 dips left.
      The mechanic dips sections 1 to 6. How many streams does it see?
      Say 0 to keep 3,185 placements, 1,001 with your finger still free.
      Say 1 to keep 3,549 placements, 2,184 with your finger still free.
      Say 2 to keep 1,645 placements, 1,365 with your finger still free.
      Say 3 to keep 295 placements, 280 with your finger still free.
      Say 4 to keep 15 placements, 15 with your finger still free.
      The mechanic dips sections 1 to 6. How many streams does it see?

      section  1  2  3  4  5  6  7  8  9 10 11 12 13 14 15 16 17 18 19 20
      dip 1    ~  ~  ~  ~  ~  ~  .  .  .  .  .  .  .  .  .  .  .  .  .  .  no bubbles
      suspect  ?  ?  ?  ?  ?  ?  ?  ?  ?  ?  ?  ?  ?  ?  ?  ?  ?  ?  ?  ?
      dip 2    .  .  .  .  .  .  ~  ~  ~  ~  ~  ~  .  .  .  .  .  .  .  .  how many?
      3,185 placements fit, 1,001 with the finger still free. 12 dips left.
      The mechanic dips sections 7 to 12. How many streams does it see?

      section  1  2  3  4  5  6  7  8  9 10 11 12 13 14 15 16 17 18 19 20
      dip 1    ~  ~  ~  ~  ~  ~  .  .  .  .  .  .  .  .  .  .  .  .  .  .  no bubbles
      leaks    .  .  .  .  .  .  *  *  *  *  .  .  .  .  .  .  .  .  .  .

      The leaks were in sections 7, 8, 9 and 10.
      The gremlin never used its finger.
      The repair is abandoned.

      """)
  })
}
