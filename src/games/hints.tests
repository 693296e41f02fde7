// The replies to `hint` and `list`.
import server/scenarios
import ../fair
import ../helpers { Dice }
import ../main { play_game, tube_arguments, with_tool }

fn expect_hints_to_be_the_solution(arguments: Str) {
  solved = play_game("{arguments} --solve", "")
  output = play_game(arguments, solved.lines().map(line => "hint\n{line}\n").join(""))
  advice = output.lines().filter(line => line.starts_with("Try ") or line.starts_with("Patch "))
  as_typed = advice.map(line => {
    words = line.lower_ascii().replace(",", "").replace(".", "")
    words.words().filter(word => word is not "try" | "section" | "sections" | "and").join(" ")
  })

  expect solved == "{as_typed.join("\n")}\n"
  expect output.ends_with("The mechanic wins!\n")
}

test "with fair dips or more, a mechanic's solution is just what the hints say, and wins" (
  dice: Dice,
) with scenarios {
  set_time_limit(120s)

  rules = dice.rules(max_sections: 11)
  tube = tube_arguments(rules)
  fair_dips = fair.dips(rules, :mechanic)
  with_tool(() => {
    expect_hints_to_be_the_solution(tube)
    for dips in [fair_dips + 1, fair_dips + 2, max(fair_dips, rules.dips)] {
      expect_hints_to_be_the_solution("{tube} --dips {dips}")
    }
  })
}

test "with fair dips, the hints follow the shortest solution" with scenarios {
  input = "hint\ndip 1\nhint\ndip 1\nhint\npatch 2 3 4 5 6 7 8\n"
  with_tool(() => {
    expect play_game("--sections 8 --leaks 4 --bucket 2 --patches 7", input).ends_with("""
      section  1  2  3  4  5  6  7  8
      suspect  ?  ?  ?  ?  ?  ?  ?  ?
      70 placements fit, the finger is still free. 2 dips left.
      Dip or patch?
      Try dip 1.
      Dip or patch?
      You dip section 1: no bubbles.

      section  1  2  3  4  5  6  7  8
      dip 1    ~  .  .  .  .  .  .  .  no bubbles
      suspect  ?  ?  ?  ?  ?  ?  ?  ?
      70 placements fit, 35 with the finger still free. 1 dip left.
      Dip or patch?
      Try dip 1.
      Dip or patch?
      You dip section 1: no bubbles.

      section  1  2  3  4  5  6  7  8
      dip 1    ~  .  .  .  .  .  .  .  no bubbles
      dip 2    ~  .  .  .  .  .  .  .  no bubbles
      suspect  .  ?  ?  ?  ?  ?  ?  ?
      35 placements fit, the finger is still free. 0 dips left.
      The gremlin is cornered! Where do you patch?
      Patch sections 2, 3, 4, 5, 6, 7 and 8.
      The gremlin is cornered! Where do you patch?

      section  1  2  3  4  5  6  7  8
      dip 1    ~  .  .  .  .  .  .  .  no bubbles
      dip 2    ~  .  .  .  .  .  .  .  no bubbles
      leaks    .  *  *  *  *  .  .  .
      patches  .  #  #  #  #  #  #  #

      The leaks were in sections 2, 3, 4 and 5.
      The gremlin never used its finger.
      The tube holds. The mechanic wins!

      """)
  })
}

test "the hints still follow the solution when there's a dip to spare" with scenarios {
  input = "hint\ndip 1 4\nhint\ndip 2 6\nhint\ndip 10 4\nhint\ndip 2 4\nhint\ndip 4 7\nhint\npatch 2 3 8 9\n"
  with_tool(() => {
    expect play_game("--level medium --sections 11 --patches 4 --dips 6", input).ends_with("""
      section  1  2  3  4  5  6  7  8  9 10 11
      suspect  ?  ?  ?  ?  ?  ?  ?  ?  ?  ?  ?
      55 placements fit, the finger is still free. 6 dips left.
      Dip or patch?
      Try dip 1 4.
      Dip or patch?
      You dip sections 1 to 4: no bubbles.

      section  1  2  3  4  5  6  7  8  9 10 11
      dip 1    ~  ~  ~  ~  .  .  .  .  .  .  .  no bubbles
      suspect  ?  ?  ?  ?  ?  ?  ?  ?  ?  ?  ?
      49 placements fit, 21 with the finger still free. 5 dips left.
      Dip or patch?
      Try dip 2 6.
      Dip or patch?
      You dip sections 2 to 6: 1 stream.

      section  1  2  3  4  5  6  7  8  9 10 11
      dip 1    ~  ~  ~  ~  .  .  .  .  .  .  .  no bubbles
      dip 2    .  ~  ~  ~  ~  ~  .  .  .  .  .  1 stream
      suspect  ?  ?  ?  ?  ?  ?  ?  ?  ?  ?  ?
      28 placements fit, 10 with the finger still free. 4 dips left.
      Dip or patch?
      Try dip 10 4.
      Dip or patch?
      You dip sections 10 to 4: 1 stream.

      section  1  2  3  4  5  6  7  8  9 10 11
      dip 1    ~  ~  ~  ~  .  .  .  .  .  .  .  no bubbles
      dip 2    .  ~  ~  ~  ~  ~  .  .  .  .  .  1 stream
      dip 3    ~  ~  ~  ~  .  .  .  .  .  ~  ~  1 stream
      suspect  ?  ?  ?  ?  ?  ?  ?  ?  ?  ?  ?
      15 placements fit, 4 with the finger still free. 3 dips left.
      Dip or patch?
      Try dip 2 4.
      Dip or patch?
      You dip sections 2 to 4: 1 stream.

      section  1  2  3  4  5  6  7  8  9 10 11
      dip 1    ~  ~  ~  ~  .  .  .  .  .  .  .  no bubbles
      dip 2    .  ~  ~  ~  ~  ~  .  .  .  .  .  1 stream
      dip 3    ~  ~  ~  ~  .  .  .  .  .  ~  ~  1 stream
      dip 4    .  ~  ~  ~  .  .  .  .  .  .  .  1 stream
      suspect  .  ?  ?  ?  .  .  ?  ?  ?  .  .
      9 placements fit, the finger is spent. 2 dips left.
      Dip or patch?
      Try dip 4 7.
      Dip or patch?
      You dip sections 4 to 7: no bubbles.

      section  1  2  3  4  5  6  7  8  9 10 11
      dip 1    ~  ~  ~  ~  .  .  .  .  .  .  .  no bubbles
      dip 2    .  ~  ~  ~  ~  ~  .  .  .  .  .  1 stream
      dip 3    ~  ~  ~  ~  .  .  .  .  .  ~  ~  1 stream
      dip 4    .  ~  ~  ~  .  .  .  .  .  .  .  1 stream
      dip 5    .  .  .  ~  ~  ~  ~  .  .  .  .  no bubbles
      suspect  .  ?  ?  .  .  .  .  ?  ?  .  .
      4 placements fit, the finger is spent. 1 dip left.
      The gremlin is cornered! Where do you patch?
      Patch sections 2, 3, 8 and 9.
      The gremlin is cornered! Where do you patch?

      section  1  2  3  4  5  6  7  8  9 10 11
      dip 1    ~  X  ~  ~  .  .  .  .  .  .  .  no bubbles
      dip 2    .  o  ~  ~  ~  ~  .  .  .  .  .  1 stream
      dip 3    ~  o  ~  ~  .  .  .  .  .  ~  ~  1 stream
      dip 4    .  o  ~  ~  .  .  .  .  .  .  .  1 stream
      dip 5    .  .  .  ~  ~  ~  ~  .  .  .  .  no bubbles
      leaks    .  *  .  .  .  .  .  *  .  .  .
      patches  .  #  #  .  .  .  .  #  #  .  .

      The leaks were in sections 2 and 8.
      In dip 1, the gremlin held its finger over section 2 (X).
      The tube holds. The mechanic wins!

      """)
  })
}

test "the hints follow the solution past a refused dip, until another is made" with scenarios {
  arguments = "--sections 12 --leaks 3 --bucket 4 --patches 9 --dips 4"
  input = "hint\ndip 1 5\nhint\ndip 2 5\nhint\nquit\n"
  with_tool(() => {
    expect play_game(arguments, input).ends_with("""
      section  1  2  3  4  5  6  7  8  9 10 11 12
      suspect  ?  ?  ?  ?  ?  ?  ?  ?  ?  ?  ?  ?
      220 placements fit, the finger is still free. 4 dips left.
      Dip or patch?
      Try dip 1 4.
      Dip or patch?
      The bucket only holds 4 sections, counting up from the first you name.
      Dip or patch?
      Try dip 1 4.
      Dip or patch?
      You dip sections 2 to 5: no bubbles.

      section  1  2  3  4  5  6  7  8  9 10 11 12
      dip 1    .  ~  ~  ~  ~  .  .  .  .  .  .  .  no bubbles
      suspect  ?  ?  ?  ?  ?  ?  ?  ?  ?  ?  ?  ?
      168 placements fit, 56 with the finger still free. 3 dips left.
      Dip or patch?
      Try dip 2 4.
      Dip or patch?

      section  1  2  3  4  5  6  7  8  9 10 11 12
      dip 1    .  ~  ~  ~  ~  .  .  .  .  .  .  .  no bubbles
      leaks    *  .  .  .  .  *  *  .  .  .  .  .

      The leaks were in sections 1, 6 and 7.
      The gremlin never used its finger.
      The repair is abandoned.

      """)
  })
}

test "the list keeps entries of 12 characters apart" with scenarios {
  input = "0\nlist\n"
  with_tool(() => {
    expect play_game("--side gremlin --sections 12 --leaks 4 --dips 5", input).ends_with("""
      section  1  2  3  4  5  6  7  8  9 10 11 12
      suspect  ?  ?  ?  ?  ?  ?  ?  ?  ?  ?  ?  ?
      dip 1    ~  ~  ~  ~  ~  .  .  .  .  .  .  .  how many?
      495 placements fit, the finger is still free. 5 dips left.
      The mechanic dips sections 1 to 5. How many streams does it see?

      section  1  2  3  4  5  6  7  8  9 10 11 12
      dip 1    ~  ~  ~  ~  ~  .  .  .  .  .  .  .  no bubbles
      suspect  ?  ?  ?  ?  ?  ?  ?  ?  ?  ?  ?  ?
      dip 2    .  .  .  .  ~  ~  ~  ~  .  .  .  .  how many?
      210 placements fit, 35 with the finger still free. 4 dips left.
      The mechanic dips sections 5 to 8. How many streams does it see?
      The leaks could be in these sections. Brackets mean that the finger is spent.
           (1+6+7+8)     (1+6+7+9)    (1+6+7+10)    (1+6+7+11)    (1+6+7+12)
           (1+6+8+9)    (1+6+8+10)    (1+6+8+11)    (1+6+8+12)    (1+6+9+10)
          (1+6+9+11)    (1+6+9+12)   (1+6+10+11)   (1+6+10+12)   (1+6+11+12)
           (1+7+8+9)    (1+7+8+10)    (1+7+8+11)    (1+7+8+12)    (1+7+9+10)
          (1+7+9+11)    (1+7+9+12)   (1+7+10+11)   (1+7+10+12)   (1+7+11+12)
          (1+8+9+10)    (1+8+9+11)    (1+8+9+12)   (1+8+10+11)   (1+8+10+12)
         (1+8+11+12)   (1+9+10+11)   (1+9+10+12)   (1+9+11+12)  (1+10+11+12)
           (2+6+7+8)     (2+6+7+9)    (2+6+7+10)    (2+6+7+11)    (2+6+7+12)
           (2+6+8+9)    (2+6+8+10)    (2+6+8+11)    (2+6+8+12)    (2+6+9+10)
          (2+6+9+11)    (2+6+9+12)   (2+6+10+11)   (2+6+10+12)   (2+6+11+12)
           (2+7+8+9)    (2+7+8+10)    (2+7+8+11)    (2+7+8+12)    (2+7+9+10)
          (2+7+9+11)    (2+7+9+12)   (2+7+10+11)   (2+7+10+12)   (2+7+11+12)
          (2+8+9+10)    (2+8+9+11)    (2+8+9+12)   (2+8+10+11)   (2+8+10+12)
         (2+8+11+12)   (2+9+10+11)   (2+9+10+12)   (2+9+11+12)  (2+10+11+12)
           (3+6+7+8)     (3+6+7+9)    (3+6+7+10)    (3+6+7+11)    (3+6+7+12)
           (3+6+8+9)    (3+6+8+10)    (3+6+8+11)    (3+6+8+12)    (3+6+9+10)
          (3+6+9+11)    (3+6+9+12)   (3+6+10+11)   (3+6+10+12)   (3+6+11+12)
           (3+7+8+9)    (3+7+8+10)    (3+7+8+11)    (3+7+8+12)    (3+7+9+10)
          (3+7+9+11)    (3+7+9+12)   (3+7+10+11)   (3+7+10+12)   (3+7+11+12)
          (3+8+9+10)    (3+8+9+11)    (3+8+9+12)   (3+8+10+11)   (3+8+10+12)
         (3+8+11+12)   (3+9+10+11)   (3+9+10+12)   (3+9+11+12)  (3+10+11+12)
           (4+6+7+8)     (4+6+7+9)    (4+6+7+10)    (4+6+7+11)    (4+6+7+12)
           (4+6+8+9)    (4+6+8+10)    (4+6+8+11)    (4+6+8+12)    (4+6+9+10)
          (4+6+9+11)    (4+6+9+12)   (4+6+10+11)   (4+6+10+12)   (4+6+11+12)
           (4+7+8+9)    (4+7+8+10)    (4+7+8+11)    (4+7+8+12)    (4+7+9+10)
          (4+7+9+11)    (4+7+9+12)   (4+7+10+11)   (4+7+10+12)   (4+7+11+12)
          (4+8+9+10)    (4+8+9+11)    (4+8+9+12)   (4+8+10+11)   (4+8+10+12)
         (4+8+11+12)   (4+9+10+11)   (4+9+10+12)   (4+9+11+12)  (4+10+11+12)
           (5+6+7+8)     (5+6+7+9)    (5+6+7+10)    (5+6+7+11)    (5+6+7+12)
           (5+6+8+9)    (5+6+8+10)    (5+6+8+11)    (5+6+8+12)    (5+6+9+10)
          (5+6+9+11)    (5+6+9+12)   (5+6+10+11)   (5+6+10+12)   (5+6+11+12)
           (5+7+8+9)    (5+7+8+10)    (5+7+8+11)    (5+7+8+12)    (5+7+9+10)
          (5+7+9+11)    (5+7+9+12)   (5+7+10+11)   (5+7+10+12)   (5+7+11+12)
          (5+8+9+10)    (5+8+9+11)    (5+8+9+12)   (5+8+10+11)   (5+8+10+12)
         (5+8+11+12)   (5+9+10+11)   (5+9+10+12)   (5+9+11+12)  (5+10+11+12)
             6+7+8+9      6+7+8+10      6+7+8+11      6+7+8+12      6+7+9+10
            6+7+9+11      6+7+9+12     6+7+10+11     6+7+10+12     6+7+11+12
            6+8+9+10      6+8+9+11      6+8+9+12     6+8+10+11     6+8+10+12
           6+8+11+12     6+9+10+11     6+9+10+12     6+9+11+12    6+10+11+12
            7+8+9+10      7+8+9+11      7+8+9+12     7+8+10+11     7+8+10+12
           7+8+11+12     7+9+10+11     7+9+10+12     7+9+11+12    7+10+11+12
           8+9+10+11     8+9+10+12     8+9+11+12    8+10+11+12    9+10+11+12
      The mechanic dips sections 5 to 8. How many streams does it see?

      section  1  2  3  4  5  6  7  8  9 10 11 12
      dip 1    ~  ~  ~  ~  ~  .  .  .  .  .  .  .  no bubbles
      leaks    .  .  .  .  .  *  *  *  *  .  .  .

      The leaks were in sections 6, 7, 8 and 9.
      The gremlin never used its finger.
      The repair is abandoned.

      """)
  })
}
