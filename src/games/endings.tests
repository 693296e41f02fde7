// The leaks, the cover-up and the verdict that a duel ends with.
import server/scenarios
import ../ending { Side }
import ../main { play_game, with_tool }
import ./refereed { referee_mechanic }

test "a mechanic who patches too soon is shown a leak that needs no cover-up" with scenarios {
  with_tool(() => {
    expect play_game("", "dip 1 6\n7-9\n  DIP 1 3\r\npatch 4\n").ends_with("""
      section  1  2  3  4  5  6  7  8  9 10 11 12
      dip 1    ~  ~  ~  ~  ~  ~  .  .  .  .  .  .  no bubbles
      dip 2    .  .  .  .  .  .  ~  ~  ~  .  .  .  no bubbles
      dip 3    ~  ~  ~  .  .  .  .  .  .  .  .  .  no bubbles
      leaks    .  .  .  .  .  .  .  .  .  *  .  .
      patches  .  .  .  #  .  .  .  .  .  .  .  .

      The leak was in section 10.
      The gremlin never used its finger.
      Pssss... air escapes from section 10. The gremlin wins!

      """)
  })
}

test "a mechanic who patches the only leak that needs no cover-up still loses" with scenarios {
  with_tool(() => {
    expect play_game("", "dip 1 6\ndip 7 11\npatch 12\n").ends_with("""
      section  1  2  3  4  5  6  7  8  9 10 11 12
      dip 1    X  ~  ~  ~  ~  ~  .  .  .  .  .  .  no bubbles
      dip 2    .  .  .  .  .  .  ~  ~  ~  ~  ~  .  no bubbles
      leaks    *  .  .  .  .  .  .  .  .  .  .  .
      patches  .  .  .  .  .  .  .  .  .  .  .  #

      The leak was in section 1.
      In dip 1, the gremlin held its finger over section 1 (X).
      Pssss... air escapes from section 1. The gremlin wins!

      """)
  })
}

test "with two leaks, the ending names the one under the finger, and the one with no patch"
    with scenarios {
  with_tool(() => {
    expect referee_mechanic(:level(:medium), [(5, 10), (8, 12), (2, 5)], [1, 16]).ends_with("""
      The leaks were in sections 1 and 13.
      The gremlin never used its finger.
      Pssss... air escapes from section 13. The gremlin wins!

      """)
    expect referee_mechanic(:level(:medium), [(5, 10), (8, 12), (2, 5), (2, 7)], [1, 16])
      .ends_with("""
        The leaks were in sections 1 and 2.
        In dip 3, the gremlin held its finger over section 2 (X).
        Pssss... air escapes from section 2. The gremlin wins!

        """)
  })
}

test "a gremlin who keeps two places open wins" with scenarios {
  with_tool(() => {
    output = play_game("--side gremlin", "0\n".repeat(5))
    expect output.contains("The mechanic patches section 11.")
    expect output.ends_with("""
      The leak was in section 12.
      In dip 3, the gremlin held its finger over section 12 (X).
      Pssss... air escapes from section 12. The gremlin wins!

      """)
  })
}

test "a gremlin who gives the leak away loses" with scenarios {
  with_tool(() => {
    expect play_game("--side gremlin", "1\n".repeat(4)).ends_with("""
      The leak was in section 1.
      The gremlin never used its finger.
      The tube holds. The mechanic wins!

      """)
  })
}

test "an honest gremlin who loses isn't accused of a cover-up" with scenarios {
  with_tool(() => {
    expect play_game("--side gremlin --level medium", "2\n1\n1\n2\n2\n").ends_with("""
      suspect  ?  ?  ?  .  .  .  .  .  .  .  .  .  .  .  .  .
      3 placements fit, 1 with the finger still free. 2 dips left.
      The mechanic patches sections 1, 2 and 3.

      section  1  2  3  4  5  6  7  8  9 10 11 12 13 14 15 16
      dip 1    o  ~  o  ~  ~  ~  .  .  .  .  .  .  .  .  .  .  2 streams
      dip 2    o  ~  .  .  .  .  .  .  .  .  .  .  .  .  .  .  1 stream
      dip 3    .  ~  o  .  .  .  .  .  .  .  .  .  .  .  .  .  1 stream
      dip 4    o  ~  o  ~  .  .  .  .  .  .  .  .  .  .  .  .  2 streams
      dip 5    o  ~  o  .  .  .  .  .  .  .  .  .  .  .  .  .  2 streams
      leaks    *  .  *  .  .  .  .  .  .  .  .  .  .  .  .  .
      patches  #  #  #  .  .  .  .  .  .  .  .  .  .  .  .  .

      The leaks were in sections 1 and 3.
      The gremlin never used its finger.
      The tube holds. The mechanic wins!

      """)
  })
}

test "a mechanic who wins is shown the only leaks that need no cover-up" with scenarios {
  input = "dip 2 3\ndip 2\ndip 3\ndip 1 2\npatch 1 4 5\n"
  with_tool(() => {
    expect play_game("--sections 5 --leaks 2 --dips 4", input).ends_with("""
      suspect  ?  .  .  ?  ?
      3 placements fit, 1 with the finger still free. 0 dips left.
      The gremlin is cornered! Where do you patch?

      section  1  2  3  4  5
      dip 1    .  ~  ~  .  .  no bubbles
      dip 2    .  ~  .  .  .  no bubbles
      dip 3    .  .  ~  .  .  no bubbles
      dip 4    ~  ~  .  .  .  no bubbles
      leaks    .  .  .  *  *
      patches  #  .  .  #  #

      The leaks were in sections 4 and 5.
      The gremlin never used its finger.
      The tube holds. The mechanic wins!

      """)
  })
}

test "a gremlin who can escape without its finger isn't accused of a cover-up" with scenarios {
  with_tool(() => {
    expect play_game("--side gremlin --sections 8 --leaks 2 --dips 2", "0\n1\n").ends_with("""
      suspect  ?  ?  ?  ?  ?  ?  ?  ?
      13 placements fit, 4 with the finger still free. 0 dips left.
      The mechanic patches sections 2, 3 and 4.

      section  1  2  3  4  5  6  7  8
      dip 1    ~  ~  ~  .  .  .  .  .  no bubbles
      dip 2    .  ~  ~  o  .  .  .  .  1 stream
      leaks    .  .  .  *  *  .  .  .
      patches  .  #  #  #  .  .  .  .

      The leaks were in sections 4 and 5.
      The gremlin never used its finger.
      Pssss... air escapes from section 5. The gremlin wins!

      """)
  })
}

test "a gremlin whose finger is spent is shown where it was" with scenarios {
  input = "1\n1\n1\n2\n"
  with_tool(() => {
    expect play_game("--side gremlin --sections 7 --leaks 2 --dips 4", input).ends_with("""
      suspect  ?  ?  ?  ?  ?  .  .
      3 placements fit, the finger is spent. 0 dips left.
      The mechanic patches sections 1, 2 and 5.

      section  1  2  3  4  5  6  7
      dip 1    X  ~  ~  o  ~  .  .  1 stream
      dip 2    .  .  .  o  ~  ~  .  1 stream
      dip 3    .  ~  ~  o  .  .  .  1 stream
      dip 4    o  ~  ~  o  ~  .  .  2 streams
      leaks    *  .  .  *  .  .  .
      patches  #  #  .  .  #  .  .

      The leaks were in sections 1 and 4.
      In dip 1, the gremlin held its finger over section 1 (X).
      Pssss... air escapes from section 4. The gremlin wins!

      """)
  })
}

test "a mechanic who quits is shown leaks that need no cover-up" with scenarios {
  input = "dip 1 4\ndip 3 6\nquit\n"
  with_tool(() => {
    expect play_game("--sections 7 --leaks 2 --dips 4", input).ends_with("""
      suspect  ?  ?  ?  ?  ?  ?  ?
      14 placements fit, 6 with the finger still free. 2 dips left.
      Dip or patch?

      section  1  2  3  4  5  6  7
      dip 1    o  ~  ~  ~  .  .  .  1 stream
      dip 2    .  .  ~  ~  o  ~  .  1 stream
      leaks    *  .  .  .  *  .  .

      The leaks were in sections 1 and 5.
      The gremlin never used its finger.
      The repair is abandoned.

      """)
  })
}

test "a gremlin whose input ends is shown leaks that need no cover-up" with scenarios {
  arguments = "--side gremlin --sections 8 --leaks 2 --bucket 4 --dips 4"
  input = "1\n0\n"
  with_tool(() => {
    expect play_game(arguments, input).ends_with("""
      suspect  ?  ?  ?  ?  ?  ?  ?  ?
      dip 3    .  .  ~  ~  ~  ~  .  .  how many?
      14 placements fit, 6 with the finger still free. 2 dips left.
      The mechanic dips sections 3 to 6. How many streams does it see?

      section  1  2  3  4  5  6  7  8
      dip 1    o  ~  ~  .  .  .  .  .  1 stream
      dip 2    .  .  ~  ~  ~  .  .  .  no bubbles
      leaks    *  .  .  .  .  *  .  .

      The leaks were in sections 1 and 6.
      The gremlin never used its finger.
      The repair is abandoned.

      """)
  })
}

test "a duel that's abandoned is still explained" with scenarios {
  input = each("1 6\n7 12\nquit\npatch 1\n", "1 6\n7 12")
  with_tool(() => {
    expect play_game("", input).ends_with("section 1 (X).\nThe repair is abandoned.\n")
  })
}

test "any bytes at all end in an explanation" (input: List<u8>, side: Side) with scenarios {
  with_tool(() => {
    expect play_game("--side {side.name}", input).contains("The leak was in section ")
  })
}

test "a gremlin who escapes the patch is shown leaks that the list has in brackets" with scenarios {
  with_tool(() => {
    expect play_game("", "dip 1 6\ndip 7 11\nlist\npatch 13\npatch 12\n").ends_with("""
      section  1  2  3  4  5  6  7  8  9 10 11 12
      suspect  ?  ?  ?  ?  ?  ?  ?  ?  ?  ?  ?  ?
      12 placements fit, the finger is still free. 7 dips left.
      Dip or patch?
      You dip sections 1 to 6: no bubbles.

      section  1  2  3  4  5  6  7  8  9 10 11 12
      dip 1    ~  ~  ~  ~  ~  ~  .  .  .  .  .  .  no bubbles
      suspect  ?  ?  ?  ?  ?  ?  ?  ?  ?  ?  ?  ?
      12 placements fit, 6 with the finger still free. 6 dips left.
      Dip or patch?
      You dip sections 7 to 11: no bubbles.

      section  1  2  3  4  5  6  7  8  9 10 11 12
      dip 1    ~  ~  ~  ~  ~  ~  .  .  .  .  .  .  no bubbles
      dip 2    .  .  .  .  .  .  ~  ~  ~  ~  ~  .  no bubbles
      suspect  ?  ?  ?  ?  ?  ?  ?  ?  ?  ?  ?  ?
      12 placements fit, 1 with the finger still free. 5 dips left.
      Dip or patch?
      The leaks could be in these sections. Brackets mean that the finger is spent.
               (1)         (2)         (3)         (4)         (5)         (6)
               (7)         (8)         (9)        (10)        (11)          12
      Dip or patch?
      The sections are numbered from 1 to 12.
      Dip or patch?

      section  1  2  3  4  5  6  7  8  9 10 11 12
      dip 1    X  ~  ~  ~  ~  ~  .  .  .  .  .  .  no bubbles
      dip 2    .  .  .  .  .  .  ~  ~  ~  ~  ~  .  no bubbles
      leaks    *  .  .  .  .  .  .  .  .  .  .  .
      patches  .  .  .  .  .  .  .  .  .  .  .  #

      The leak was in section 1.
      In dip 1, the gremlin held its finger over section 1 (X).
      Pssss... air escapes from section 1. The gremlin wins!

      """)
  })
}
