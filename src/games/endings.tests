// The leaks, the cover-up and the verdict that a duel ends with.
import server/scenarios
import ../ending { Side }
import ../last_screens
import ../main { play_game, with_tool }
import ./refereed { referee_mechanic }

test "a mechanic who patches too soon is shown a leak that needs no cover-up" with scenarios {
  with_tool(() => {
    expect play_game("", "dip 1 6\n7-9\n  DIP 1 3\r\npatch 4\n").ends_with("""
      section  1  2  3  4  5  6  7  8  9 10 11 12
      dip 1    ~  ~  ~  ~  ~  ~  .  .  .  .  .  .  no bubbles
      dip 2    .  .  .  .  .  .  ~  ~  ~  .  .  .  no bubbles
      dip 3    ~  ~  ~  .  .  .  .  .  .  .  .  .  no bubbles
      leaks    .  .  .  .  .  .  .  .  .  *  .  .
      patches  .  .  .  #  .  .  .  .  .  .  .  .

      The leak was in section 10.
      The gremlin never used its finger.
      Pssss... air escapes from section 10. The gremlin wins!

      """)
  })
}

test "a mechanic who patches the only leak that needs no cover-up still loses" with scenarios {
  with_tool(() => {
    expect play_game("", "dip 1 6\ndip 7 11\npatch 12\n").ends_with("""
      section  1  2  3  4  5  6  7  8  9 10 11 12
      dip 1    X  ~  ~  ~  ~  ~  .  .  .  .  .  .  no bubbles
      dip 2    .  .  .  .  .  .  ~  ~  ~  ~  ~  .  no bubbles
      leaks    *  .  .  .  .  .  .  .  .  .  .  .
      patches  .  .  .  .  .  .  .  .  .  .  .  #

      The leak was in section 1.
      In dip 1, the gremlin held its finger over section 1 (X).
      Pssss... air escapes from section 1. The gremlin wins!

      """)
  })
}

test "with two leaks, the ending names the one under the finger, and the one with no patch"
    with scenarios {
  with_tool(() => {
    expect referee_mechanic(:level(:medium), [(5, 10), (8, 12), (2, 5)], [1, 16]).ends_with("""
      The leaks were in sections 1 and 13.
      The gremlin never used its finger.
      Pssss... air escapes from section 13. The gremlin wins!

      """)
    expect referee_mechanic(:level(:medium), [(5, 10), (8, 12), (2, 5), (2, 7)], [1, 16])
      .ends_with("""
        The leaks were in sections 1 and 2.
        In dip 3, the gremlin held its finger over section 2 (X).
        Pssss... air escapes from section 2. The gremlin wins!

        """)
  })
}

test "a gremlin who keeps two places open wins" with scenarios {
  with_tool(() => {
    output = play_game("--side gremlin", "0\n".repeat(5))
    expect output.contains("The mechanic patches section 11.")
    expect output.ends_with("""
      The leak was in section 12.
      In dip 3, the gremlin held its finger over section 12 (X).
      Pssss... air escapes from section 12. The gremlin wins!

      """)
  })
}

test "a gremlin who gives the leak away loses" with scenarios {
  with_tool(() => {
    expect play_game("--side gremlin", "1\n".repeat(4)).ends_with("""
      The leak was in section 1.
      The gremlin never used its finger.
      The tube holds. The mechanic wins!

      """)
  })
}

test "a gremlin is only accused if it has to be, as the owner wrote out" with scenarios {
  game = each(
    last_screens.honest_gremlin, last_screens.cornered_gremlin, last_screens.escaping_gremlin,
    last_screens.mechanic_quits, last_screens.input_ends, last_screens.finger_is_spent,
  )
  with_tool(() => {
    expect play_game(game.arguments, game.input).ends_with(game.output)
  })
}

test "a duel that's abandoned is still explained" with scenarios {
  input = each("1 6\n7 12\nquit\npatch 1\n", "1 6\n7 12")
  with_tool(() => {
    expect play_game("", input).ends_with("section 1 (X).\nThe repair is abandoned.\n")
  })
}

test "any bytes at all end in an explanation" (input: List<u8>, side: Side) with scenarios {
  with_tool(() => {
    expect play_game("--side {side.name}", input).contains("The leak was in section ")
  })
}
