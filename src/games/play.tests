// Moves, answers and prompts, on either side.
import server/scenarios { becomes_true, start_command }
import ../main { play_game, with_tool }

test "a mechanic who corners the gremlin wins" with scenarios {
  with_tool(() => {
    output = play_game("", "1 6\n7 12\n1 6\n7 9\n10\n11\npatch 12\n")
    expect output.contains(
      "1 placement fits, the finger is spent. 1 dip left.\nThe gremlin is cornered!"
    )
    expect output.ends_with("The tube holds. The mechanic wins!\n")
  })
}

test "a refused move says why, and costs nothing" with scenarios {
  (line, reply) = each(
    ("dip 1 7", "The bucket only holds 6 sections, counting up from the first you name."),
    ("dip 13", "The sections are numbered from 1 to 12."),
    ("patch 0", "The sections are numbered from 1 to 12."),
    ("patch 1 2", "You only have 1 patch."),
    ("pump", "I didn't understand that. Try dip 2 5, patch 7 or help."),
  )
  with_tool(() => {
    output = play_game("", "{line}\ndip 1\n")
    expect output.contains("{reply}\nDip or patch?\nYou dip section 1: no bubbles.\n")
    expect output.contains("6 dips left.")
  })
}

test "after the last dip, only patches are left" with scenarios {
  with_tool(() => {
    output = play_game("", "dip 1\n".repeat(8))
    expect output.count("You dip") == 7
    expect output.contains("Where do you patch?\nThere are no dips left.\n")
  })
}

test "a gremlin's impossible answer is refused, and the same dip is asked again" with scenarios {
  with_tool(() => {
    output = play_game("--side gremlin", "2\nlots\n1\n")
    prompt = "The mechanic dips sections 1 to 6. How many streams does it see?\n"
    expect output.contains(
      "{prompt}Impossible! No leaks fit that answer, even with the cover-up.\n{prompt}I didn't"
    )
    expect output.contains("6 placements fit, the finger is still free. 4 dips left.")
  })
}

test "help, hints and the list cost nothing, on either side" with scenarios {
  (side, hint) = each(("mechanic", "Try dip 1 6."), ("gremlin", "Say 1 to keep 6 placements"))
  with_tool(() => {
    output = play_game("--side {side}", "help\n\nhint\nlist\n")
    expect output.count("You are the {side}.") == 2
    expect output.contains(hint) and output.contains("The leaks could be in")
    expect output.count("dips left") == 1
  })
}

test "each prompt is shown before the game waits for a line" with scenarios {
  with_tool(() => {
    game = start_command("", has_terminal: true)
    expect becomes_true(1s, () => game.terminal_output().contains("Dip or patch?"))
    game.type_text("dip 3\n")
    expect becomes_true(1s, () => game.terminal_output().count("Dip or patch?") == 2)
    game.type_text("quit\n")
    expect game.wait_for_exit(1s) == 0
  })
}

test "a mechanic's moves can be typed loosely, and lines that aren't moves cost nothing"
    with scenarios {
  with_tool(() => {
    expect play_game("--dips 2", "patch\npump\n\n  DIP 11-2\n3, 5\npatch 3 3\n").ends_with("""
      section  1  2  3  4  5  6  7  8  9 10 11 12
      suspect  ?  ?  ?  ?  ?  ?  ?  ?  ?  ?  ?  ?
      12 placements fit, the finger is still free. 2 dips left.
      Dip or patch?
      I didn't understand that. Try dip 2 5, patch 7 or help.
      Dip or patch?
      I didn't understand that. Try dip 2 5, patch 7 or help.
      Dip or patch?
      Dip or patch?
      You dip sections 11 to 2: no bubbles.

      section  1  2  3  4  5  6  7  8  9 10 11 12
      dip 1    ~  ~  .  .  .  .  .  .  .  .  ~  ~  no bubbles
      suspect  ?  ?  ?  ?  ?  ?  ?  ?  ?  ?  ?  ?
      12 placements fit, 8 with the finger still free. 1 dip left.
      Dip or patch?
      You dip sections 3 to 5: no bubbles.

      section  1  2  3  4  5  6  7  8  9 10 11 12
      dip 1    ~  ~  .  .  .  .  .  .  .  .  ~  ~  no bubbles
      dip 2    .  .  ~  ~  ~  .  .  .  .  .  .  .  no bubbles
      suspect  ?  ?  ?  ?  ?  ?  ?  ?  ?  ?  ?  ?
      12 placements fit, 5 with the finger still free. 0 dips left.
      The bucket is dry. Where do you patch?

      section  1  2  3  4  5  6  7  8  9 10 11 12
      dip 1    ~  ~  .  .  .  .  .  .  .  .  ~  ~  no bubbles
      dip 2    .  .  ~  ~  ~  .  .  .  .  .  .  .  no bubbles
      leaks    .  .  .  .  .  *  .  .  .  .  .  .
      patches  .  .  #  .  .  .  .  .  .  .  .  .

      The leak was in section 6.
      The gremlin never used its finger.
      Pssss... air escapes from section 6. The gremlin wins!

      """)
  })
}

test "a mechanic who has cornered the gremlin may still dip" with scenarios {
  arguments = "--sections 8 --leaks 4 --bucket 2 --patches 7 --dips 3"
  input = "1\n1\n8\npatch 2, 3, 4, 5, 6, 7, 8\n"
  with_tool(() => {
    expect play_game(arguments, input).ends_with("""
      section  1  2  3  4  5  6  7  8
      suspect  ?  ?  ?  ?  ?  ?  ?  ?
      70 placements fit, the finger is still free. 3 dips left.
      Dip or patch?
      You dip section 1: no bubbles.

      section  1  2  3  4  5  6  7  8
      dip 1    ~  .  .  .  .  .  .  .  no bubbles
      suspect  ?  ?  ?  ?  ?  ?  ?  ?
      70 placements fit, 35 with the finger still free. 2 dips left.
      Dip or patch?
      You dip section 1: no bubbles.

      section  1  2  3  4  5  6  7  8
      dip 1    ~  .  .  .  .  .  .  .  no bubbles
      dip 2    ~  .  .  .  .  .  .  .  no bubbles
      suspect  .  ?  ?  ?  ?  ?  ?  ?
      35 placements fit, the finger is still free. 1 dip left.
      The gremlin is cornered! Where do you patch?
      You dip section 8: no bubbles.

      section  1  2  3  4  5  6  7  8
      dip 1    ~  .  .  .  .  .  .  .  no bubbles
      dip 2    ~  .  .  .  .  .  .  .  no bubbles
      dip 3    .  .  .  .  .  .  .  ~  no bubbles
      suspect  .  ?  ?  ?  ?  ?  ?  ?
      35 placements fit, 15 with the finger still free. 0 dips left.
      The gremlin is cornered! Where do you patch?

      section  1  2  3  4  5  6  7  8
      dip 1    ~  .  .  .  .  .  .  .  no bubbles
      dip 2    ~  .  .  .  .  .  .  .  no bubbles
      dip 3    .  .  .  .  .  .  .  ~  no bubbles
      leaks    .  *  *  *  *  .  .  .
      patches  .  #  #  #  #  #  #  #

      The leaks were in sections 2, 3, 4 and 5.
      The gremlin never used its finger.
      The tube holds. The mechanic wins!

      """)
  })
}
