// These tests play whole games through the real main, on a simulated machine.
import server/scenarios { becomes_true, run_command, start_command }
import ./fair
import ./helpers { Dice }
import ./hinted_games
import ./last_screens
import ./levels { Level }
import ./games/refereed { referee_gremlin, referee_mechanic }
import ./referee
import ./transcripts

pub fn with_tool(scene: fn()) { scenarios.run(main, autostart: false, scene) }

pub fn play_game(arguments: Str, input: [u8]) -> Text {
  result = run_command(arguments, input: input)
  expect result.exit_code == 0 and result.stderr == ""
  result.stdout
}

pub fn tube_arguments(rules: Rules) -> Text {
  "--sections {rules.sections} --leaks {rules.leaks} --bucket {rules.bucket} --patches {rules.patches}"
}

test "a mechanic who patches too soon is shown a leak that needs no cover-up" with scenarios {
  with_tool(() => {
    expect play_game("", "dip 1 6\n7-9\n  DIP 1 3\r\npatch 4\n").ends_with("""
      section  1  2  3  4  5  6  7  8  9 10 11 12
      dip 1    ~  ~  ~  ~  ~  ~  .  .  .  .  .  .  no bubbles
      dip 2    .  .  .  .  .  .  ~  ~  ~  .  .  .  no bubbles
      dip 3    ~  ~  ~  .  .  .  .  .  .  .  .  .  no bubbles
      leaks    .  .  .  .  .  .  .  .  .  *  .  .
      patches  .  .  .  #  .  .  .  .  .  .  .  .

      The leak was in section 10.
      The gremlin never used its finger.
      Pssss... air escapes from section 10. The gremlin wins!

      """)
  })
}

test "a mechanic who patches the only leak that needs no cover-up still loses" with scenarios {
  with_tool(() => {
    expect play_game("", "dip 1 6\ndip 7 11\npatch 12\n").ends_with("""
      section  1  2  3  4  5  6  7  8  9 10 11 12
      dip 1    X  ~  ~  ~  ~  ~  .  .  .  .  .  .  no bubbles
      dip 2    .  .  .  .  .  .  ~  ~  ~  ~  ~  .  no bubbles
      leaks    *  .  .  .  .  .  .  .  .  .  .  .
      patches  .  .  .  .  .  .  .  .  .  .  .  #

      The leak was in section 1.
      In dip 1, the gremlin held its finger over section 1 (X).
      Pssss... air escapes from section 1. The gremlin wins!

      """)
  })
}

test "a mechanic who corners the gremlin wins" with scenarios {
  with_tool(() => {
    output = play_game("", "1 6\n7 12\n1 6\n7 9\n10\n11\npatch 12\n")
    expect output.contains(
      "1 placement fits, the finger is spent. 1 dip left.\nThe gremlin is cornered!"
    )
    expect output.ends_with("The tube holds. The mechanic wins!\n")
  })
}

test "a refused move says why, and costs nothing" with scenarios {
  (line, reply) = each(
    ("dip 1 7", "The bucket only holds 6 sections, counting up from the first you name."),
    ("dip 13", "The sections are numbered from 1 to 12."),
    ("patch 0", "The sections are numbered from 1 to 12."),
    ("patch 1 2", "You only have 1 patch."),
    ("pump", "I didn't understand that. Try dip 2 5, patch 7 or help."),
  )
  with_tool(() => {
    output = play_game("", "{line}\ndip 1\n")
    expect output.contains("{reply}\nDip or patch?\nYou dip section 1: no bubbles.\n")
    expect output.contains("6 dips left.")
  })
}

test "after the last dip, only patches are left" with scenarios {
  with_tool(() => {
    output = play_game("", "dip 1\n".repeat(8))
    expect output.count("You dip") == 7
    expect output.contains("Where do you patch?\nThere are no dips left.\n")
  })
}

test "a gremlin who keeps two places open wins" with scenarios {
  with_tool(() => {
    output = play_game("--side gremlin", "0\n".repeat(5))
    expect output.contains("The mechanic patches section 11.")
    expect output.ends_with("""
      The leak was in section 12.
      In dip 3, the gremlin held its finger over section 12 (X).
      Pssss... air escapes from section 12. The gremlin wins!

      """)
  })
}

test "a gremlin who gives the leak away loses" with scenarios {
  with_tool(() => {
    expect play_game("--side gremlin", "1\n".repeat(4)).ends_with("""
      The leak was in section 1.
      The gremlin never used its finger.
      The tube holds. The mechanic wins!

      """)
  })
}

test "a gremlin's impossible answer is refused, and the same dip is asked again" with scenarios {
  with_tool(() => {
    output = play_game("--side gremlin", "2\nlots\n1\n")
    prompt = "The mechanic dips sections 1 to 6. How many streams does it see?\n"
    expect output.contains(
      "{prompt}Impossible! No leaks fit that answer, even with the cover-up.\n{prompt}I didn't"
    )
    expect output.contains("6 placements fit, the finger is still free. 4 dips left.")
  })
}

test "help, hints and the list cost nothing, on either side" with scenarios {
  (side, hint) = each(("mechanic", "Try dip 1 6."), ("gremlin", "Say 1 to keep 6 placements"))
  with_tool(() => {
    output = play_game("--side {side}", "help\n\nhint\nlist\n")
    expect output.count("You are the {side}.") == 2
    expect output.contains(hint) and output.contains("The leaks could be in")
    expect output.count("dips left") == 1
  })
}

test "a duel that's abandoned is still explained" with scenarios {
  input = each("1 6\n7 12\nquit\npatch 1\n", "1 6\n7 12")
  with_tool(() => {
    expect play_game("", input).ends_with("section 1 (X).\nThe repair is abandoned.\n")
  })
}

test "each prompt is shown before the game waits for a line" with scenarios {
  with_tool(() => {
    game = start_command("", has_terminal: true)
    expect becomes_true(1s, () => game.terminal_output().contains("Dip or patch?"))
    game.type_text("dip 3\n")
    expect becomes_true(1s, () => game.terminal_output().count("Dip or patch?") == 2)
    game.type_text("quit\n")
    expect game.wait_for_exit(1s) == 0
  })
}

test "any bytes at all end in an explanation" (input: List<u8>, side: Side) with scenarios {
  with_tool(() => {
    expect play_game("--side {side.name}", input).contains("The leak was in section ")
  })
}

test "an unknown level is refused" with scenarios {
  with_tool(() => { expect run_command("--level brutal").exit_code == 2 })
}

test "with two leaks, the ending names the one under the finger, and the one with no patch"
    with scenarios {
  with_tool(() => {
    expect referee_mechanic(:level(:medium), [(5, 10), (8, 12), (2, 5)], [1, 16]).ends_with("""
      The leaks were in sections 1 and 13.
      The gremlin never used its finger.
      Pssss... air escapes from section 13. The gremlin wins!

      """)
    expect referee_mechanic(:level(:medium), [(5, 10), (8, 12), (2, 5), (2, 7)], [1, 16])
      .ends_with("""
        The leaks were in sections 1 and 2.
        In dip 3, the gremlin held its finger over section 2 (X).
        Pssss... air escapes from section 2. The gremlin wins!

        """)
  })
}

fn winning_repair(level: referee.Level) -> (List<(Int, Int)>, List<Int>) {
  match level {
    :easy => ([(1, 6), (4, 9), (9, 11), (10, 12), (1, 3), (7, 7), (8, 8)], [12])
    :medium =>
      ([(1, 5), (6, 9), (6, 11), (16, 5), (13, 2), (2, 5), (15, 3), (3, 3), (2, 2)], [4, 5, 15])
    :hard => (
      [
        (1, 5),
        (6, 13),
        (10, 17),
        (20, 6),
        (16, 3),
        (16, 19),
        (19, 4),
        (16, 18),
        (4, 8),
        (8, 10),
        (4, 4),
      ],
      [4, 11, 12, 13, 18],
    )
  }
}

test "a mechanic can win every level at the terminal" with scenarios {
  level = each(referee.Level.all)
  (dips, patches) = winning_repair(level)
  with_tool(() => {
    expect referee_mechanic(:level(level), dips, patches).ends_with("mechanic wins!\n")
  })
}

test "after each dip of a winning line, a mechanic can see the list and a hint, and quit"
    with scenarios {
  level = each(referee.Level.all)
  (dips, _) = winning_repair(level)
  made = each(0..=dips.size)
  with_tool(() => { _ = referee_mechanic(:level(level), dips[..made], []) })
}

test "a cornered gremlin still wins if any one patch is misplaced" with scenarios {
  level = each(referee.Level.all)
  var (dips, patches) = winning_repair(level)
  patches[each(0..level.patches)] = 1
  with_tool(() => {
    expect referee_mechanic(:level(level), dips, patches).ends_with("gremlin wins!\n")
  })
}

test "a gremlin can win every level at the terminal, and can lose" with scenarios {
  games: List<(referee.Level, List<Int>, Side)> = [
    (:easy, [0, 0, 0, 0, 0], :gremlin),
    (:easy, [0, 0, 0, 0, 1], :mechanic),
    (:medium, [0, 0, 0, 0, 0, 1, 0], :gremlin),
    (:medium, [0, 0, 0, 0, 0, 0, 0], :mechanic),
    (:hard, [0, 1, 1, 1, 0, 0, 0, 0, 0], :gremlin),
    (:hard, [0, 0, 0, 1, 1, 0], :mechanic),
  ]
  (level, answers, winner) = each(games)
  with_tool(() => {
    expect referee_gremlin(:level(level), answers).ends_with("{winner.name} wins!\n")
  })
}

test "before each answer, a gremlin can see the list and a hint, and quit" with scenarios {
  answers = [0, 1, 1, 1, 0, 0, 0, 0, 0]
  given = each(0..answers.size)
  with_tool(() => { _ = referee_gremlin(:level(:hard), answers[..given]) })
}

test "every level announces its limits, and refuses one dip, section or patch more" with scenarios {
  level = each(referee.Level.all)
  too_many = List.filled_by(level.patches + 1, index => "{index + 1}").join(" ")
  patches = level.patches.with_noun("patch", "patches")
  with_tool(() => {
    output = play_game("--level {level.name}", "patch {too_many}\n")
    expect output.contains("a ring of {level.sections} sections, and {level.leaks} section")
    expect output.contains(
      "has {level.your_dips} dips and {patches}. The bucket holds up to {level.bucket} sections"
    )
    expect output.contains("You only have {patches}.\nDip or patch?\n")

    too_wide: List<(Int, Int)> = [(1, level.bucket + 1), (level.sections, level.bucket)]
    widest = List.filled(level.your_dips + 1, (Int(level.sections), level.bucket - 1))
    expect referee_mechanic(:level(level), too_wide + widest, []).count("You dip")
      == level.your_dips
  })
}

test "a level's solution wins when it's typed in" with scenarios {
  side = each(Side.all)
  arguments = "--level {each(Level.all).name} --side {side.name}"
  with_tool(() => {
    lines = play_game("{arguments} --solve", "")
    expect play_game(arguments, lines).ends_with("The {side.name} wins!\n")
  })
}

test "a solution doesn't wait for input" with scenarios {
  with_tool(() => {
    expect start_command("--solve", has_terminal: true).wait_for_exit(1s) == 0
  })
}

test "the medium level has a solution for a gremlin with fair dips" with scenarios {
  with_tool(() => {
    expect play_game("--side gremlin --level medium --dips fair --solve", "")
      == "1\n0\n0\n1\n1\n0\n0\n0\n0\n"
  })
}

test "a duel that can't be won has no solution, but is still played" with scenarios {
  (arguments, dips) = each(("--side gremlin --dips 6", "6 dips"), ("--dips 1", "1 dip"))
  with_tool(() => {
    result = run_command("{arguments} --solve")
    expect (result.exit_code, result.stdout, result.stderr) == (1, "", "No win was found.\n")
    expect play_game(arguments, "").contains("The mechanic\nhas {dips} and 1 patch.")
  })
}

fn expect_refusal(arguments: Str, message: Str) {
  result = run_command(arguments)
  expect result.exit_code == 2 and result.stdout == ""
  expect result.stderr == "puncture: {message} (see --help)\n"
}

test "wrong dips are told their range" with scenarios {
  dips = each("0", "41", "-1", "-x", "1.5", "Fair", "99999999999999999999")
  with_tool(() => expect_refusal("--dips {dips}", "--dips has to be from 1 to 40, or fair"))
}

test "a wrong value is told its range on this tube, and the first in the table is named"
    with scenarios {
  (arguments, message) = each(
    ("--sections 3", "--sections has to be from 4 to 20"),
    ("--sections 21", "--sections has to be from 4 to 20"),
    ("--sections fair", "--sections has to be from 4 to 20"),
    ("--leaks 0", "--leaks has to be from 1 to 4"),
    ("--leaks 5", "--leaks has to be from 1 to 4"),
    ("--leaks 4 --sections 4", "--leaks has to be from 1 to 3"),
    ("--bucket 0", "--bucket has to be from 1 to 12"),
    ("--bucket 6 --sections 5", "--bucket has to be from 1 to 5"),
    ("--level hard --patches 2", "--patches has to be from 3 to 9"),
    ("--patches 10 --solve", "--patches has to be from 1 to 9"),
    ("--patches 6 --leaks 2 --sections 6", "--patches has to be from 2 to 5"),
    ("--dips 0 --patches 0 --bucket 0 --leaks 0 --sections 0", "--sections has to be from 4 to 20"),
    ("--dips x --patches 0 --bucket 0 --leaks 0", "--leaks has to be from 1 to 4"),
    ("--dips 0 --patches x --bucket 0", "--bucket has to be from 1 to 12"),
    ("--dips 0 --patches 0", "--patches has to be from 1 to 9"),
  )
  with_tool(() => expect_refusal(arguments, message))
}

test "a mechanic's solution is for the tube that the options describe" with scenarios {
  with_tool(() => {
    expect play_game("--level medium --sections 11 --patches 4 --solve", "")
      == "dip 1 4\ndip 2 6\ndip 10 4\ndip 2 4\ndip 4 7\npatch 2 3 8 9\n"
    expect play_game("--level hard --sections 5 --solve", "")
      == "dip 1\ndip 1\ndip 2\npatch 1 3 4 5\n"
  })
}

test "the command line's help fits 80 columns" with scenarios {
  with_tool(() => {
    expect play_game("--help", "").lines().all(line => line.size <= 80)
  })
}

test "games on a tube of your own go as the owner wrote them out" with scenarios {
  game = each(transcripts.fair_mechanic, transcripts.fair_gremlin, transcripts.two_dips)
  with_tool(() => { expect play_game(game.arguments, game.input) == game.output })
}

test "a gremlin is only accused if it has to be, as the owner wrote out" with scenarios {
  game = each(
    last_screens.honest_gremlin, last_screens.cornered_gremlin, last_screens.escaping_gremlin,
    last_screens.mechanic_quits, last_screens.input_ends, last_screens.finger_is_spent,
  )
  with_tool(() => {
    expect play_game(game.arguments, game.input).ends_with(game.output)
  })
}

test "every count of a thousand or more has its comma" with scenarios {
  game = hinted_games.large_counts
  with_tool(() => {
    expect play_game("--sections 20 --leaks 4", "dip 1\n")
      .contains("\n4,845 placements fit, 3,876 with the finger still free.")
    expect play_game(game.arguments, game.input).ends_with(game.output)
  })
}

// The largest tubes take too long for this, and are left to the scripts.
test "with fair dips there's a solution, which wins with its last line" (dice: Dice, side: Side)
    with scenarios {
  set_time_limit(120s)

  arguments = "{tube_arguments(dice.rules(max_sections: 11))} --side {side.name}"
  with_tool(() => {
    solved = play_game("{arguments} --solve", "")
    expect play_game(arguments, solved).ends_with("The {side.name} wins!\n")

    lines = solved.lines()
    cut_short = lines[..lines.size - 1].join("\n")
    expect play_game(arguments, cut_short).ends_with("The repair is abandoned.\n")
  })
}

fn expect_hints_to_be_the_solution(arguments: Str) {
  solved = play_game("{arguments} --solve", "")
  output = play_game(arguments, solved.lines().map(line => "hint\n{line}\n").join(""))
  advice = output.lines().filter(line => line.starts_with("Try ") or line.starts_with("Patch "))
  as_typed = advice.map(line => {
    words = line.lower_ascii().replace(",", "").replace(".", "")
    words.words().filter(word => word is not "try" | "section" | "sections" | "and").join(" ")
  })

  expect solved == "{as_typed.join("\n")}\n"
  expect output.ends_with("The mechanic wins!\n")
}

test "with fair dips or more, a mechanic's solution is just what the hints say, and wins" (
  dice: Dice,
) with scenarios {
  set_time_limit(120s)

  rules = dice.rules(max_sections: 11)
  tube = tube_arguments(rules)
  fair_dips = fair.dips(rules, :mechanic)
  with_tool(() => {
    expect_hints_to_be_the_solution(tube)
    for dips in [fair_dips + 1, fair_dips + 2, max(fair_dips, rules.dips)] {
      expect_hints_to_be_the_solution("{tube} --dips {dips}")
    }
  })
}

test "with fair dips or more, a mechanic is given a solution, as the owner wrote out"
    with scenarios {
  forgotten = "--sections 12 --leaks 3 --bucket 4 --patches 9"
  shortest = "dip 1 4\ndip 1 3\npatch 4 5 6 7 8 9 10 11 12\n"
  (arguments, solved) = each(
    ("{forgotten} --dips 3", shortest),
    ("{forgotten} --dips 4", shortest),
    (
      "{forgotten} --dips 5",
      "dip 1 3\ndip 1 3\ndip 3 5\ndip 5 7\ndip 8 10\npatch 1 2 3 4 5 6 7 11 12\n",
    ),
  )
  with_tool(() => { expect play_game("{arguments} --solve", "") == solved })
}

test "a mechanic's fair dips are those of the shortest solution, as the owner wrote out"
    with scenarios {
  (tube, solved) = each(
    ("--sections 8 --leaks 4 --bucket 2 --patches 7", "dip 1\ndip 1\npatch 2 3 4 5 6 7 8\n"),
    (
      "--sections 10 --leaks 3 --bucket 8 --patches 8",
      "dip 1 5\ndip 3 10\ndip 3 4\npatch 1 2 5 6 7 8 9 10\n",
    ),
    (
      "--sections 8 --leaks 3 --bucket 3 --patches 5",
      "dip 1 2\ndip 1 3\ndip 8 2\ndip 1 2\ndip 1\npatch 2 4 5 6 7\n",
    ),
  )
  with_tool(() => {
    expect play_game("{tube} --solve", "") == solved
    expect play_game(tube, "").contains("\nhas {solved.count("dip")} dips and ")
  })
}

test "the hints follow the solution until another dip is made, as the owner wrote out"
    with scenarios {
  game = each(hinted_games.dip_to_spare, hinted_games.two_fair_dips, hinted_games.other_dip)
  with_tool(() => {
    expect play_game(game.arguments, game.input).ends_with(game.output)
  })
}
