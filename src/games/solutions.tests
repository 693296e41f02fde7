// What --solve prints, and how many dips are fair.
import server/scenarios { run_command, start_command }
import ../ending { Side }
import ../helpers { Dice }
import ../levels { Level }
import ../main { play_game, tube_arguments, with_tool }

test "a level's solution wins when it's typed in" with scenarios {
  side = each(Side.all)
  arguments = "--level {each(Level.all).name} --side {side.name}"
  with_tool(() => {
    lines = play_game("{arguments} --solve", "")
    expect play_game(arguments, lines).ends_with("The {side.name} wins!\n")
  })
}

test "a solution doesn't wait for input" with scenarios {
  with_tool(() => {
    expect start_command("--solve", has_terminal: true).wait_for_exit(1s) == 0
  })
}

test "the medium level has a solution for a gremlin with fair dips" with scenarios {
  with_tool(() => {
    expect play_game("--side gremlin --level medium --dips fair --solve", "")
      == "1\n0\n0\n1\n1\n0\n0\n0\n0\n"
  })
}

test "a duel that can't be won has no solution, but is still played" with scenarios {
  (arguments, dips) = each(("--side gremlin --dips 6", "6 dips"), ("--dips 1", "1 dip"))
  with_tool(() => {
    result = run_command("{arguments} --solve")
    expect (result.exit_code, result.stdout, result.stderr) == (1, "", "No win was found.\n")
    expect play_game(arguments, "").contains("The mechanic\nhas {dips} and 1 patch.")
  })
}

test "a mechanic with one dip fewer than is fair has no solution" with scenarios {
  with_tool(() => {
    result = run_command("--sections 12 --leaks 3 --bucket 4 --patches 9 --dips 1 --solve")
    expect (result.exit_code, result.stdout, result.stderr) == (1, "", "No win was found.\n")
  })
}

test "a mechanic's solution is for the tube that the options describe" with scenarios {
  with_tool(() => {
    expect play_game("--level medium --sections 11 --patches 4 --solve", "")
      == "dip 1 4\ndip 2 6\ndip 10 4\ndip 2 4\ndip 4 7\npatch 2 3 8 9\n"
    expect play_game("--level hard --sections 5 --solve", "")
      == "dip 1\ndip 1\ndip 2\npatch 1 3 4 5\n"
  })
}

test "with fair dips or more, a mechanic is given a solution" with scenarios {
  // Two dips are fair here. The computer mechanic loses with 3 or 4, and has its own win with 5.
  tube = "--sections 12 --leaks 3 --bucket 4 --patches 9"
  shortest = "dip 1 4\ndip 1 3\npatch 4 5 6 7 8 9 10 11 12\n"
  (arguments, solved) = each(
    ("{tube} --dips 3", shortest),
    ("{tube} --dips 4", shortest),
    (
      "{tube} --dips 5",
      "dip 1 3\ndip 1 3\ndip 3 5\ndip 5 7\ndip 8 10\npatch 1 2 3 4 5 6 7 11 12\n",
    ),
  )
  with_tool(() => { expect play_game("{arguments} --solve", "") == solved })
}

test "a mechanic's fair dips are those of the shortest solution" with scenarios {
  (tube, solved) = each(
    ("--sections 8 --leaks 4 --bucket 2 --patches 7", "dip 1\ndip 1\npatch 2 3 4 5 6 7 8\n"),
    (
      "--sections 10 --leaks 3 --bucket 8 --patches 8",
      "dip 1 5\ndip 3 10\ndip 3 4\npatch 1 2 5 6 7 8 9 10\n",
    ),
    (
      "--sections 8 --leaks 3 --bucket 3 --patches 5",
      "dip 1 2\ndip 1 3\ndip 8 2\ndip 1 2\ndip 1\npatch 2 4 5 6 7\n",
    ),
  )
  with_tool(() => {
    expect play_game("{tube} --solve", "") == solved
    expect play_game(tube, "").contains("\nhas {solved.count("dip")} dips and ")
  })
}

// The largest tubes take too long for this, and are left to the scripts.
test "with fair dips there's a solution, which wins with its last line" (dice: Dice, side: Side)
    with scenarios {
  set_time_limit(120s)

  arguments = "{tube_arguments(dice.rules(max_sections: 11))} --side {side.name}"
  with_tool(() => {
    solved = play_game("{arguments} --solve", "")
    expect play_game(arguments, solved).ends_with("The {side.name} wins!\n")

    lines = solved.lines()
    cut_short = lines[..lines.size - 1].join("\n")
    expect play_game(arguments, cut_short).ends_with("The repair is abandoned.\n")
  })
}
