// The command line's help, and the options that it refuses.
import server/scenarios { run_command }
import ../main { play_game, with_tool }

fn expect_refusal(arguments: Str, message: Str) {
  result = run_command(arguments)
  expect result.exit_code == 2 and result.stdout == ""
  expect result.stderr == "puncture: {message} (see --help)\n"
}

test "an unknown level is refused" with scenarios {
  with_tool(() => { expect run_command("--level brutal").exit_code == 2 })
}

test "wrong dips are told their range" with scenarios {
  dips = each("0", "41", "-1", "-x", "1.5", "Fair", "99999999999999999999")
  with_tool(() => expect_refusal("--dips {dips}", "--dips has to be from 1 to 40, or fair"))
}

test "a wrong value is told its range on this tube, and the first in the table is named"
    with scenarios {
  (arguments, message) = each(
    ("--sections 3", "--sections has to be from 4 to 20"),
    ("--sections 21", "--sections has to be from 4 to 20"),
    ("--sections fair", "--sections has to be from 4 to 20"),
    ("--leaks 0", "--leaks has to be from 1 to 4"),
    ("--leaks 5", "--leaks has to be from 1 to 4"),
    ("--leaks 4 --sections 4", "--leaks has to be from 1 to 3"),
    ("--bucket 0", "--bucket has to be from 1 to 12"),
    ("--bucket 6 --sections 5", "--bucket has to be from 1 to 5"),
    ("--level hard --patches 2", "--patches has to be from 3 to 9"),
    ("--patches 10 --solve", "--patches has to be from 1 to 9"),
    ("--patches 6 --leaks 2 --sections 6", "--patches has to be from 2 to 5"),
    ("--dips 0 --patches 0 --bucket 0 --leaks 0 --sections 0", "--sections has to be from 4 to 20"),
    ("--dips x --patches 0 --bucket 0 --leaks 0", "--leaks has to be from 1 to 4"),
    ("--dips 0 --patches x --bucket 0", "--bucket has to be from 1 to 12"),
    ("--dips 41 --bucket 6 --sections 5", "--bucket has to be from 1 to 5"),
    ("--dips 0 --patches 0", "--patches has to be from 1 to 9"),
  )
  with_tool(() => expect_refusal(arguments, message))
}

test "the command line's help fits 80 columns" with scenarios {
  with_tool(() => {
    expect play_game("--help", "").lines().all(line => line.size <= 80)
  })
}
