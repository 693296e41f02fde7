// The replies to `hint` and `list`.
import server/scenarios
import ../fair
import ../helpers { Dice }
import ../hinted_games
import ../main { play_game, tube_arguments, with_tool }

fn expect_hints_to_be_the_solution(arguments: Str) {
  solved = play_game("{arguments} --solve", "")
  output = play_game(arguments, solved.lines().map(line => "hint\n{line}\n").join(""))
  advice = output.lines().filter(line => line.starts_with("Try ") or line.starts_with("Patch "))
  as_typed = advice.map(line => {
    words = line.lower_ascii().replace(",", "").replace(".", "")
    words.words().filter(word => word is not "try" | "section" | "sections" | "and").join(" ")
  })

  expect solved == "{as_typed.join("\n")}\n"
  expect output.ends_with("The mechanic wins!\n")
}

test "with fair dips or more, a mechanic's solution is just what the hints say, and wins" (
  dice: Dice,
) with scenarios {
  set_time_limit(120s)

  rules = dice.rules(max_sections: 11)
  tube = tube_arguments(rules)
  fair_dips = fair.dips(rules, :mechanic)
  with_tool(() => {
    expect_hints_to_be_the_solution(tube)
    for dips in [fair_dips + 1, fair_dips + 2, max(fair_dips, rules.dips)] {
      expect_hints_to_be_the_solution("{tube} --dips {dips}")
    }
  })
}

test "the hints follow the solution until another dip is made, as the owner wrote out"
    with scenarios {
  game = each(hinted_games.dip_to_spare, hinted_games.two_fair_dips, hinted_games.other_dip)
  with_tool(() => {
    expect play_game(game.arguments, game.input).ends_with(game.output)
  })
}
