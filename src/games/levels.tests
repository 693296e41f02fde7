// Games that win and lose each level, under the referee's eye.
import server/scenarios
import ../ending { Side }
import ../main { play_game, with_tool }
import ../referee
import ./refereed { referee_gremlin, referee_mechanic }

fn winning_repair(level: referee.Level) -> (List<(Int, Int)>, List<Int>) {
  match level {
    :easy => ([(1, 6), (4, 9), (9, 11), (10, 12), (1, 3), (7, 7), (8, 8)], [12])
    :medium =>
      ([(1, 5), (6, 9), (6, 11), (16, 5), (13, 2), (2, 5), (15, 3), (3, 3), (2, 2)], [4, 5, 15])
    :hard => (
      [
        (1, 5),
        (6, 13),
        (10, 17),
        (20, 6),
        (16, 3),
        (16, 19),
        (19, 4),
        (16, 18),
        (4, 8),
        (8, 10),
        (4, 4),
      ],
      [4, 11, 12, 13, 18],
    )
  }
}

test "a mechanic can win every level at the terminal" with scenarios {
  level = each(referee.Level.all)
  (dips, patches) = winning_repair(level)
  with_tool(() => {
    expect referee_mechanic(:level(level), dips, patches).ends_with("mechanic wins!\n")
  })
}

test "after each dip of a winning line, a mechanic can see the list and a hint, and quit"
    with scenarios {
  level = each(referee.Level.all)
  (dips, _) = winning_repair(level)
  made = each(0..=dips.size)
  with_tool(() => { _ = referee_mechanic(:level(level), dips[..made], []) })
}

test "a cornered gremlin still wins if any one patch is misplaced" with scenarios {
  level = each(referee.Level.all)
  var (dips, patches) = winning_repair(level)
  patches[each(0..level.patches)] = 1
  with_tool(() => {
    expect referee_mechanic(:level(level), dips, patches).ends_with("gremlin wins!\n")
  })
}

test "a gremlin can win every level at the terminal, and can lose" with scenarios {
  games: List<(referee.Level, List<Int>, Side)> = [
    (:easy, [0, 0, 0, 0, 0], :gremlin),
    (:easy, [0, 0, 0, 0, 1], :mechanic),
    (:medium, [0, 0, 0, 0, 0, 1, 0], :gremlin),
    (:medium, [0, 0, 0, 0, 0, 0, 0], :mechanic),
    (:hard, [0, 1, 1, 1, 0, 0, 0, 0, 0], :gremlin),
    (:hard, [0, 0, 0, 1, 1, 0], :mechanic),
  ]
  (level, answers, winner) = each(games)
  with_tool(() => {
    expect referee_gremlin(:level(level), answers).ends_with("{winner.name} wins!\n")
  })
}

test "before each answer, a gremlin can see the list and a hint, and quit" with scenarios {
  answers = [0, 1, 1, 1, 0, 0, 0, 0, 0]
  given = each(0..answers.size)
  with_tool(() => { _ = referee_gremlin(:level(:hard), answers[..given]) })
}

test "every level announces its limits, and refuses one dip, section or patch more" with scenarios {
  level = each(referee.Level.all)
  too_many = List.filled_by(level.patches + 1, index => "{index + 1}").join(" ")
  patches = level.patches.with_noun("patch", "patches")
  with_tool(() => {
    output = play_game("--level {level.name}", "patch {too_many}\n")
    expect output.contains("a ring of {level.sections} sections, and {level.leaks} section")
    expect output.contains(
      "has {level.your_dips} dips and {patches}. The bucket holds up to {level.bucket} sections"
    )
    expect output.contains("You only have {patches}.\nDip or patch?\n")

    too_wide: List<(Int, Int)> = [(1, level.bucket + 1), (level.sections, level.bucket)]
    widest = List.filled(level.your_dips + 1, (Int(level.sections), level.bucket - 1))
    expect referee_mechanic(:level(level), too_wide + widest, []).count("You dip")
      == level.your_dips
  })
}
