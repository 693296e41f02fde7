// Plays games under the referee's eye, which checks every line from the first board on.
import server/scenarios
import ../duel { Rules }
import ../ending { Side }
import ../helpers { Dice }
import ../main { play_game, tube_arguments, with_tool }
import ../referee { Level, Limits }

pub type Puzzle = level(Level) | tube(Rules)

// This reaches one past each end of the longest tube.
type AnyNumber = Int where 0 <= it <= 21

fn Puzzle.arguments(self) -> Text {
  match self {
    :level(level) => "--level {level.name}"
    :tube(rules) => "{tube_arguments(rules)} --dips {rules.dips}"
  }
}

fn Puzzle.limits(self, player: Side) -> Limits {
  match self {
    :level(level) =>
      level.limits(if player == :mechanic { level.your_dips } else { level.computer_dips })
    :tube(Rules { sections, leaks, bucket, patches, dips }) => Limits {
      sections,
      leaks,
      bucket,
      patches,
      dips,
    }
  }
}

// Returns all that's printed. With no patches, the mechanic walks away.
pub fn referee_mechanic(puzzle: Puzzle, dips: [(Int, Int)], patches: [Int]) -> Text {
  var input = dips.map(((first, last)) => "dip {first} {last}\n").join("")
  if patches.is_empty() {
    input.add(referee.parting_lines)
  } else {
    input.add("patch {patches.map(patch => "{patch}").join(" ")}\n")
  }

  output = play_game(puzzle.arguments(), input)
  referee.check_mechanic_game(puzzle.limits(:mechanic), dips, patches, output)
  output
}

// Returns all that's printed. If the answers run out, the gremlin walks away.
pub fn referee_gremlin(puzzle: Puzzle, answers: [Int]) -> Text {
  input = answers.map(streams => "{streams}\n").join("") + referee.parting_lines
  output = play_game("{puzzle.arguments()} --side gremlin", input)
  referee.check_gremlin_game(puzzle.limits(:gremlin), answers, output)
  output
}

fn pick_patches(puzzle: Puzzle, spots: [u8]) -> List<Int> {
  limits = puzzle.limits(:mechanic)
  spots.first_items(limits.patches).map(spot => spot % limits.sections + 1)
}

// One of 0 to 4 is always possible, so these finish any duel.
fn finishing_answers(puzzle: Puzzle) -> List<Int> {
  List.filled_by(5 * puzzle.limits(:gremlin).dips, turn => turn % 5)
}

// The dips reach just one past each end of the tube, and one past the bucket, so most of them
// count.
fn referee_drawn_moves(puzzle: Puzzle, moves: [(u8, u8)], spots: [u8]) {
  limits = puzzle.limits(:mechanic)
  dips = moves.map(((start, extra_width)) => {
    first = start % (limits.sections + 2)
    (first, (first + extra_width % (limits.bucket + 1) - 1) % limits.sections + 1)
  })

  with_tool(() => {
    _ = referee_mechanic(puzzle, dips, pick_patches(puzzle, spots))
  })
}

// The answers reach just one past the leaks.
fn referee_drawn_answers(puzzle: Puzzle, tries: [u8], walks_away: Bool) {
  var answers = tries.map(streams => streams % (puzzle.limits(:gremlin).leaks + 2))
  if not walks_away { answers += finishing_answers(puzzle) }
  with_tool(() => { _ = referee_gremlin(puzzle, answers) })
}

// Levels and tubes have separate tests, since each test gets its own share of generated inputs.
test "on any level, the referee agrees with every line that a mechanic is shown" (
  level: Level,
  moves: List<(u8, u8)>,
  spots: List<u8>,
) with scenarios {
  set_time_limit(120s)
  referee_drawn_moves(:level(level), moves, spots)
}

test "on any tube, the referee agrees with every line that a mechanic is shown" (
  dice: Dice,
  moves: List<(u8, u8)>,
  spots: List<u8>,
) with scenarios {
  set_time_limit(120s)
  referee_drawn_moves(:tube(dice.rules()), moves, spots)
}

test "on any level, the referee agrees with every line that a gremlin is shown" (
  level: Level,
  tries: List<u8>,
  walks_away: Bool,
) with scenarios {
  set_time_limit(120s)
  referee_drawn_answers(:level(level), tries, walks_away)
}

test "on any tube, the referee agrees with every line that a gremlin is shown" (
  dice: Dice,
  tries: List<u8>,
  walks_away: Bool,
) with scenarios {
  set_time_limit(120s)
  referee_drawn_answers(:tube(dice.rules()), tries, walks_away)
}

test "however far off a mechanic's dips are, the referee agrees up to the verdict" (
  level: Level,
  ends: List<(AnyNumber, AnyNumber)>,
  spots: [u8; 5],
) with scenarios {
  set_time_limit(120s)

  puzzle = Puzzle.level(level)
  dips = ends.map(((first, last)) => (Int(first), Int(last)))
  with_tool(() => {
    _ = referee_mechanic(puzzle, dips, pick_patches(puzzle, spots))
  })
}

test "however far off a gremlin's answers are, the referee agrees up to the verdict" (
  level: Level,
  tries: List<AnyNumber>,
) with scenarios {
  set_time_limit(120s)

  puzzle = Puzzle.level(level)
  answers = tries.map(streams => Int(streams)) + finishing_answers(puzzle)
  with_tool(() => { _ = referee_gremlin(puzzle, answers) })
}
