// The conversation with the player, a whole line at a time.
import io
import ./board
import ./commands
import ./duel { Duel, Rules }
import ./ending
import ./gremlin
import ./mechanic
import ./messages
import ./tube { Arc }

pub fn run(rules: Rules) {
  var input = io.stdin(), state = Duel.new(rules)
  Console.print("{messages.introduction(rules)}\n\n{messages.mechanic_help(rules)}")
  patches = play_mechanic(edit input, edit state)
  show_ending(state, patches)
}

// Returns the patches, or none if the player leaves first.
fn play_mechanic(edit input: io.Reader, edit state: Duel) -> List<Int>? {
  Console.print("\n{board.during_play(state)}\n{messages.status(state)}")
  loop {
    line = try ask(edit input, state, mechanic_prompt(state))
    match commands.parse_move(line) {
      some(:dip(arc)) => dip_against_computer(edit state, arc)
      some(:patch(patches)) => {
        ending.check_patches(state.rules, patches) catch reason {
          Console.print(messages.bad_patches(reason, state.rules))
          continue
        }

        return patches
      }
      none => Console.print("I didn't understand that. Try dip 2 5, patch 7 or help.")
    }
  }
}

fn mechanic_prompt(state: Duel) -> Str {
  if mechanic.can_win_now(state) {
    "The gremlin is cornered! Where do you patch?"
  } else if state.dips_left() == 0 {
    "The bucket is dry. Where do you patch?"
  } else {
    "Dip or patch?"
  }
}

fn dip_against_computer(edit state: Duel, arc: Arc) {
  state.check_dip(arc) catch reason {
    Console.print(messages.refusal(reason, state.rules))
    return
  }

  clue = gremlin.answer(state, arc)
  state.record(clue) catch _ { panic("the computer gremlin's answer is possible") }
  Console.print("You dip {messages.arc_name(arc)}: {board.bubbles(clue.streams)}.")
  Console.print("\n{board.during_play(state)}\n{messages.status(state)}")
}

// Prompts until the player types something other than a request for help. Returns it trimmed and
// in lower case, or none if the player quits or the input ends.
fn ask(edit input: io.Reader, state: Duel, prompt: Str) -> Text? {
  loop {
    Console.print(prompt)
    line = (try input.read_line()).utf8_lossy().trim().lower_ascii()
    match line {
      "" => {}
      "quit" => return none
      "help" => Console.print(messages.mechanic_help(state.rules))
      else => return line
    }
  }
}

// A duel that's abandoned is explained too, but nobody wins it.
fn show_ending(state: Duel, placed: List<Int>?) {
  patches = placed else []
  outcome = ending.settle(state, patches) catch _ { panic("the patches have been checked") }
  Console.print("\n{messages.explanation(state, outcome.story, patches)}")
  if placed is none {
    Console.print("The repair is abandoned.")
  } else {
    Console.print(messages.verdict(outcome.winner, outcome.story, patches))
  }
}
