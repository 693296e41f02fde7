// The conversation with the player, a whole line at a time. Its words are in messages.stet and
// hints.stet.
import io
import ./clues { Clue }
import ./commands
import ./duel { Duel, Rules }
import ./ending { Side }
import ./gremlin
import ./hints
import ./mechanic
import ./messages
import ./promises { has_every_answer, is_the_duel }
import ./solution { Solution }
import ./tube { Arc, Placement }

// The side that the player takes. A mechanic comes with the solution for its hints to follow, if
// there is one, since that can be too slow to find between two prompts.
pub type Role = mechanic(Solution?) | gremlin

// What the player is asked for, with all that a hint about it needs.
type Question = next_move(Solution?) | streams_in(Arc)

// The player's side, and where the player's lines come from.
type Player { side: Side, input: io.Reader }

pub fn Role.side(self) -> Side {
  match self {
    :mechanic(_) => :mechanic
    :gremlin => :gremlin
  }
}

pub fn run(rules: Rules, role: Role) {
  // Every answer belongs to the one duel, and the computer plays its side of that well.
  claim before Duel.record(state, clue) {
    is_the_duel(state, rules) and promises.computer_plays_well(clue, state, role.side())
  }

  // Every hint for a mechanic is about that duel as it stands, and is given the solution.
  claim before hints.for_mechanic(state, found) {
    is_the_duel(state, rules) and role == :mechanic(found)
  }

  // The computer only picks patches once it's sure to win or has no dips left.
  claim before mechanic.choose_patches(state) {
    ending.is_cornered(state) or state.dips_left() == 0
  }

  // Even a game that fails ends with an explanation, and one that's true to the answers.
  claim messages.explanation called
  claim before messages.explanation(state, story, patches) {
    is_the_duel(state, rules) and promises.is_true_ending(story, patches, state)
  }

  // An abandoned duel has no patches. With any, `is_plainest` could pass over a plain story.
  claim if messages.verdict never called {
    every messages.explanation(_, _, patches) returned _ { patches.is_empty() }
  }

  // There's a verdict unless the player leaves, and it's the right one.
  claim if succeeds { (messages.verdict called) != (Player.ask returned none) }
  claim before messages.verdict(winner, story, patches) {
    promises.were_named(patches, role.side())
      and promises.is_true_verdict(winner, story, patches, role.side())
  }

  var player = Player { side: role.side(), input: io.stdin() }, state = Duel.new(rules)
  Console.print("{messages.introduction(rules)}\n\n{messages.help(rules, player.side)}")
  patches = match role {
    :mechanic(found) => play_mechanic(edit player, edit state, found)
    :gremlin => play_gremlin(edit player, edit state)
  } catch error {
    show_ending(state, placed: none)
    fail error
  }

  show_ending(state, patches)
}

// Returns the patches, or none if the player leaves first.
fn play_mechanic(edit player: Player, edit state: Duel, found: Solution?) -> List<Int>? {
  claim if succeeds { (result is none) == (Player.ask returned none) }

  // Each dip that's read is put to the gremlin, and no other is.
  claim after commands.parse_move(_) returned some(:dip(arc)) {
    dip_against_computer(arc: arc) called
  }

  claim before dip_against_computer(_, arc) { last commands.parse_move returned some(:dip(arc)) }

  Console.print(messages.position(state))
  question = Question.next_move(found)
  loop {
    invariant has_every_answer(state)

    line = try player.ask(state, messages.mechanic_prompt(state), question)
    match commands.parse_move(line) {
      some(:dip(arc)) => dip_against_computer(edit state, arc)
      some(:patch(patches)) => {
        ending.check_patches(state.rules, patches) catch reason {
          Console.print(messages.bad_patches(reason, state.rules))
          continue
        }

        return patches
      }
      none => Console.print(messages.unknown_move(state.rules))
    }
  }
}

fn dip_against_computer(edit state: Duel, arc: Arc) {
  claim state.rules == old state.rules
  claim if (old state).clues.size < state.rules.dips and duel.fits_bucket(arc, state.rules) {
    state.clues == old state.clues + [gremlin.answer(old state, arc)]
  } else {
    identical(state, old state)
  }

  state.check_dip(arc) catch reason {
    Console.print(messages.refusal(reason, state.rules))
    return
  }

  clue = gremlin.answer(state, arc)
  state.record(clue) catch _ { panic("the computer gremlin's answer is possible") }
  Console.print(messages.answered_dip(clue))
  Console.print(messages.position(state))
}

// Returns the computer's patches, or none if the player leaves first.
fn play_gremlin(edit player: Player, edit state: Duel) -> List<Int>? {
  claim if succeeds { (result is none) == (Player.ask returned none) }

  // Each answer that's read is tried, against the dip that the mechanic chose.
  claim after Player.ask(_) returned some(line) { record_answer(line: line) called }
  claim before record_answer(_, arc, _) { last mechanic.next_dip returned some(arc) }

  while mechanic.next_dip(state) is some(arc) {
    // The prover doesn't always find this by itself.
    invariant has_every_answer(state)

    Console.print(messages.position(state, open_dip: arc))
    prompt = messages.gremlin_prompt(arc)
    loop {
      invariant has_every_answer(state)  // A refused answer isn't recorded.

      line = try player.ask(state, prompt, :streams_in(arc))
      if record_answer(edit state, arc, line) { break }
    }
  }

  patches = mechanic.choose_patches(state)
  Console.print(messages.position(state))
  Console.print(messages.computer_patches(patches))
  patches
}

// Returns false, after saying why, if the answer is refused.
fn record_answer(edit state: Duel, arc: Arc, line: Str) -> Bool {
  proved require state.clues.size < state.rules.dips, duel.fits_bucket(arc, state.rules)
  claim state.rules == old state.rules
  claim if not result { identical(state, old state) }
  claim if commands.parse_streams(line) is some(streams) {
    answers = old state.clues + [Clue { arc, streams }]
    result == any leaks: Placement { duel.is_possible(leaks, state.rules, answers) }
      and if result { state.clues == answers }
  } else {
    not result
  }

  streams = commands.parse_streams(line) else {
    Console.print(messages.unknown_answer)
    return false
  }

  state.record(Clue { arc, streams }) catch reason {
    Console.print(messages.refusal(reason, state.rules))
    return false
  }

  true
}

// Prompts until the player types something other than a request for help. Returns it trimmed and
// in lower case, or none if the player quits or the input ends.
fn Player.ask(edit self, state: Duel, prompt: Str, question: Question) -> Text? {
  loop {
    Console.print(prompt)
    line = (try @input.read_line()).utf8_lossy().trim().lower_ascii()
    match line {
      "" => {}
      "quit" => return none
      "help" => Console.print(messages.help(state.rules, @side))
      "list" => Console.print(hints.placements(state))
      "hint" => Console.print(match question {
        :next_move(found) => hints.for_mechanic(state, found)
        :streams_in(arc) => hints.for_gremlin(state, arc)
      })
      else => return line
    }
  }
}

// A duel that's abandoned is explained too, but nobody wins it.
fn show_ending(state: Duel, placed: List<Int>?) {
  patches = placed else []
  outcome = ending.settle(state, patches) catch _ { panic("the patches have been checked") }
  Console.print("\n{messages.explanation(state, outcome.story, patches)}")
  if placed is none {
    Console.print(messages.abandoned)
  } else {
    Console.print(messages.verdict(outcome.winner, outcome.story, patches))
  }
}
