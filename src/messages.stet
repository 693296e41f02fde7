// What the player is told in a duel, from its introduction to its verdict. The board is drawn by
// board.stet, and the replies to `hint` and `list` are in hints.stet.
import ./board
import ./clues { Clue, Story }
import ./commands { Move }
import ./duel { Duel, Refusal, Rules }
import ./ending { BadPatches, Side }
import ./mechanic
import ./tube { Arc }

const cornered_prompt = "The gremlin is cornered! Where do you patch?"
pub const unknown_answer = "I didn't understand that. Try a number, such as 0 or 1, or help."
pub const abandoned = "The repair is abandoned."

pub fn introduction(rules: Rules) -> Text {
  leaks = rules.leaks.with_noun("section leaks", "sections leak")
  dips = Int(rules.dips).with_noun("dip", "dips")
  patches = rules.patches.with_noun("patch", "patches")
  """
    THE SHIFTIEST PUNCTURE

    The inner tube is a ring of {rules.sections} sections, and {leaks}. The mechanic
    has {dips} and {patches}. The bucket holds up to {bucket_size(rules)} in a row, and
    each leak under water makes one stream of bubbles.

    The gremlin doesn't choose where the leaks are until the patches are on. It
    may give any answers that could be true, and in one dip it may hold a finger
    over one hole. The mechanic wins by leaving it no place for an unpatched leak.
    """
}

pub fn help(rules: Rules, side: Side) -> Text {
  moves = match side {
    :mechanic => mechanic_help(rules)
    :gremlin => """
      You are the gremlin. You needn't say when you use your finger. Type:
        0, 1, ...  to say how many streams of bubbles the mechanic sees
      """
  }

  """
    {moves}
      list       to list the placements of the leaks that still fit
      hint       to get some advice
      help       to see this again
      quit       to give up
    On the board, ~ was under water, ? may leak and ! must leak.
    """
}

fn mechanic_help(rules: Rules) -> Text {
  arc = example_dip(rules)
  dip = Move.dip(arc).line()
  wrapping = if example_wrapping_dip(rules) is some(around) {
    ", and {Move.dip(around).line()} wraps around"
  } else {
    ""
  }

  patch = example_patch(rules)
  """
    You are the mechanic. Type:
      {dip.pad_end(9)}  to dip {arc_name(arc)} (or just {dip.trim_prefix("dip ")}){wrapping}
      patch {patch}    to patch section {patch} and end the duel (name all your patches at once)
    """
}

fn example_dip(rules: Rules) -> Arc {
  claim duel.fits_bucket(result, rules)

  arc = Arc { first: 2, last: min(5, min(rules.bucket + 1, rules.sections)) }
  prove arc.width(rules.sections) <= rules.bucket
  arc
}

fn example_wrapping_dip(rules: Rules) -> Arc? {
  claim (result is none) == (rules.bucket == 1)
  claim if result is some(arc) { duel.fits_bucket(arc, rules) and arc.last < arc.first }

  if rules.bucket == 1 { return none }
  around = Arc { first: rules.sections, last: min(2, rules.bucket - 1) }
  prove around.width(rules.sections) <= rules.bucket
  around
}

fn example_patch(rules: Rules) -> Int {
  claim ending.are_allowed([result], rules)

  min(7, rules.sections)
}

// The board and the status, after a blank line. `open_dip` is one that a gremlin has yet to answer.
pub fn position(state: Duel, open_dip: Arc? = none) -> Text {
  rows = if open_dip is some(arc) {
    board.with_open_dip(state, arc)
  } else {
    board.during_play(state)
  }

  "\n{rows}\n{status(state)}"
}

fn status(state: Duel) -> Text {
  honest = clues.count_without_cover_up(state.placements, state.clues)
  finger = if honest == 0 {
    "the finger is spent"
  } else if honest == state.placements.size {
    "the finger is still free"
  } else {
    "{honest.with_commas()} with the finger still free"
  }

  fitting = state.placements.size.with_noun("placement fits", "placements fit")
  "{fitting}, {finger}. {state.dips_left().with_noun("dip", "dips")} left."
}

pub fn mechanic_prompt(state: Duel) -> Str {
  claim (result == cornered_prompt) == ending.is_cornered(state)

  if mechanic.can_win_now(state) {
    cornered_prompt
  } else if state.dips_left() == 0 {
    "The bucket is dry. Where do you patch?"
  } else {
    "Dip or patch?"
  }
}

pub fn gremlin_prompt(arc: Arc) -> Text {
  "The mechanic dips {arc_name(arc)}. How many streams does it see?"
}

pub fn answered_dip(clue: Clue) -> Text {
  "You dip {arc_name(clue.arc)}: {board.bubbles(clue.streams)}."
}

pub fn computer_patches(patches: [Int]) -> Text {
  proved require not patches.is_empty()

  "The mechanic patches {section_list(patches)}."
}

pub fn unknown_move(rules: Rules) -> Text {
  dip = Move.dip(example_dip(rules)).line()
  "I didn't understand that. Try {dip}, patch {example_patch(rules)} or help."
}

pub fn refusal(reason: Refusal, rules: Rules) -> Text {
  match reason {
    :no_dips_left => "There are no dips left."
    :off_the_tube => section_range(rules)
    :too_wide => "The bucket only holds {bucket_size(rules)}, counting up from the first you name."
    :impossible_answer => "Impossible! No leaks fit that answer, even with the cover-up."
  }
}

pub fn bad_patches(reason: BadPatches, rules: Rules) -> Text {
  match reason {
    :too_many => "You only have {rules.patches.with_noun("patch", "patches")}."
    :off_the_tube => section_range(rules)
  }
}

pub fn explanation(state: Duel, story: Story, patches: [Int]) -> Text {
  proved require not story.leaks.is_empty()

  leaks = if story.leaks.size == 1 { "The leak was" } else { "The leaks were" }
  cover_up = if story.cover_up is some(finger) {
    "In dip {finger.dip + 1}, the gremlin held its finger over section {finger.hole} (X)."
  } else {
    "The gremlin never used its finger."
  }

  "{board.at_end(state, story, patches)}\n\n{leaks} in {section_list(story.leaks)}.\n{cover_up}"
}

pub fn verdict(winner: Side, story: Story, patches: [Int]) -> Text {
  proved require if winner == :gremlin {
    any leak in story.leaks { not patches.has(leak) }
  }

  match winner {
    :mechanic => "The tube holds. The mechanic wins!"
    :gremlin => {
      missed = story.leaks.filter(leak => not patches.has(leak))
      "Pssss... air escapes from {section_list(missed)}. The gremlin wins!"
    }
  }
}

// Writes "section 3" or "sections 3, 5 and 9".
pub fn section_list(sections: [Int]) -> Text {
  proved require not sections.is_empty()

  last = sections.last() else panic("there's a section to name")
  if sections.size == 1 { return "section {last}" }
  others = sections[..sections.size - 1].map(section => "{section}")
  "sections {others.join(", ")} and {last}"
}

fn arc_name(arc: Arc) -> Text {
  if arc.first == arc.last { "section {arc.first}" } else { "sections {arc.first} to {arc.last}" }
}

fn bucket_size(rules: Rules) -> Text { rules.bucket.with_noun("section", "sections") }
fn section_range(rules: Rules) -> Text { "The sections are numbered from 1 to {rules.sections}." }
