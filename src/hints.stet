// Advice for a player who asks for it.
import ./clues { Clue }
import ./commands { Move }
import ./duel { Duel }
import ./gremlin
import ./mechanic
import ./messages
import ./tube { Arc }

const screen_width = 80
const narrow_column = 12
const wide_column = 14

// `solved` is what --solve prints for this duel, which may be nothing.
pub fn for_mechanic(state: Duel, solved: [Move]) -> Text {
  if next_dip(state, solved) is some(arc) { return "Try {Move.dip(arc).line()}." }

  patches = messages.section_list(mechanic.choose_patches(state))
  if mechanic.can_win_now(state) { "Patch {patches}." } else { "It's too late, but try {patches}." }
}

// Follows the solution for as long as the player does, and otherwise asks the computer mechanic.
// Returns none when it's time to patch.
fn next_dip(state: Duel, solved: [Move]) -> Arc? {
  if solved.get(state.clues.size) is some(:dip(arc)) and has_followed(solved, state) { return arc }
  mechanic.next_dip(state)
}

fn has_followed(solved: [Move], state: Duel) -> Bool {
  every dip, clue in state.clues { solved.get(dip) == Move.dip(clue.arc) }
}

// Lists the possible answers. Keeping the most placements isn't always the way to win.
pub fn for_gremlin(state: Duel, arc: Arc) -> Text {
  var lines = List<Text>()
  for streams in 0..=state.rules.leaks {
    (remaining, honest) = gremlin.room_left(state, Clue { arc, streams })
    if remaining == 0 { continue }
    kept = remaining.with_noun("placement", "placements")
    lines.push("Say {streams} to keep {kept}, {honest.with_commas()} with your finger still free.")
  }

  lines.join("\n")
}

pub fn placements(state: Duel) -> Text {
  entries = state.placements.sorted().map(leaks => {
    sections = leaks.map(leak => "{leak}").join("+")
    if clues.covered_dip(leaks, state.clues) is none { sections } else { "({sections})" }
  })

  // The longest entry is (17+18+19+20).
  width = if entries.all(entry => entry.size < narrow_column) { narrow_column } else { wide_column }
  var text = "The leaks could be in these sections. Brackets mean that the finger is spent."
  for line in entries.chunks(screen_width / width) {
    text.add("\n{line.map(entry => entry.pad_start(width)).join("")}")
  }

  text
}
