// Advice for a player who asks for it.
import ./clues { Clue }
import ./commands { Move }
import ./duel { Duel }
import ./gremlin
import ./mechanic
import ./messages
import ./tube { Arc }

const screen_width = 80
const min_column_width = 12

pub fn for_mechanic(state: Duel) -> Text {
  if mechanic.next_dip(state) is some(arc) { return "Try {Move.dip(arc).line()}." }

  patches = messages.section_list(mechanic.choose_patches(state))
  if mechanic.can_win_now(state) { "Patch {patches}." } else { "It's too late, but try {patches}." }
}

// Lists the possible answers. Keeping the most placements isn't always the way to win.
pub fn for_gremlin(state: Duel, arc: Arc) -> Text {
  var lines = List<Text>()
  for streams in 0..=state.rules.leaks {
    (remaining, honest) = gremlin.room_left(state, Clue { arc, streams })
    if remaining == 0 { continue }
    kept = remaining.with_noun("placement", "placements")
    lines.push("Say {streams} to keep {kept}, {honest} with your finger still free.")
  }

  lines.join("\n")
}

pub fn placements(state: Duel) -> Text {
  entries = state.placements.sorted().map(leaks => {
    sections = leaks.map(leak => "{leak}").join("+")
    if clues.covered_dip(leaks, state.clues) is none { sections } else { "({sections})" }
  })

  widest = entries.map(entry => entry.size).max() else panic("some placement always fits")
  column_width = max(widest + 1, min_column_width)
  var text = "The leaks could be in these sections. Brackets mean that the finger is spent."
  for line in entries.chunks(screen_width / column_width) {
    text.add("\n{line.map(entry => entry.pad_start(column_width)).join("")}")
  }

  text
}
