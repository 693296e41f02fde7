// Advice for a player who asks for it.
import ./clues { Clue }
import ./commands { Move }
import ./duel { Duel }
import ./ending
import ./gremlin
import ./mechanic
import ./messages
import ./solution { Solution }
import ./tube { Arc }

const screen_width = 80
const narrow_column = 12
const wide_column = 14

// `found` is the solution that --solve prints for this duel, if there is one.
pub fn for_mechanic(state: Duel, found: Solution?) -> Text {
  if next_dip(state, found) is some(arc) { return "Try {Move.dip(arc).line()}." }

  patches = messages.section_list(mechanic.choose_patches(state))
  if mechanic.can_win_now(state) { "Patch {patches}." } else { "It's too late, but try {patches}." }
}

// Follows the solution for as long as the player does, and otherwise asks the computer mechanic.
// Returns none when it's time to patch.
fn next_dip(state: Duel, found: Solution?) -> Arc? {
  if found is some(:moves(moves))
      and moves.get(state.clues.size) is some(:dip(arc))
      and has_followed(moves, state) {
    return arc
  }

  mechanic.next_dip(state)
}

fn has_followed(moves: [Move], state: Duel) -> Bool {
  every dip, clue in state.clues { moves.get(dip) == Move.dip(clue.arc) }
}

// The hints give these very dips, one after another, and then name patches that are sure to win.
spec fn are_hinted(moves: [Move], state: Duel, found: Solution) -> Bool {
  decreases moves.size

  if moves.size == 0 { return false }
  match moves[0] {
    :dip(arc) => next_dip(state, found) == arc
      and solution.after_dip(state, arc) is some(next)
      and are_hinted(moves[1..], next, found)
    :patch(_) => next_dip(state, found) is none and ending.is_cornered(state)
  }
}

// With no dips made, this says that following every hint wins, whenever there's a solution.
pub proof fn hints_keep_to_the_solution(state: Duel, moves: List<Move>) {
  require state.clues.size < moves.size
  require every dip, clue in state.clues { moves[dip] == Move.dip(clue.arc) }
  decreases moves.size - state.clues.size

  spec rest = moves[state.clues.size..]
  claim if solution.moves_win(rest, state) { are_hinted(rest, state, :moves(moves)) }

  if rest.size > 1 and rest[0] is :dip(arc) and solution.after_dip(state, arc) is some(next) {
    hints_keep_to_the_solution(next, moves)
  }
}

// Lists the possible answers. Keeping the most placements isn't always the way to win.
pub fn for_gremlin(state: Duel, arc: Arc) -> Text {
  var lines = List<Text>()
  for streams in 0..=state.rules.leaks {
    (remaining, honest) = gremlin.room_left(state, Clue { arc, streams })
    if remaining == 0 { continue }
    kept = remaining.with_noun("placement", "placements")
    lines.push("Say {streams} to keep {kept}, {honest.with_commas()} with your finger still free.")
  }

  lines.join("\n")
}

pub fn placements(state: Duel) -> Text {
  entries = state.placements.sorted().map(leaks => {
    sections = leaks.map(leak => "{leak}").join("+")
    if clues.covered_dip(leaks, state.clues) is none { sections } else { "({sections})" }
  })

  // Only the padding keeps two entries apart, so each has to be shorter than its column. One such
  // as (1+10+11+12) would fill a narrow column. The longest, (17+18+19+20), fits a wide one.
  width = if entries.all(entry => entry.size < narrow_column) { narrow_column } else { wide_column }
  var text = "The leaks could be in these sections. Brackets mean that the finger is spent."
  for line in entries.chunks(screen_width / width) {
    text.add("\n{line.map(entry => entry.pad_start(width)).join("")}")
  }

  text
}
