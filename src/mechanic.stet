// The computer mechanic. It only looks one dip ahead, so a cunning gremlin can beat it.
import ./clues { Clue }
import ./duel { Duel, Rules }
import ./tube { Arc }

// Returns true if there are enough patches for every suspect.
pub fn can_win_now(state: Duel) -> Bool { state.suspects().size <= state.rules.patches }

// Returns the dip whose worst answer leaves the least work, and so on down its other answers.
// Returns none when it's time to patch.
pub fn next_dip(state: Duel) -> Arc? {
  if state.dips_left() == 0 or can_win_now(state) { return none }
  all_dips(state.rules)
    .filter(arc => tells_placements_apart(state, arc))
    .min_by(arc => work_by_answer(state, arc).sorted().reversed())
}

// Returns the suspects that leak in the most placements, in rising order.
pub fn choose_patches(state: Duel) -> List<Int> {
  state.suspects()
    .sorted_by(section => -state.placements.count(leaks => leaks.has(section)))
    .first_items(state.rules.patches)
    .sorted()
}

fn all_dips(rules: Rules) -> List<Arc> {
  var arcs = List<Arc>()
  for width in 1..=rules.bucket {
    for first in 1..=rules.sections {
      arcs.push(Arc { first, last: (first + width - 2) % rules.sections + 1 })
    }
  }

  arcs
}

// When no dip is sure to help, a pointless one can score best. But a real one lets the gremlin
// slip.
fn tells_placements_apart(state: Duel, arc: Arc) -> Bool {
  in_first = arc.leaks_inside(state.placements[0])
  state.placements.any(leaks => arc.leaks_inside(leaks) != in_first)
}

fn work_by_answer(state: Duel, arc: Arc) -> List<Int> {
  List.filled_by(state.rules.leaks + 1, streams => work_after(state, Clue { arc, streams }))
}

// This is Berlekamp's measure for a search with one lie. A placement that has needed no cover-up
// counts once for each later dip in which it could still use one, and once for never using it.
fn work_after(state: Duel, clue: Clue) -> Int {
  remaining = state.placements_after(clue)
  if tube.leaky_sections(remaining).size <= state.rules.patches { return 0 }

  answers = state.clues + [clue]
  later_dips = state.dips_left() - 1
  remaining.sum(leaks => if clues.covered_dip(leaks, answers) is none { later_dips + 1 } else { 1 })
}
