// Slow, plain ways to play a duel out in memory. Tests check solution.stet against these, so they
// mustn't use it.
import ./clues { Clue }
import ./duel { Duel, Rules }
import ./ending { Side }
import ./gremlin
import ./mechanic
import ./tube { Arc }

// Puts each dip to the computer gremlin, until `next_dip` gives none.
pub fn dip_against_gremlin(rules: Rules, next_dip: fn(Duel) -> Arc?) -> Duel {
  var state = Duel.new(rules)
  while next_dip(state) is some(arc) { state.record(gremlin.answer(state, arc)) }
  state
}

// Returns who wins if the computer mechanic patches now.
pub fn winner(state: Duel) -> Side { ending.settle(state, mechanic.choose_patches(state)).winner }

// Tries every run of answers to the computer mechanic's dips, and passes `is_found` the duel that
// each ends in. Returns true as soon as that does.
pub fn any_run_of_answers(state: Duel, is_found: fn(Duel) -> Bool) -> Bool {
  arc = mechanic.next_dip(state) else return is_found(state)
  for streams in 0..=state.rules.sections {
    var next = copy state
    next.record(Clue { arc, streams }) catch :impossible_answer { continue }
    if any_run_of_answers(next, is_found) { return true }
  }

  false
}
