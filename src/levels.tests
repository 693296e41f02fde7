import ./clues { Clue }
import ./duel { Duel }
import ./gremlin
import ./mechanic

fn winner(state: Duel) -> Side { ending.settle(state, mechanic.choose_patches(state)).winner }

test "the computer mechanic's dips beat the computer gremlin, so a player's can" {
  var state = Duel.new(each(Level.all).rules(:mechanic))
  while mechanic.next_dip(state) is some(arc) { state.record(gremlin.answer(state, arc)) }
  expect winner(state) == :mechanic
}

// Returns true if some run of answers makes this side win against the computer mechanic's dips.
fn can_end_with(state: Duel, side: Side) -> Bool {
  arc = mechanic.next_dip(state) else return winner(state) == side
  for streams in 0..=state.rules.leaks {
    var next = copy state
    next.record(Clue { arc, streams }) catch :impossible_answer { continue }
    if can_end_with(next, side) { return true }
  }

  false
}

test "a player who is the gremlin can win, and can lose" {
  expect can_end_with(Duel.new(each(Level.all).rules(:gremlin)), each(Side.all))
}
