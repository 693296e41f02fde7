// Finds what a player would type to win. Neither computer player is random, so a duel that's played
// out here goes the same way at the terminal.
import ./clues { Clue }
import ./commands { Move }
import ./duel { Duel, Rules }
import ./ending { Side }
import ./gremlin
import ./mechanic

// Returns none if the hints lose, or no answers win.
pub fn lines(rules: Rules, side: Side) -> List<Text>? {
  state = Duel.new(rules)
  match side {
    :mechanic => (try hinted_win(state)).map(move => move.line())
    :gremlin => (try first_winning_answers(state)).map(streams => "{streams}")
  }
}

// Follows every hint, against the computer gremlin.
fn hinted_win(state: Duel) -> List<Move>? {
  if mechanic.can_win_now(state) { return [:patch(mechanic.choose_patches(state))] }

  arc = try mechanic.next_dip(state)
  next =
    state.after(gremlin.answer(state, arc)) else panic("the computer gremlin's answer is possible")
  [Move.dip(arc)] + try hinted_win(next)
}

// Tries every run of answers against the computer mechanic, the smallest answers first.
fn first_winning_answers(state: Duel) -> List<Size>? {
  arc = mechanic.next_dip(state) else return if mechanic.can_win_now(state) { none } else { [] }
  for streams in 0..=state.rules.leaks {
    next = state.after(Clue { arc, streams }) else continue
    if first_winning_answers(next) is some(rest) { return [Size(streams)] + rest }
  }

  none
}
