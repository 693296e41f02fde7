// Sets a number of dips that's tight, but that the player can still win with.
import ./duel { Duel, Rules }
import ./ending { Side }
import ./solution

// The computer mechanic's choices depend on how many dips it has left, so winning with some number
// says nothing about the next. That's why this plays a whole duel for each number in turn.
pub fn dips(rules: Rules, player: Side) -> u16 {
  var tried: u16 = 1
  while not mechanic_wins(Rules { ..rules, dips: tried }, player) { tried += 1 }

  match player {
    :mechanic => tried
    :gremlin => tried - 1
  }
}

fn mechanic_wins(rules: Rules, player: Side) -> Bool {
  (solution.find(Duel.new(rules), player) is not none) == (player == :mechanic)
}
