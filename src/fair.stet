// Sets a number of dips that's tight, but that the player can still win with.
import ./duel { Duel, Rules }
import ./ending { Side }
import ./solution { Solution }

pub spec fn can_be_won(rules: Rules, player: Side) -> Bool {
  any typed: Solution { solution.wins(typed, Duel.new(rules), player) }
}

pub fn dips(rules: Rules, player: Side) -> u16 {
  claim can_be_won(Rules { ..rules, dips: result }, player)
  claim every fewer in 0..result {
    not mechanic_wins(Rules { ..rules, dips: u16(fewer) }, player)
  }

  claim if player == :gremlin { not can_be_won(Rules { ..rules, dips: result + 1 }, player) }

  // More dips never cost a mechanic its solution.
  claim every asked: u16 {
    if player == :mechanic and asked >= result {
      solution.find(Rules { ..rules, dips: asked }, player) is not none
    }
  }

  // No mechanic is shown a solution that makes fewer dips than are fair.
  claim every asked: u16 {
    if asked <= duel.max_dips
        and solution.find(Rules { ..rules, dips: asked }, player) is some(:moves(moves)) {
      moves.count(move => move is :dip(_)) >= result
    }
  }

  match player {
    :mechanic => u16(solution.dips_made(solution.shortest_win(rules)))
    :gremlin => fewest_to_beat_any_gremlin(rules) - 1
  }
}

// The computer mechanic's choices depend on how many dips it has left, so winning with some number
// says nothing about the next. That's why this plays a whole duel for each number in turn.
fn fewest_to_beat_any_gremlin(rules: Rules) -> u16 {
  var tried: u16 = 0  // The mechanic never wins with none.
  while not mechanic_wins(Rules { ..rules, dips: tried }, :gremlin) {
    // Every dip costs some placement one of its two lives, so this ends.
    invariant tried <= 2 * duel.max_placements

    tried += 1
  }

  tried
}

// Returns true if the computer mechanic's moves win, either as hints or against every run of
// answers.
fn mechanic_wins(rules: Rules, player: Side) -> Bool {
  claim if player == :mechanic and result { can_be_won(rules, player) }
  claim if player == :gremlin { result != can_be_won(rules, player) }
  claim if rules.dips == 0 { not result }
  claim if rules.dips >= 2 * duel.max_placements { result }

  (solution.find(rules, player) is not none) == (player == :mechanic)
}
