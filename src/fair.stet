// Sets a number of dips that's tight, but that the player can still win with.
import ./duel { Duel, Rules }
import ./ending { Side }
import ./solution { Solution }

pub spec fn can_be_won(rules: Rules, player: Side) -> Bool {
  any typed: Solution { solution.wins(typed, Duel.new(rules), player) }
}

pub fn dips(rules: Rules, player: Side) -> u16 {
  claim can_be_won(Rules { ..rules, dips: result }, player)

  // A mechanic has a solution with fair dips or more, and never with fewer.
  claim every asked: u16 {
    if player == :mechanic and solution.find(Rules { ..rules, dips: asked }, player) returns found {
      (found is not none) == (asked >= result)
    }
  }

  // No mechanic is shown a solution that makes fewer dips than are fair.
  claim every asked: u16 {
    if asked <= duel.max_dips
        and solution.find(Rules { ..rules, dips: asked }, player) is some(:moves(moves)) {
      moves.count(move => move is :dip(_)) >= result
    }
  }

  claim every fewer in 0..result {
    if player == :gremlin { not beats_any_gremlin(Rules { ..rules, dips: u16(fewer) }) }
  }

  claim if player == :gremlin { not can_be_won(Rules { ..rules, dips: result + 1 }, player) }

  if player == :mechanic {
    shortest = solution.shortest_win(rules)
    fair = u16(solution.dips_made(shortest))
    prove solution.wins(:moves(shortest), Duel.new(Rules { ..rules, dips: fair }), player)
    return fair
  }

  // The computer mechanic's choices depend on how many dips it has left, so winning with some
  // number says nothing about the next. That's why this plays a whole duel for each number in turn.
  var tried: u16 = 0  // The mechanic never wins with none.
  while not beats_any_gremlin(Rules { ..rules, dips: tried }) {
    // Every dip costs some placement one of its two lives, so this ends.
    invariant tried <= 2 * duel.max_placements

    tried += 1
  }

  tried - 1
}

// Returns true if the computer mechanic's moves win against every run of answers.
fn beats_any_gremlin(rules: Rules) -> Bool {
  claim result != can_be_won(rules, :gremlin)
  claim if rules.dips == 0 { not result }
  claim if rules.dips >= 2 * duel.max_placements { result }

  solution.find(rules, :gremlin) is none
}
