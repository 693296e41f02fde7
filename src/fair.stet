// Sets a number of dips that's tight, but that the player can still win with.
import ./duel { Duel, Rules }
import ./ending { Side }
import ./mechanic
import ./solution { Solution }

pub spec fn can_be_won(rules: Rules, player: Side) -> Bool {
  any typed: Solution { solution.wins(typed, Duel.new(rules), player) }
}

// The claims for both sides are made here, and not on the helpers, so that they cover the very
// number that the options get.
pub fn dips(rules: Rules, player: Side) -> u16 {
  // Either side can win with fair dips.
  claim can_be_won(Rules { ..rules, dips: result }, player)

  // A mechanic has a solution with fair dips or more, and never with fewer.
  claim every asked: u16 {
    if player == :mechanic and solution.find(Rules { ..rules, dips: asked }, player) returns found {
      (found is not none) == (asked >= result)
    }
  }

  // A mechanic is never shown a solution that makes fewer dips than are fair.
  claim every asked: u16 {
    if asked <= duel.max_dips
        and solution.find(Rules { ..rules, dips: asked }, player) is some(:moves(moves)) {
      moves.count(move => move is :dip(_)) >= result
    }
  }

  // A gremlin can also win if the computer has fewer dips, but not if it has one more.
  claim if player == :gremlin {
    every fewer in 0..result { not beats_any_gremlin(Rules { ..rules, dips: u16(fewer) }) }
  }

  claim if player == :gremlin { not can_be_won(Rules { ..rules, dips: result + 1 }, player) }

  match player {
    :mechanic => dips_of_shortest_win(rules)
    :gremlin => fewest_dips_to_beat_any_gremlin(rules) - 1
  }
}

fn dips_of_shortest_win(rules: Rules) -> u16 {
  claim can_be_won(Rules { ..rules, dips: result }, :mechanic)

  shortest = solution.shortest_win(rules)
  made = u16(solution.dips_made(shortest))
  prove solution.wins(:moves(shortest), Duel.new(Rules { ..rules, dips: made }), :mechanic)
  made
}

// The computer mechanic's choices depend on how many dips it has left, so winning with some number
// says nothing about the next. That's why this plays a whole duel for each number in turn.
fn fewest_dips_to_beat_any_gremlin(rules: Rules) -> u16 {
  var tried: u16 = 0  // The mechanic never wins with none.
  while not beats_any_gremlin(Rules { ..rules, dips: tried }) {
    invariant tried <= mechanic.max_lives

    tried += 1
  }

  tried
}

// Returns true if the computer mechanic's moves win against every run of answers.
fn beats_any_gremlin(rules: Rules) -> Bool {
  claim result != can_be_won(rules, :gremlin)
  claim if rules.dips == 0 { not result }
  claim if rules.dips >= mechanic.max_lives { result }

  solution.find(rules, :gremlin) is none
}
