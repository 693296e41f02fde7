// The computer gremlin.
import ./clues { Clue }
import ./duel { Duel }
import ./tube { Arc }

// No other answer to the same dip would leave more placements.
pub spec fn leaves_the_most(clue: Clue, state: Duel) -> Bool {
  every streams: Size {
    state.placements_after(Clue { arc: clue.arc, streams }).size
      <= state.placements_after(clue).size
  }
}

// Of the answers with fewer streams than `limit`, it's the first that leaves the most room.
spec fn is_first_best(clue: Clue, state: Duel, limit: Int) -> Bool {
  clue.streams < limit and every streams: Size {
    room = room_left(state, Clue { arc: clue.arc, streams })
    (if streams < clue.streams { room < room_left(state, clue) })
      and (if streams < limit { room <= room_left(state, clue) })
  }
}

// Returns the answer that leaves the most placements. Of those that tie, it's the one that leaves
// the most with the finger still free, and then the one with the fewest streams.
pub fn answer(state: Duel, arc: Arc) -> Clue {
  claim result.arc == arc
  claim state.placements_after(result).size > 0
  claim leaves_the_most(result, state)
  claim is_first_best(result, state, state.rules.leaks + 1)

  // The truth about any placement is a possible answer, so the best answer is possible too.
  spec truth = Clue { arc, streams: arc.leaks_inside(state.placements[0]) }
  prove duel.is_possible(state.placements[0], state.rules, state.clues + [truth])

  var best = Clue { arc, streams: 0 }
  for streams in 1..state.rules.leaks + 1 {
    invariant best.arc == arc
    invariant is_first_best(best, state, streams)
    invariant if truth.streams < streams { state.placements_after(best).size > 0 }

    candidate = Clue { arc, streams }
    if room_left(state, candidate) > room_left(state, best) { best = candidate }
  }

  best
}

// Returns how many placements the answer leaves, and how many of them need no cover-up yet.
pub fn room_left(state: Duel, clue: Clue) -> (Int, Int) {
  remaining = state.placements_after(clue)
  (remaining.size, clues.count_without_cover_up(remaining, state.clues + [clue]))
}

pub proof fn dips_left_are_ignored(state: Duel, other: Duel, arc: Arc) {
  require duel.differ_only_in_dips(state, other)
  claim answer(state, arc) == answer(other, arc)
}
