// Finds what a player would type to win. Neither computer player is random, so a duel that's played
// out here goes the same way at the terminal.
import ./clues { Clue }
import ./commands { Move }
import ./duel { Duel, Rules }
import ./ending { Side, are_allowed, are_sure_to_win, is_cornered }
import ./gremlin
import ./mechanic
import ./tube { Arc }

// A mechanic's moves, or a gremlin's answers.
pub type Solution = moves(List<Move>) | answers(List<Size>)

pub spec fn wins(solution: Solution, state: Duel, player: Side) -> Bool {
  match solution {
    :moves(moves) => player == :mechanic and moves_win(moves, state)
    :answers(answers) => player == :gremlin and answers_win(answers, state)
  }
}

// No dip is refused, and the last move is patches that no leak can escape.
pub spec fn moves_win(moves: [Move], state: Duel) -> Bool {
  decreases moves.size

  if moves.size == 0 { return false }
  match moves[0] {
    :dip(arc) => after_dip(state, arc) is some(next) and moves_win(moves[1..], next)
    :patch(patches) =>
      moves.size == 1 and are_allowed(patches, state.rules) and are_sure_to_win(patches, state)
  }
}

// No answer is refused, and the last leaves the mechanic with no dips and no patches that win.
pub spec fn answers_win(answers: [Size], state: Duel) -> Bool {
  decreases answers.size

  if answers.size == 0 {
    return state.clues.size == state.rules.dips and not is_cornered(state)
  }

  mechanic.next_dip(state) is some(arc)
    and state.after(Clue { arc, streams: answers[0] }) is some(next)
    and answers_win(answers[1..], next)
}

// These moves win on this tube in every duel that has enough dips for them.
spec fn wins_if_they_fit(moves: [Move], rules: Rules) -> Bool {
  every enough: u16 {
    if enough >= moves.count(move => move is :dip(_)) {
      moves_win(moves, Duel.new(Rules { ..rules, dips: enough }))
    }
  }
}

pub spec fn has_dips_to_spare(state: Duel) -> Bool {
  state.rules.dips - state.clues.size >= mechanic.lives_left(state)
}

// Returns none if a mechanic has fewer dips than are fair, or no answers win for a gremlin.
pub fn find(rules: Rules, player: Side) -> Solution? {
  claim if result is some(solution) { wins(solution, Duel.new(rules), player) }
  claim every others: List<Size> {
    if player == :gremlin and answers_win(others, Duel.new(rules)) {
      result is some(:answers(answers)) and answers <= others
    }
  }

  claim if has_dips_to_spare(Duel.new(rules)) { (result is not none) == (player == :mechanic) }
  claim if rules.dips == 0 { (result is not none) == (player == :gremlin) }

  match player {
    :mechanic => :moves(try winning_moves(rules))
    :gremlin => :answers(try first_winning_answers(Duel.new(rules)))
  }
}

pub fn Solution.lines(self) -> List<Text> {
  match self {
    :moves(moves) => moves.map(move => move.line())
    :answers(answers) => answers.map(streams => "{streams}")
  }
}

// Returns the computer mechanic's moves if they win, or else the shortest solution if there are
// enough dips for it.
fn winning_moves(rules: Rules) -> List<Move>? {
  claim if result is some(moves) { moves_win(moves, Duel.new(rules)) }

  if computer_win(Duel.new(rules)) is some(moves) { return moves }
  shortest = shortest_win(rules)
  if dips_made(shortest) <= rules.dips { shortest } else { none }
}

// The computer mechanic's choices depend on how many dips it has left, so it may win sooner with
// more, or not at all. This gives it each number that a player can ask for, and returns the first
// of its wins that make the fewest dips.
pub fn shortest_win(rules: Rules) -> List<Move> { shortest_win_from(Rules { ..rules, dips: 1 }) }

// Tries these dips and more. The computer wins every tube with `max_dips`, but that isn't proved,
// so if it lost, the search would go on to its next win.
fn shortest_win_from(rules: Rules) -> List<Move> {
  proved require rules.dips <= mechanic.max_lives
  claim wins_if_they_fit(result, rules)
  claim 1 <= dips_made(result) <= mechanic.max_lives
  claim every asked: u16 {
    if rules.dips <= asked <= max(duel.max_dips, dips_made(result))
        and computer_win(Duel.new(Rules { ..rules, dips: asked })) is some(moves) {
      dips_made(result) <= dips_made(moves)
    }
  }

  one_more = Rules { ..rules, dips: rules.dips + 1 }
  moves = computer_win(Duel.new(rules)) else return shortest_win_from(one_more)
  prove every enough: u16 {
    if enough >= dips_made(moves) { moves_win(moves, Duel.new(Rules { ..rules, dips: enough })) }
  } by {
    spare_dips_do_not_matter(moves, Duel.new(rules), Duel.new(Rules { ..rules, dips: enough }))
  }

  if rules.dips >= duel.max_dips { return moves }
  later = shortest_win_from(one_more)
  if dips_made(later) < dips_made(moves) { later } else { moves }
}

pub fn dips_made(moves: [Move]) -> Size { moves.count(move => move is :dip(_)) }

// Plays the computer mechanic against the computer gremlin.
fn computer_win(state: Duel) -> List<Move>? {
  claim if result is some(moves) { moves_win(moves, state) }
  claim if result is some(moves) { dips_made(moves) <= state.dips_left() }
  claim if result is some(moves) and state.clues.is_empty() { dips_made(moves) >= 1 }
  claim if has_dips_to_spare(state) { result is not none }
  claim if state.rules.dips == 0 { result is none }

  if mechanic.can_win_now(state) { return [:patch(mechanic.choose_patches(state))] }

  arc = try mechanic.next_dip(state)
  next = after_dip(state, arc) else panic("the computer's dip is allowed, and so is its answer")
  proof mechanic.every_dip_costs_a_life(state, gremlin.answer(state, arc), next)
  [Move.dip(arc)] + try computer_win(next)
}

pub fn after_dip(state: Duel, arc: Arc) -> Duel? { state.after(gremlin.answer(state, arc)) }

// A win carries over to any duel on the same tube that has enough dips for it.
proof fn spare_dips_do_not_matter(moves: [Move], state: Duel, other: Duel) {
  require duel.differ_only_in_dips(state, other)
  decreases moves.size
  claim if moves_win(moves, state) and moves.count(move => move is :dip(_)) <= other.dips_left() {
    moves_win(moves, other)
  }

  if moves.size > 0 and moves[0] is :dip(arc) {
    // Both duels get the same answer.
    gremlin.dips_left_are_ignored(state, other, arc)
    if after_dip(state, arc) is some(next) and after_dip(other, arc) is some(other_next) {
      spare_dips_do_not_matter(moves[1..], next, other_next)
    }
  }
}

// Tries every run of answers against the computer mechanic, the smallest answers first.
fn first_winning_answers(state: Duel) -> List<Size>? {
  claim if result is some(answers) { answers_win(answers, state) }
  claim every others: List<Size> {
    if answers_win(others, state) { result is some(answers) and answers <= others }
  }

  claim if has_dips_to_spare(state) { result is none }
  claim if state.rules.dips == 0 { result is not none }

  arc = mechanic.next_dip(state) else return if mechanic.can_win_now(state) { none } else { [] }
  for streams in 0..state.rules.leaks + 1 {
    invariant every others: List<Size> {
      if answers_win(others, state) { others.size > 0 and others[0] >= streams }
    }

    next = state.after(Clue { arc, streams }) else continue
    proof mechanic.every_dip_costs_a_life(state, Clue { arc, streams }, next)
    if first_winning_answers(next) is some(rest) { return [Size(streams)] + rest }
  }

  none
}
