import ./clues { Clue }
import ./duel { Duel, Rules }
import ./tube { Arc }

pub const small_rules = Rules { sections: 6, leaks: 2, bucket: 3, dips: 4, patches: 3 }

pub fn clue(first: Int, last: Int, streams: Size) -> Clue {
  Clue { arc: Arc { first, last }, streams }
}

pub fn duel_after(rules: Rules, answers: [Clue]) -> Duel {
  var state = Duel.new(rules)
  for answer in answers { state.record(answer) }
  state
}
