import ./clues { Clue }
import ./duel { Duel, Rules }
import ./tube { Arc }

pub const small_rules = Rules { sections: 6, leaks: 2, bucket: 3, dips: 4, patches: 3 }

pub fn clue(first: Int, last: Int, streams: Size) -> Clue {
  Clue { arc: Arc { first, last }, streams }
}

pub fn duel_after(rules: Rules, answers: [Clue]) -> Duel {
  var state = Duel.new(rules)
  for answer in answers { state.record(answer) }
  state
}

// Numbers for a test to generate. Each set of them picks a tube, and every tube can be picked.
pub data Dice { sections: u8, leaks: u8, bucket: u8, patches: u8, dips: u8 }

fn pick(roll: u8, low: Int, high: Int) -> Int { low + roll % (high - low + 1) }

pub fn Dice.rules(self, max_sections: Size = 20) -> Rules {
  sections = pick(@sections, 4, max_sections)
  leaks = pick(@leaks, 1, min(4, sections - 1))
  Rules {
    sections,
    leaks,
    bucket: pick(@bucket, 1, sections),
    patches: pick(@patches, leaks, min(9, sections - 1)),
    dips: u16(pick(@dips, 1, 40)),
  }
}
