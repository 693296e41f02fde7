import ./helpers { clue, duel_after, small_rules }

test "at first the leaks could be anywhere" {
  state = Duel.new(small_rules)
  expect state.placements.size == 15
  expect state.suspects() == [1, 2, 3, 4, 5, 6]
}

test "calm water only clears a section once the finger is spent elsewhere" {
  expect duel_after(small_rules, [clue(1, 3, 0)]).suspects() == [1, 2, 3, 4, 5, 6]
  expect duel_after(small_rules, [clue(1, 3, 0), clue(1, 3, 0)]).suspects() == [4, 5, 6]
  expect duel_after(small_rules, [clue(1, 3, 0), clue(4, 6, 1)]).placements.size == 12
}

test "a dip must be on the tube and fit the bucket" {
  state = Duel.new(small_rules)
  state.check_dip(Arc { first: 6, last: 2 })
  expect state.check_dip(Arc { first: 5, last: 2 }) fails :too_wide
  expect state.check_dip(Arc { first: 0, last: 1 }) fails :off_the_tube
  expect state.check_dip(Arc { first: 6, last: 7 }) fails :off_the_tube
}

test "the dips run out" {
  var state = duel_after(small_rules, List.filled(4, clue(1, 1, 0)))
  expect state.record(clue(2, 2, 0)) fails :no_dips_left
}

type Section = Int where 1 <= it <= 6
type Streams = Int where 0 <= it <= 3
data Step { first: Section, extra_width: Streams, streams: Streams }

// Tries the finger on each hole in each dip. Dip -1 stands for no cover-up.
fn could_explain(leaks: [Int], steps: [Step]) -> Bool {
  any finger_dip in -1..steps.size {
    any hole in leaks {
      every dip, step in steps {
        step.streams == leaks.count(
          leak => (leak - step.first).floor_mod(6) <= step.extra_width
            and (dip, leak) != (finger_dip, hole)
        )
      }
    }
  }
}

fn model_placements(steps: [Step]) -> List<Placement> {
  var found = List<Placement>()
  for low in 1..=6 {
    for high in low + 1..=6 {
      if could_explain([low, high], steps) { found.push([low, high]) }
    }
  }

  found
}

test "a duel agrees with trying every cover-up" (steps: List<Step>) {
  var state = Duel.new(Rules { ..small_rules, bucket: 4, dips: u16(steps.size) })
  var accepted = List<Step>()
  for step in steps {
    answer = clue(step.first, (step.first + step.extra_width - 1) % 6 + 1, step.streams)
    if model_placements(accepted + [step]).is_empty() {
      expect state.record(answer) fails :impossible_answer
    } else {
      state.record(answer)
      accepted.push(step)
    }

    expect state.placements.sorted() == model_placements(accepted)
    expect state.dips_left() == steps.size - accepted.size
  }
}
