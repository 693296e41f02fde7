// The computer mechanic. It only looks one dip ahead, so a cunning gremlin can beat it.
import ./clues { Clue }
import ./duel { Duel, Rules, max_leaks }
import ./ending { are_allowed, are_sure_to_win, is_cornered }
import ./tube { Arc }

// No duel starts with more lives than this (see `lives`), and every dip costs one. So with this
// many dips, the computer mechanic corners any gremlin.
pub const max_lives = 2 * duel.max_placements

type SectionBits = u32  // Bit n stands for section n.

// A placement, in a form that's quick to score against each dip.
type Candidate { leaks: SectionBits, is_finger_free: Bool }
  claim @leaks.count_ones() <= max_leaks

// Returns true if there are enough patches for every suspect.
pub fn can_win_now(state: Duel) -> Bool {
  claim result == is_cornered(state)
  claim if state.clues.is_empty() { not result }

  suspects = state.suspects()
  proof ending.suspects_need_patches(suspects, state)
  prove every patches: List<Int> {
    if are_sure_to_win(patches, state) { suspects.size <= patches.size }
  } by {
    ending.suspects_need_patches(patches, state)
    if are_sure_to_win(patches, state) { pigeonhole(suspects, section => section, patches) }
  }

  suspects.size <= state.rules.patches
}

// Returns the dip whose worst answer leaves the least work, and so on down its other answers.
// Returns none when it's time to patch.
pub fn next_dip(state: Duel) -> Arc? {
  claim (result is none) == (is_cornered(state) or state.clues.size == state.rules.dips)
  claim if result is some(arc) { duel.fits_bucket(arc, state.rules) }
  claim if result is some(arc) { tells_placements_apart(state, arc) }

  if state.dips_left() == 0 or can_win_now(state) { return none }
  proof some_dip_helps(state)
  fitting = candidates(state)
  all_dips(state.rules)
    .filter(arc => tells_placements_apart(state, arc))
    .min_by(arc => work_by_answer(state, fitting, arc))
}

// Returns the suspects that leak in the most placements, in rising order.
pub fn choose_patches(state: Duel) -> List<Int> {
  claim are_allowed(result, state.rules) and not result.is_empty()
  claim if is_cornered(state) { are_sure_to_win(result, state) }

  likeliest_first =
    state.suspects().sorted_by(section => -state.placements.count(leaks => leaks.has(section)))
  patches = likeliest_first.first_items(state.rules.patches).sorted()
  prove if can_win_now(state) {
    every suspect in state.suspects() { patches.has(suspect) }
  }

  proof ending.suspects_need_patches(patches, state)
  patches
}

fn all_dips(rules: Rules) -> List<Arc> {
  claim every arc in result { duel.fits_bucket(arc, rules) }
  claim every section in 1..=rules.sections { result.has(Arc { first: section, last: section }) }

  var arcs = List<Arc>()
  for width in 1..=rules.bucket {
    for first in 1..=rules.sections {
      invariant every section in 1..=rules.sections {
        if width > 1 or section < first { arcs.has(Arc { first: section, last: section }) }
      }

      dip = Arc { first, last: (first + width - 2) % rules.sections + 1 }
      prove dip.width(rules.sections) == width
      arcs.push(dip)
    }
  }

  arcs
}

// When no dip is sure to help, a pointless one can score best. But a real one lets the gremlin
// slip.
fn tells_placements_apart(state: Duel, arc: Arc) -> Bool {
  in_first = arc.leaks_inside(state.placements[0])
  state.placements.any(leaks => arc.leaks_inside(leaks) != in_first)
}

// With more suspects than leaks, one of them is sound in the first placement. Dip just that one.
proof fn some_dip_helps(state: Duel) {
  require state.suspects().size > state.rules.leaks
  claim any arc in all_dips(state.rules) { tells_placements_apart(state, arc) }

  suspects = state.suspects()
  first = state.placements[0]
  if suspects.first_where(section => not first.has(section)) is some(section) {
    arc = Arc { first: section, last: section }
    prove arc.leaks_inside(first) == 0
    prove all_dips(state.rules).has(arc)
    prove tells_placements_apart(state, arc)
  } else {
    pigeonhole(suspects, section => section, first)
  }
}

// Two answers that are wrong for a placement rule it out, or one if its finger is spent.
spec fn lives(leaks: [Int], answers: [Clue]) -> Int {
  if not clues.fits(leaks, answers) { return 0 }
  if clues.covered_dip(leaks, answers) is none { 2 } else { 1 }
}

// A loose bound on the dips that it takes to corner any gremlin.
pub spec fn lives_left(state: Duel) -> Int {
  claim 1 <= result <= max_lives

  state.placements.sum(leaks => lives(leaks, state.clues))
}

// No answer is true of two placements that the dip tells apart, so one of them loses a life.
pub proof fn every_dip_costs_a_life(state: Duel, clue: Clue, next: Duel) {
  require next_dip(state) == clue.arc, state.after(clue) is some(after) and identical(after, next)
  claim lives_left(next) < lives_left(state)

  answers = state.clues + [clue]
  prove every leaks in state.placements { lives(leaks, answers) <= lives(leaks, state.clues) }
  prove any leaks in state.placements { clue.arc.leaks_inside(leaks) != clue.streams }
  if state.placements.first_where(leaks => clue.arc.leaks_inside(leaks) != clue.streams)
      is some(wrong) {
    prove answers[state.clues.size] == clue
    prove if clues.fits(wrong, answers) { clues.covered_dip(wrong, answers) == state.clues.size }
    prove lives(wrong, answers) < lives(wrong, state.clues)
  }

  filter_sum(state.placements, leaks => clues.fits(leaks, answers), leaks => lives(leaks, answers))
  prove next.placements == state.placements.filter(leaks => clues.fits(leaks, answers))
  prove lives_left(next) == state.placements.sum(leaks => lives(leaks, answers))
}

fn candidates(state: Duel) -> List<Candidate> {
  state.placements.map(leaks => Candidate {
    leaks: leak_bits(leaks),
    is_finger_free: clues.covered_dip(leaks, state.clues) is none,
  })
}

fn leak_bits(leaks: [Int]) -> SectionBits {
  require every leak in leaks { 1 <= leak <= duel.max_sections }
  claim result.count_ones() <= leaks.size

  var bits: SectionBits = 0
  for at, leak in leaks {
    invariant bits.count_ones() <= at

    bits |= u32(1) << leak
  }

  bits
}

fn arc_bits(arc: Arc, rules: Rules) -> SectionBits {
  var bits: SectionBits = 0
  for section in 1..=rules.sections { bits |= u32(arc.has(section)) << section }
  bits
}

// Returns the work that each answer would leave, the most first. This is Berlekamp's measure for a
// search with one lie. A placement that has needed no cover-up counts once for each later dip in
// which it could still use one, and once for never using it.
fn work_by_answer(state: Duel, fitting: [Candidate], arc: Arc) -> [Int; max_leaks + 1] {
  require fitting.size <= duel.max_placements
  claim never panics

  wet = arc_bits(arc, state.rules)
  later_dips = state.dips_left() - 1
  var work = [0; max_leaks + 1], suspects = [SectionBits(0); max_leaks + 1]
  for candidate in fitting {
    streams = (candidate.leaks & wet).count_ones()
    work[streams] += if candidate.is_finger_free { later_dips + 1 } else { 1 }
    suspects[streams] |= candidate.leaks
    if candidate.is_finger_free and streams > 0 {
      work[streams - 1] += 1
      suspects[streams - 1] |= candidate.leaks
    }
  }

  // An answer that leaves a patch for every suspect corners the gremlin. So there's no work left
  // after it, however many placements still fit.
  for streams in 0..=max_leaks {
    if suspects[streams].count_ones() <= state.rules.patches { work[streams] = 0 }
  }

  work.sort()
  work.reverse()
  work
}
