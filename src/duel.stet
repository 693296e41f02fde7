// The state of a duel. The leaks are never chosen: it keeps every placement that still fits.
import ./clues { Clue, fits }
import ./tube { Arc, Placement, is_placement }

pub const min_sections = 4
pub const max_sections = 20
pub const max_leaks = 4
pub const max_dips = 40          // The most that a player can ask for.
pub const max_placements = 4845  // 20 choose 4

// `bucket` is the most sections that one dip can put under water. There's a patch for each leak,
// or the mechanic could never win, but not for each section, or it could never lose.
pub data Rules { sections: Size, leaks: Size, bucket: Size, dips: u16, patches: Size }
  where min_sections <= sections <= max_sections,
    1 <= leaks <= max_leaks,
    1 <= bucket <= sections,
    leaks <= patches < sections

pub type Refusal = no_dips_left | off_the_tube | too_wide | impossible_answer

pub type Duel {
  pub readonly rules: Rules,
  pub readonly clues: List<Clue>,
  pub readonly placements: List<Placement>,  // in the order of `tube.all_placements`
}
  // Some placement always fits.
  claim @placements.size > 0

  // The placements are exactly those that fit, once each.
  claim every leaks in @placements { is_possible(leaks, @rules, @clues) }
  claim every leaks: Placement {
    if is_possible(leaks, @rules, @clues) { @placements.has(leaks) }
  }
  claim tube.has_no_repeats(@placements)
  claim @placements.size <= max_placements

  claim @clues.size <= @rules.dips
  claim every clue in @clues { fits_bucket(clue.arc, @rules) }

pub spec fn is_possible(leaks: [Int], rules: Rules, answers: [Clue]) -> Bool {
  is_placement(leaks, rules.sections, rules.leaks) and fits(leaks, answers)
}

pub spec fn fits_bucket(arc: Arc, rules: Rules) -> Bool {
  1 <= arc.first <= rules.sections
    and 1 <= arc.last <= rules.sections
    and tube.count_under_water(arc, rules.sections) <= rules.bucket
}

pub spec fn differ_only_in_dips(state: Duel, other: Duel) -> Bool {
  other.rules == (Rules { ..state.rules, dips: other.rules.dips })
    and other.clues == state.clues
    and other.placements == state.placements
}

pub fn Duel.new(rules: Rules) -> Duel {
  claim result.rules == rules and result.clues.is_empty()

  prove tube.ways_to_choose(rules.sections, rules.leaks) <= max_placements

  Duel { rules, clues: [], placements: tube.all_placements(rules.sections, rules.leaks) }
}

pub fn Duel.dips_left(self) -> Int { @rules.dips - @clues.size }

// Returns the sections that leak in some placement, in rising order.
pub fn Duel.suspects(self) -> List<Int> {
  claim tube.is_rising(result) and not result.is_empty()
  claim every section: Int {
    result.has(section)
      == any leaks: Placement { is_possible(leaks, @rules, @clues) and leaks.has(section) }
  }

  claim if @clues.is_empty() { result.size >= @rules.sections }

  prove @placements[0].has(@placements[0][0])
  suspects = tube.leaky_sections(@placements)
  prove if @clues.is_empty() { suspects.size >= @rules.sections } by {
    prove every section in 1..=@rules.sections { suspects.has(section) } by {
      first = min(section, @rules.sections - @rules.leaks + 1)
      leaks = range_list(first, first + @rules.leaks)
      prove is_possible(leaks, @rules, @clues) and leaks[section - first] == section
    }

    pigeonhole(range_list(1, @rules.sections + 1), section => section, suspects)
  }

  suspects
}

// Returns the placements that would still fit after this answer.
pub fn Duel.placements_after(self, clue: Clue) -> List<Placement> {
  claim every leaks in result { is_possible(leaks, @rules, @clues + [clue]) }
  claim every leaks: Placement {
    if is_possible(leaks, @rules, @clues + [clue]) { result.has(leaks) }
  }

  claim tube.has_no_repeats(result)
  claim if clue.streams > @rules.leaks { result.is_empty() }

  answers = @clues + [clue]
  @placements.filter(leaks => fits(leaks, answers))
}

pub fn Duel.check_dip(self, arc: Arc) {
  claim succeeds == (@clues.size < @rules.dips and fits_bucket(arc, @rules))

  if @dips_left() == 0 { fail Refusal.no_dips_left }
  if not arc.is_on_tube(@rules.sections) { fail Refusal.off_the_tube }
  if arc.width(@rules.sections) > @rules.bucket { fail Refusal.too_wide }
}

// Spends a dip, and records its answer.
pub fn Duel.record(edit self, clue: Clue) {
  claim succeeds
    == ((old @clues).size < @rules.dips
      and fits_bucket(clue.arc, @rules)
      and any leaks: Placement { is_possible(leaks, @rules, old @clues + [clue]) })
  claim if succeeds { @clues == old @clues + [clue] and @rules == old @rules }
  claim if fails { identical(self, old self) }

  @check_dip(clue.arc)
  remaining = @placements_after(clue)
  if remaining.is_empty() { fail Refusal.impossible_answer }
  @clues.push(clue)
  @placements = remaining
}

// Returns the duel as it would be after this answer, or none if that would be refused.
pub fn Duel.after(self, clue: Clue) -> Duel? {
  claim (result is not none)
    == (@clues.size < @rules.dips
      and fits_bucket(clue.arc, @rules)
      and not @placements_after(clue).is_empty())
  claim if result is some(next) {
    next.rules == @rules
      and next.clues == @clues + [clue]
      and next.placements == @placements_after(clue)
  }

  var next = copy self
  next.record(clue) catch _ { return none }
  next
}
