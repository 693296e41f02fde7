// The inner tube: a ring of sections that are numbered from 1, some of which leak.

// The sections from `first` up to `last`. If `last` is the lower, the arc runs past the valve,
// which is between the highest section and section 1.
pub data Arc { first: Int, last: Int }

// How far it is from one section to another, counting up around the ring.
spec fn steps_around(from: Int, to: Int, sections: Int) -> Int {
  if sections > 0 { (to - from).floor_mod(sections) } else { 0 }
}

// A dip takes in the sections that you meet on a walk from its first to its last.
spec fn is_under_water(section: Int, arc: Arc, sections: Int) -> Bool {
  steps_around(arc.first, section, sections) <= steps_around(arc.first, arc.last, sections)
}

pub spec fn count_under_water(arc: Arc, sections: Int) -> Int {
  range_list(1, sections + 1).count(section => is_under_water(section, arc, sections))
}

pub fn Arc.has(self, section: Int) -> Bool {
  claim every sections: Size {
    if @is_on_tube(sections) and 1 <= section <= sections {
      result == is_under_water(section, self, sections)
    }
  }

  if @first <= @last { @first <= section <= @last } else { section >= @first or section <= @last }
}

pub fn Arc.is_on_tube(self, sections: Size) -> Bool {
  1 <= @first <= sections and 1 <= @last <= sections
}

pub fn Arc.width(self, sections: Size) -> Int {
  require @is_on_tube(sections)
  claim result == count_under_water(self, sections)

  proof count_under_water_up_to(self, sections, sections)
  if @first <= @last { @last - @first + 1 } else { sections - @first + 1 + @last }
}

// Counts one more section at a time, up to section `top`.
proof fn count_under_water_up_to(arc: Arc, sections: Size, top: Size) {
  require arc.is_on_tube(sections), top <= sections
  decreases top
  claim range_list(1, top + 1).count(section => is_under_water(section, arc, sections))
    == if arc.first <= arc.last {
      max(min(top, arc.last) - arc.first + 1, 0)
    } else {
      min(top, arc.last) + max(top - arc.first + 1, 0)
    }

  if top > 0 { count_under_water_up_to(arc, sections, top - 1) }
}

// Returns the number of streams of bubbles when the arc is dipped and no hole is covered.
pub fn Arc.leaks_inside(self, leaks: [Int]) -> Size { leaks.count(leak => @has(leak)) }

// The sections that leak, in rising order.
pub type Placement = List<Int>

pub spec fn is_rising(leaks: [Int]) -> Bool {
  every j in 0..leaks.size {
    every i in 0..j { leaks[i] < leaks[j] }
  }
}

pub spec fn is_placement(leaks: [Int], sections: Int, leak_count: Int) -> Bool {
  leaks.size == leak_count and is_rising(leaks) and every leak in leaks { 1 <= leak <= sections }
}

pub spec fn has_no_repeats(placements: [Placement]) -> Bool {
  every j in 0..placements.size {
    every i in 0..j { placements[i] != placements[j] }
  }
}

// The binomial coefficient.
pub spec fn ways_to_choose(total: Int, chosen: Int) -> Int {
  decreases max(total, 0)

  if chosen <= 0 { return 1 }
  if total <= 0 { return 0 }
  ways_to_choose(total - 1, chosen) + ways_to_choose(total - 1, chosen - 1)
}

// They come in order of their highest leak, then their next highest, and so on. The ending relies
// on that to choose among placements that all need the cover-up.
pub fn all_placements(sections: Size, leak_count: Size) -> List<Placement> {
  claim every leaks in result { is_placement(leaks, sections, leak_count) }
  claim every leaks: Placement {
    if is_placement(leaks, sections, leak_count) { result.has(leaks) }
  }

  claim has_no_repeats(result)
  claim result.size == ways_to_choose(sections, leak_count)
  claim if leak_count <= sections { result.size > 0 }

  if leak_count == 0 { return [[]] }
  if sections == 0 { return [] }

  last_is_sound = all_placements(sections - 1, leak_count)
  one_fewer = all_placements(sections - 1, leak_count - 1)
  last_leaks = one_fewer.map(others => others + [sections])
  prove every leaks: Placement {
    if is_placement(leaks, sections, leak_count) {
      last_is_sound.has(leaks) or last_leaks.has(leaks)
    }
  } by {
    if is_placement(leaks, sections, leak_count) {
      if leaks[leak_count - 1] == sections {
        others = leaks[..leak_count - 1]
        prove is_placement(others, sections - 1, leak_count - 1)
      } else {
        // The last section is sound, so this is also a placement on the shorter tube.
        prove is_placement(leaks, sections - 1, leak_count)
      }
    }
  }

  last_is_sound + last_leaks
}

// Returns the sections that leak in any of the placements, in rising order.
pub fn leaky_sections(placements: [Placement]) -> List<Int> {
  claim is_rising(result)
  claim every section: Int {
    result.has(section) == any leaks in placements { leaks.has(section) }
  }

  var sections = Set<Int>()
  for at, leaks in placements {
    invariant every section: Int {
      sections.has(section) == any earlier in placements[..at] { earlier.has(section) }
    }

    sections.extend(leaks)
  }

  sections.keys().sorted()
}
