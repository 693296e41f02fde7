// What the answers say about the leaks, allowing for the gremlin's single cover-up.
import ./tube { Arc, Placement }

// A dip, and the number of streams of bubbles that the gremlin said it showed.
pub data Clue { arc: Arc, streams: Size }

// The gremlin's finger was on `hole` during one dip, which is an index into the clues.
pub data CoverUp { dip: Size, hole: Int }

// An account of what really happened.
pub data Story { leaks: Placement, cover_up: CoverUp? }

spec fn is_covered(cover_up: CoverUp?, dip: Int, leak: Int) -> Bool {
  cover_up is some(finger) and finger.dip == dip and finger.hole == leak
}

// Each leak that's under water makes a stream, unless the finger is on it.
spec fn streams_seen(story: Story, dip: Int, arc: Arc) -> Int {
  story.leaks.count(leak => arc.has(leak) and not is_covered(story.cover_up, dip, leak))
}

// Replays the dips. This is what `fits` and `story_for` are proved against.
pub spec fn explains(story: Story, clues: [Clue]) -> Bool {
  every dip, clue in clues { clue.streams == streams_seen(story, dip, clue.arc) }
}

// A cover-up is only told of if it hid something: the dip was made, and the finger was on a leak
// that was under water.
pub spec fn is_cover_up_real(story: Story, clues: [Clue]) -> Bool {
  if story.cover_up is some(finger) {
    finger.dip < clues.size and hides_a_leak(story, finger.dip, clues[finger.dip].arc)
  } else {
    true
  }
}

// Returns how many streams the answer left out. It's negative if the answer made some up.
fn Clue.hidden_streams(self, leaks: [Int]) -> Int { @arc.leaks_inside(leaks) - @streams }

// Returns the first dip in which these leaks would have made more streams than the gremlin said.
pub fn covered_dip(leaks: [Int], clues: [Clue]) -> Size? {
  clues.find_where(clue => clue.hidden_streams(leaks) > 0)
}

// Returns how many of these placements, which all fit, leave the gremlin's finger free.
pub fn count_without_cover_up(placements: [Placement], clues: [Clue]) -> Size {
  placements.count(leaks => covered_dip(leaks, clues) is none)
}

// Returns true if every answer is exact for these leaks, except that one may be a stream short.
pub fn fits(leaks: [Int], clues: [Clue]) -> Bool {
  covered = covered_dip(leaks, clues)
  every dip, clue in clues { clue.hidden_streams(leaks) == Int(covered == dip) }
}

pub fn story_for(leaks: Placement, clues: [Clue]) -> Story {
  claim result.leaks == leaks
  claim if tube.is_rising(leaks) and fits(leaks, clues) { explains(result, clues) }
  claim is_cover_up_real(result, clues)

  dip = covered_dip(leaks, clues) else return Story { leaks, cover_up: none }
  hole = leaks.first_where(leak => clues[dip].arc.has(leak))
    else panic("a hidden stream comes from a leak in the arc")
  Story { leaks, cover_up: CoverUp { dip, hole } }
}

// `fits` rules out no leaks that some cover-up could explain.
pub proof fn explained_leaks_fit(story: Story, clues: [Clue]) {
  require tube.is_rising(story.leaks), explains(story, clues)
  claim fits(story.leaks, clues)

  prove every dip in 0..clues.size {
    clues[dip].hidden_streams(story.leaks) == Int(hides_a_leak(story, dip, clues[dip].arc))
  }
}

spec fn hides_a_leak(story: Story, dip: Int, arc: Arc) -> Bool {
  story.cover_up is some(finger)
    and finger.dip == dip
    and arc.has(finger.hole)
    and story.leaks.has(finger.hole)
}
