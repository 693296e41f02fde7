// The end of a duel: the patches go on, and the gremlin has to say where the leaks were.
import ./clues { Clue, Story, explains }
import ./duel { Duel, Rules }
import ./tube { Placement, is_placement }

pub type Side = mechanic | gremlin
pub data Ending { winner: Side, story: Story }
pub type BadPatches = too_many | off_the_tube

// A finger that hid nothing is allowed here, so that the mechanic has to beat those stories too.
pub spec fn is_credible(story: Story, state: Duel) -> Bool {
  is_placement(story.leaks, state.rules.sections, state.rules.leaks)
    and explains(story, state.clues)
}

pub spec fn are_allowed(patches: [Int], rules: Rules) -> Bool {
  patches.size <= rules.patches and every patch in patches { 1 <= patch <= rules.sections }
}

// No story at all would leave the tire flat.
pub spec fn are_sure_to_win(patches: [Int], state: Duel) -> Bool {
  every story: Story {
    if is_credible(story, state) {
      every leak in story.leaks { patches.has(leak) }
    }
  }
}

// If any story with no cover-up bears out the verdict, this one has none either, and its leaks are
// no larger. A gremlin's win is only borne out by a leak that has no patch.
pub spec fn is_plainest(story: Story, patches: [Int], state: Duel) -> Bool {
  every plain: Story {
    if is_credible(plain, state)
        and plain.cover_up is none
        and (are_sure_to_win(patches, state) or any leak in plain.leaks { not patches.has(leak) }) {
      story.cover_up is none and story.leaks <= plain.leaks
    }
  }
}

pub spec fn is_cornered(state: Duel) -> Bool {
  any patches: List<Int> {
    are_allowed(patches, state.rules) and are_sure_to_win(patches, state)
  }
}

pub fn check_patches(rules: Rules, patches: [Int]) {
  claim succeeds == are_allowed(patches, rules)

  if patches.size > rules.patches { fail BadPatches.too_many }
  if not patches.all(patch => 1 <= patch <= rules.sections) { fail BadPatches.off_the_tube }
}

// The gremlin chooses its leaks only now, so it escapes the patches if any placement does.
pub fn settle(state: Duel, patches: [Int]) -> Ending {
  claim succeeds == are_allowed(patches, state.rules)
  claim if succeeds { is_credible(result.story, state) }
  claim if succeeds { clues.is_cover_up_real(result.story, state.clues) }
  claim if succeeds { is_plainest(result.story, patches, state) }

  // The gremlin only wins by showing a leak that has no patch.
  claim if succeeds and result.winner == :gremlin {
    any leak in result.story.leaks { not patches.has(leak) }
  }

  claim if succeeds {
    (result.winner == :mechanic) == are_sure_to_win(patches, state)
  }

  check_patches(state.rules, patches)
  escapes = state.placements.filter(leaks => leaks.any(leak => not patches.has(leak)))
  if not escapes.is_empty() {
    return Ending { winner: :gremlin, story: plainest_story(escapes, state.clues) }
  }

  proof credible_leaks_are_kept(state)
  Ending { winner: :mechanic, story: plainest_story(state.placements, state.clues) }
}

// Only tells of a cover-up if all these placements need one. Of those that don't, it takes the
// smallest, which is the first that `list` gives.
fn plainest_story(placements: [Placement], answers: [Clue]) -> Story {
  proved require not placements.is_empty()
  claim placements.has(result.leaks) and result == clues.story_for(result.leaks, answers)
  claim every plain: Story {
    if placements.has(plain.leaks) and plain.cover_up is none and explains(plain, answers) {
      result.cover_up is none and result.leaks <= plain.leaks
    }
  }

  // If they all need the cover-up, the rule is to show the one whose highest leak is lowest, and so
  // on down. That's the first, since a duel keeps them in the order of `tube.all_placements`.
  honest = placements.filter(leaks => clues.covered_dip(leaks, answers) is none)
  clues.story_for(honest.min() else placements[0], answers)
}

// What `is_credible` means for an ending that says that the finger was never used: every leak under
// water made a stream, in every dip.
pub proof fn unused_finger_hides_nothing(story: Story, state: Duel) {
  require is_credible(story, state), story.cover_up is none
  claim every clue in state.clues {
    clue.streams == story.leaks.count(leak => clue.arc.has(leak))
  }
}

// What `is_plainest` means for a duel that's abandoned: with no patches, the ending only has a
// cover-up if no story can do without one.
pub proof fn no_patches_pass_over_no_story(story: Story, state: Duel) {
  require is_plainest(story, [], state)
  claim every plain: Story {
    if is_credible(plain, state) and plain.cover_up is none {
      story.cover_up is none and story.leaks <= plain.leaks
    }
  }
}

// Patches are sure to win exactly when they cover every suspect.
pub proof fn suspects_need_patches(patches: [Int], state: Duel) {
  claim are_sure_to_win(patches, state)
    == every suspect in state.suspects() { patches.has(suspect) }

  credible_leaks_are_kept(state)
  prove every leaks in state.placements { is_credible(clues.story_for(leaks, state.clues), state) }
}

// The duel has ruled out no leaks that some story could explain, so its placements are all that
// the patches have to cover.
proof fn credible_leaks_are_kept(state: Duel) {
  claim every story: Story {
    if is_credible(story, state) { state.placements.has(story.leaks) }
  } by {
    if is_credible(story, state) { clues.explained_leaks_fit(story, state.clues) }
  }
}
