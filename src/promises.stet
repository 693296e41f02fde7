// The terms in which play.run makes its claims. Some of them look back at the calls that it's made.
import ./clues { Clue, Story }
import ./commands
import ./duel { Duel, Rules }
import ./ending { Side }
import ./gremlin
import ./mechanic
import ./messages

// No answer has been taken back.
pub spec fn has_every_answer(state: Duel) -> Bool {
  every Duel.record(recorded, _) returned _ { recorded.clues.is_prefix_of(state.clues) }
}

// There's only one duel, and this is how it stands.
pub spec fn is_the_duel(state: Duel, rules: Rules) -> Bool {
  state.rules == rules and has_every_answer(state)
}

// The computer gremlin's answer leaves the most placements. The computer mechanic doesn't dip once
// it's sure to win.
pub spec fn computer_plays_well(clue: Clue, state: Duel, player: Side) -> Bool {
  match player {
    :mechanic => gremlin.leaves_the_most(clue, state)
    :gremlin => not ending.is_cornered(state)
  }
}

// The story explains every answer, and only tells of a cover-up that hid something and that the
// ending can't do without.
pub spec fn is_true_ending(story: Story, patches: [Int], state: Duel) -> Bool {
  ending.is_credible(story, state)
    and clues.is_cover_up_real(story, state.clues)
    and ending.is_plainest(story, patches, state)
    and ending.are_allowed(patches, state.rules)
}

// These are the patches that the mechanic named, whoever plays it.
pub spec fn were_named(patches: [Int], player: Side) -> Bool {
  match player {
    :mechanic => last commands.parse_move returned some(:patch(patches))
    :gremlin => last mechanic.choose_patches returned patches
  }
}

// The verdict is about the leaks and the patches that were shown, and it names the right winner.
pub spec fn is_true_verdict(winner: Side, story: Story, patches: [Int], player: Side) -> Bool {
  any messages.explanation(state, shown_story, shown_patches) returned _ {
    story == shown_story
      and patches == shown_patches
      and (winner == :mechanic) == ending.are_sure_to_win(patches, state)
      and (winner == :gremlin) == any leak in story.leaks { not patches.has(leak) }
      and if player == :gremlin { (winner == :mechanic) == ending.is_cornered(state) }
  }
}
