// Draws the tube cut at the valve and laid flat, with a row for each dip.
import ./clues { Clue, CoverUp, Story }
import ./duel { Duel }
import ./tube { Arc }

const label_width = 7

pub fn during_play(state: Duel) -> Text {
  var rows = [ruler(state)] + dip_rows(state, Story { leaks: [], cover_up: none })
  rows.push(suspects_row(state))
  rows.join("\n")
}

// Draws a dip that hasn't been answered yet.
pub fn with_open_dip(state: Duel, arc: Arc) -> Text {
  open_dip =
    row(state, "dip {state.clues.size + 1}", section => if arc.has(section) { '~' } else { '.' })
  "{during_play(state)}\n{open_dip}  how many?"
}

// Draws the dips again with the leaks in them, so that each answer can be checked by eye.
pub fn at_end(state: Duel, story: Story, patches: [Int]) -> Text {
  var rows = [ruler(state)] + dip_rows(state, story)
  rows.push(row(state, "leaks", section => if story.leaks.has(section) { '*' } else { '.' }))
  if not patches.is_empty() {
    rows.push(row(state, "patches", section => if patches.has(section) { '#' } else { '.' }))
  }

  rows.join("\n")
}

pub fn bubbles(streams: Size) -> Text {
  if streams == 0 { "no bubbles" } else { streams.with_noun("stream", "streams") }
}

fn ruler(state: Duel) -> Text {
  var line = "section".pad_end(label_width)
  for section in 1..=state.rules.sections { line.add("{section}".pad_start(3)) }
  line
}

fn row(state: Duel, label: Str, mark: fn(Int) -> Char) -> Text {
  var line = label.pad_end(label_width)
  for section in 1..=state.rules.sections { line.add("  {mark(section)}") }
  line
}

fn dip_rows(state: Duel, story: Story) -> List<Text> {
  var rows = List<Text>()
  for dip, clue in state.clues {
    marks = row(state, "dip {dip + 1}", section => dip_mark(story, dip, clue, section))
    rows.push("{marks}  {bubbles(clue.streams)}")
  }

  rows
}

fn dip_mark(story: Story, dip: Size, clue: Clue, section: Int) -> Char {
  if not clue.arc.has(section) { return '.' }
  if story.cover_up == (CoverUp { dip, hole: section }) { return 'X' }
  if story.leaks.has(section) { 'o' } else { '~' }
}

fn suspects_row(state: Duel) -> Text {
  row(state, "suspect", section => {
    leaky = state.placements.count(leaks => leaks.has(section))
    if leaky == 0 { '.' } else if leaky == state.placements.size { '!' } else { '?' }
  })
}
