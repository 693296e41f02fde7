// A referee that follows a whole game from what's typed and printed, a line at a time. It's written
// from README.md and NOTES.md, and imports none of the game, so that it can't share a mistake.

pub table Level | sections: Size | leaks: Size | bucket: Size | patches: Size | your_dips: Size
    | computer_dips: Size {
  easy   | 12 | 1 | 6 | 1 | 7  | 5
  medium | 16 | 2 | 6 | 3 | 9  | 7
  hard   | 20 | 3 | 8 | 5 | 11 | 9
}

pub data Limits { sections: Size, leaks: Size, bucket: Size, patches: Size, dips: Size }

pub fn Level.limits(self, dips: Size) -> Limits {
  Limits { sections: @sections, leaks: @leaks, bucket: @bucket, patches: @patches, dips }
}

// What a player types to leave. Nothing after "quit" may count.
pub const parting_lines = "list\nhint\nquit\n1\n"

data Dip { wet: List<Int>, streams: Int }
data Candidate { leaks: List<Int>, is_finger_free: Bool }

type Referee {
  limits: Limits,
  dips_left: Int,
  dips: List<Dip>,
  candidates: List<Candidate>,
  unread: Deque<Text>,
}

// The player typed each of `dips`, and then `patches`, or the parting lines if there are none.
pub fn check_mechanic_game(limits: Limits, dips: [(Int, Int)], patches: [Int], output: Str) {
  var referee = Referee.new(limits, output)
  referee.expect_board()
  for (first, last) in dips {
    referee.expect_line(referee.mechanic_prompt())
    if referee.dip_refusal(first, last) is some(refusal) {
      referee.expect_line(refusal)
      continue
    }

    wet = referee.walk(first, last)
    streams = referee.best_answer(wet)
    referee.expect_line("You dip {dip_name(first, last)}: {bubbles(streams)}.")
    referee.accept(Dip { wet, streams })
    referee.expect_board()
  }

  prompt = referee.mechanic_prompt()
  referee.expect_line(prompt)
  if patches.is_empty() {
    referee.expect_list()
    referee.expect_line(prompt)
    referee.expect_mechanic_hint()
    referee.expect_line(prompt)
  }

  referee.expect_ending(patches)
}

// The player typed each of `answers`, and then the parting lines. The computer mechanic may make
// any dip that's allowed, but has to patch as soon as that's sure to win.
pub fn check_gremlin_game(limits: Limits, answers: [Int], output: Str) {
  var referee = Referee.new(limits, output), turn = 0
  while referee.dips_left > 0 and not referee.is_cornered() {
    (first, last) = referee.allowed_dip_ahead(referee.dips.size + 5)
    wet = referee.walk(first, last)
    referee.expect_board(open_dip: wet)

    prompt = "The mechanic dips {dip_name(first, last)}. How many streams does it see?"
    loop {
      referee.expect_line(prompt)
      streams = answers.get(turn) else {
        referee.expect_list()
        referee.expect_line(prompt)
        referee.expect_gremlin_hint(wet)
        referee.expect_line(prompt)
        return referee.expect_ending(patches: [])
      }

      turn += 1
      if not referee.candidates_after(Dip { wet, streams }).is_empty() {
        referee.accept(Dip { wet, streams })
        break
      }

      referee.expect_line("Impossible! No leaks fit that answer, even with the cover-up.")
    }
  }

  referee.expect_board()
  patches = referee.numbers_ahead(0)
  referee.expect_line("The mechanic patches {named(patches)}.")
  expect patches.all(patch => referee.may_leak(patch))
  expect Set.of(patches).size == patches.size == min(referee.suspects().size, limits.patches)
  referee.expect_ending(patches)
}

fn Referee.new(limits: Limits, output: Str) -> Referee {
  var chosen: List<List<Int>> = [[]]
  for _ in 0..limits.leaks {
    chosen = chosen.flat_map(leaks => {
      tube(limits).filter(next => leaks.all(leak => leak < next)).map(next => leaks + [next])
    })
  }

  lines = output.lines()
  expect lines.all(line => line.size <= 80)
  expect output.bytes.split_where(byte => not byte.is_digit()).all(digits => digits.size <= 3)
  top = lines.find_where(line => line.starts_with("section ")) else panic("no board")
  var unread = Deque<Text>()
  for line in lines[top - 1..] { unread.push_back(line) }

  candidates = chosen.map(leaks => Candidate { leaks, is_finger_free: true })
  Referee { limits, dips_left: limits.dips, dips: [], candidates, unread }
}

fn tube(limits: Limits) -> List<Int> { List.filled_by(limits.sections, index => index + 1) }

fn Referee.walk(self, first: Int, last: Int) -> List<Int> {
  var wet: List<Int> = [first], section = first
  while section != last {
    section = section % @limits.sections + 1
    wet.push(section)
  }

  wet
}

fn Referee.dip_refusal(self, first: Int, last: Int) -> Text? {
  if @dips_left == 0 { return "There are no dips left." }
  if not (tube(@limits).has(first) and tube(@limits).has(last)) {
    return "The sections are numbered from 1 to {@limits.sections}."
  }

  if @walk(first, last).size <= @limits.bucket { return none }
  held = if @limits.bucket == 1 { "1 section" } else { "{@limits.bucket} sections" }
  "The bucket only holds {held}, counting up from the first you name."
}

fn Referee.candidates_after(self, dip: Dip) -> List<Candidate> {
  @candidates.filter_map(candidate => {
    hidden = candidate.leaks.count(leak => dip.wet.has(leak)) - dip.streams
    if hidden == 0 { return candidate }
    if hidden != 1 or not candidate.is_finger_free { return none }
    Candidate { ..candidate, is_finger_free: false }
  })
}

// The most placements, then the most with the finger free, and then the fewest streams.
fn Referee.best_answer(self, wet: [Int]) -> Int {
  scores = List.filled_by(wet.size + 1, streams => {
    left = @candidates_after(Dip { wet, streams })
    (left.size, left.count(candidate => candidate.is_finger_free), -streams)
  })

  best = scores.max() else panic("no answers")
  0 - best.2
}

fn Referee.accept(edit self, dip: Dip) {
  @candidates = @candidates_after(dip)
  expect not @candidates.is_empty()
  @dips.push(dip)
  @dips_left -= 1
}

fn Referee.may_leak(self, section: Int) -> Bool { @candidates.any(each => each.leaks.has(section)) }

fn Referee.must_leak(self, section: Int) -> Bool {
  @candidates.all(each => each.leaks.has(section))
}

fn Referee.suspects(self) -> List<Int> { tube(@limits).filter(section => @may_leak(section)) }
fn Referee.is_cornered(self) -> Bool { @suspects().size <= @limits.patches }

fn Referee.mechanic_prompt(self) -> Text {
  if @is_cornered() { return "The gremlin is cornered! Where do you patch?" }
  if @dips_left == 0 { "The bucket is dry. Where do you patch?" } else { "Dip or patch?" }
}

fn Referee.expect_line(edit self, expected: Str) { expect @unread.pop_front() == "{expected}" }

// Returns the numbers on a line that's still to be read, where the next line is 0.
fn Referee.numbers_ahead(self, line: Int) -> List<Int> {
  @unread[line].words().filter_map(word => word.trim_chars(ascii_set(",.")).to_int())
}

fn Referee.allowed_dip_ahead(self, line: Int) -> (Int, Int) {
  ends = @numbers_ahead(line)
  (first, last) = (ends[0], ends[ends.size - 1])
  expect @dip_refusal(first, last) is none
  (first, last)
}

fn Referee.row(self, label: Str, mark: fn(Int) -> Text) -> Text {
  label.pad_end(7) + tube(@limits).map(section => mark(section).pad_start(3)).join("")
}

fn Referee.marked_row(self, label: Str, marked: [Int], mark: Str) -> Text {
  @row(label, section => if marked.has(section) { mark } else { "." })
}

// `finger` is the number of a dip and a hole, or empty.
fn Referee.expect_dip_rows(edit self, leaks: [Int], finger: [Int]) {
  @expect_line("")
  @expect_line(@row("section", section => "{section}"))
  for at, dip in copy @dips {
    marks = @row("dip {at + 1}", section => {
      if not dip.wet.has(section) { return "." }
      if finger == [at + 1, section] { "X" } else if leaks.has(section) { "o" } else { "~" }
    })

    @expect_line("{marks}  {bubbles(dip.streams)}")
  }
}

fn Referee.expect_board(edit self, open_dip: [Int] = []) {
  @expect_dip_rows(leaks: [], finger: [])
  @expect_line(@row("suspect", section => {
    if @must_leak(section) { "!" } else if @may_leak(section) { "?" } else { "." }
  }))

  if not open_dip.is_empty() {
    @expect_line("{@marked_row("dip {@dips.size + 1}", open_dip, "~")}  how many?")
  }

  free = @candidates.count(candidate => candidate.is_finger_free)
  finger = match free {
    0 => "the finger is spent"
    _ if free == @candidates.size => "the finger is still free"
    else => "{free.with_commas()} with the finger still free"
  }

  fitting = @candidates.size.with_noun("placement fits", "placements fit")
  @expect_line("{fitting}, {finger}. {@dips_left.with_noun("dip", "dips")} left.")
}

fn Referee.expect_list(edit self) {
  @expect_line("The leaks could be in these sections. Brackets mean that the finger is spent.")
  entries = @candidates.map(candidate => {
    sections = candidate.leaks.map(leak => "{leak}").join("+")
    if candidate.is_finger_free { sections } else { "({sections})" }
  })

  (width, per_line) = if entries.any(entry => entry.size >= 12) { (14, 5) } else { (12, 6) }
  for line in entries.chunks(per_line) {
    @expect_line(line.map(entry => entry.pad_start(width)).join(""))
  }
}

fn Referee.expect_mechanic_hint(edit self) {
  if @is_cornered() {
    @expect_line("Patch {named(@suspects())}.")
  } else if @dips_left == 0 {
    @expect_line("It's too late, but try {named(@numbers_ahead(0))}.")
  } else {
    (first, last) = @allowed_dip_ahead(0)
    @expect_line(if first == last { "Try dip {first}." } else { "Try dip {first} {last}." })
  }
}

fn Referee.expect_gremlin_hint(edit self, wet: [Int]) {
  for streams in 0..=wet.size {
    left = @candidates_after(Dip { wet, streams })
    if left.is_empty() { continue }
    kept = left.size.with_noun("placement", "placements")
    free = left.count(candidate => candidate.is_finger_free).with_commas()
    @expect_line("Say {streams} to keep {kept}, {free} with your finger still free.")
  }
}

// Of the leaks that bear out the verdict, the first that the list gives without brackets. If they
// all have brackets, those whose highest leak is lowest.
fn Referee.leaks_to_show(self, patches: [Int]) -> List<Int> {
  is_sure = @suspects().all(suspect => patches.has(suspect))
  choices = @candidates.filter(each => each.leaks.all(leak => patches.has(leak)) == is_sure)
  if choices.first_where(each => each.is_finger_free) is some(plain) { return plain.leaks }
  choices.map(each => each.leaks).min_by(leaks => leaks.reversed()) else panic("no leaks to show")
}

// Takes the story that the sentences tell, and replays the dips with it. The board and the verdict
// have to tell the same one.
fn Referee.expect_ending(edit self, patches: [Int]) {
  told = @dips.size + Int(not patches.is_empty()) + 4
  leaks = @numbers_ahead(told)
  finger = @numbers_ahead(told + 1)
  expect leaks == @leaks_to_show(patches)
  for at, dip in @dips {
    expect dip.streams == leaks.count(leak => dip.wet.has(leak) and finger != [at + 1, leak])
  }

  @expect_dip_rows(leaks, finger)
  @expect_line(@marked_row("leaks", leaks, "*"))
  if not patches.is_empty() { @expect_line(@marked_row("patches", patches, "#")) }
  @expect_line("")
  @expect_line("The {if leaks.size == 1 { "leak was" } else { "leaks were" }} in {named(leaks)}.")
  if finger is [dip, hole] {
    expect leaks.has(hole) and @dips[dip - 1].wet.has(hole)
    @expect_line("In dip {dip}, the gremlin held its finger over section {hole} (X).")
  } else {
    @expect_line("The gremlin never used its finger.")
  }

  @expect_line(@verdict(leaks, patches))
  expect @unread.is_empty()
}

fn Referee.verdict(self, leaks: [Int], patches: [Int]) -> Text {
  if patches.is_empty() { return "The repair is abandoned." }
  if @suspects().all(suspect => patches.has(suspect)) {
    return "The tube holds. The mechanic wins!"
  }

  unpatched = leaks.filter(leak => not patches.has(leak))
  expect not unpatched.is_empty()
  "Pssss... air escapes from {named(unpatched)}. The gremlin wins!"
}

fn named(sections: [Int]) -> Text {
  var text = if sections.size == 1 { "section " } else { "sections " }
  for at, section in sections {
    if at > 0 {
      text.add(if at == sections.size - 1 { " and " } else { ", " })
    }

    text.add("{section}")
  }

  text
}

fn dip_name(first: Int, last: Int) -> Text {
  if first == last { "section {first}" } else { "sections {first} to {last}" }
}

fn bubbles(streams: Int) -> Text {
  if streams == 0 { "no bubbles" } else { streams.with_noun("stream", "streams") }
}
