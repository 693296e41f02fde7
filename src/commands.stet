// Parses the mechanic's moves and the gremlin's answers. Whether one is allowed is for the duel to
// say.
import ./tube { Arc }

pub type Move = dip(Arc) | patch(List<Int>)

// The line has been trimmed and put in lower case. The word "dip" may be left out.
pub fn parse_move(line: Str) -> Move? {
  if line.strip_prefix("patch") is some(rest) { return :patch(try parse_patches(rest)) }
  :dip(try parse_arc(line.trim_prefix("dip")))
}

pub fn parse_streams(line: Str) -> Size? { Size.of(try line.to_int()) }

// Writes a move as the mechanic would type it.
pub fn Move.line(self) -> Text {
  match self {
    :dip(arc) if arc.first == arc.last => "dip {arc.first}"
    :dip(arc) => "dip {arc.first} {arc.last}"
    :patch(sections) => "patch {sections.map(section => "{section}").join(" ")}"
  }
}

// Reads "3 8", "3-8" or just "3".
fn parse_arc(text: Str) -> Arc? {
  if text.cut('-') is (first, some(last)) {
    return Arc { first: try first.trim().to_int(), last: try last.trim().to_int() }
  }

  match try parse_numbers(text) {
    [section] => Arc { first: section, last: section }
    [first, last] => Arc { first, last }
    else => none
  }
}

// A bare "patch" isn't a move, since it would throw the duel away.
fn parse_patches(text: Str) -> List<Int>? {
  var sections = (try parse_numbers(text)).sorted()
  sections.dedup()
  if sections.is_empty() { none } else { sections }
}

fn parse_numbers(text: Str) -> List<Int>? {
  var numbers = List<Int>()
  for word in text.replace(",", " ").words() { numbers.push(try word.to_int()) }
  numbers
}
