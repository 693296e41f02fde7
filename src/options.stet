// The command line, and the duel that it describes.
import cli
import ./duel { Rules, max_dips, max_leaks, max_sections, min_sections }
import ./ending { Side }
import ./fair
import ./levels { Level }

const max_patches = 9

// A search duel on a bicycle inner tube, between a mechanic and a gremlin.
pub data Options {
  side: Side = :mechanic,  // your side
  level: Level = :easy,    // the puzzle
  sections: cli.AnyText?,  // the tube's length: 4 to 20
  leaks: cli.AnyText?,     // 1 to 4, and fewer than the sections
  bucket: cli.AnyText?,    // the most sections in a dip: 1 to the sections
  patches: cli.AnyText?,   // the leaks to 9, and fewer than the sections
  dips: cli.AnyText?,      // 1 to 40, or fair (fair by default on a tube of your own)
  solve: Bool,             // print the lines that win, and don't play
}

pub Options is cli.Cli {
  side as "-s --side",
  level as "-l --level",
  sections as "--sections N",
  leaks as "--leaks N",
  bucket as "--bucket N",
  patches as "--patches N",
  dips as "--dips N"
}

pub type NumberOption = sections | leaks | bucket | patches | dips
pub data OutOfRange { option: NumberOption, low: Size, high: Size }

pub OutOfRange is Shown {
  fn text(self) -> LogLine {
    or_fair: LogLine = if @option == :dips { ", or fair" } else { "" }
    "--{@option.name} has to be from {@low} to {@high}{or_fair}"
  }
}

spec fn is_as_given(value: Int, given: cli.AnyText?) -> Bool {
  if given is some(word) { word.text().to_int() == value } else { true }
}

// Fails for the first option that's out of range.
pub fn Options.rules(self) -> Rules {
  // No value is adjusted.
  claim if succeeds {
    is_as_given(result.sections, @sections)
      and is_as_given(result.leaks, @leaks)
      and is_as_given(result.bucket, @bucket)
      and is_as_given(result.patches, @patches)
      and (@dips?.text() == "fair" or is_as_given(result.dips, @dips))
  }

  // Only a number of dips that the player gave can make a tube of their own unwinnable.
  claim if succeeds and @dips?.text() == "fair" { fair.can_be_won(result, @side) }
  claim if succeeds and @dips is none {
    if @sections is none and @leaks is none and @bucket is none and @patches is none {
      result == @level.rules(@side)
    } else {
      fair.can_be_won(result, @side)
    }
  }

  rules = @tube()
  if @wants_fair_dips() { return Rules { ..rules, dips: fair.dips(rules, @side) } }
  Rules { ..rules, dips: u16(read_number(:dips, @dips, 1, max_dips) else rules.dips) }
}

// Returns the rules with the level's dips.
fn Options.tube(self) -> Rules {
  level = @level.rules(@side)
  sections = read_number(:sections, @sections, min_sections, max_sections) else level.sections
  leaks = read_number(:leaks, @leaks, 1, min(max_leaks, sections - 1)) else level.leaks
  bucket = read_number(:bucket, @bucket, 1, sections) else min(level.bucket, sections)
  patches = read_number(:patches, @patches, leaks, min(max_patches, sections - 1))
    else min(2 * leaks - 1, sections - 1)
  Rules { sections, leaks, bucket, dips: level.dips, patches }
}

fn Options.wants_fair_dips(self) -> Bool {
  if @dips is some(dips) { return dips.text() == "fair" }
  @sections is not none or @leaks is not none or @bucket is not none or @patches is not none
}

// Returns none if the option was left out. The numbers are read here and not by `cli`, so that any
// wrong value is told the range.
fn read_number(option: NumberOption, given: cli.AnyText?, low: Size, high: Size) -> Size? {
  if (try given).text().to_int() is some(number) and low <= number <= high { return number }
  fail OutOfRange { option, low, high }
}
