// The command line, and the duel that it describes.
import cli
import ./duel { Rules }
import ./ending { Side }
import ./fair
import ./levels { Level }

const max_dips = 40

// A search duel on a bicycle inner tube, between a mechanic and a gremlin.
pub data Options {
  side: Side = :mechanic,  // the side that you play
  level: Level = :easy,    // one, two or three leaks
  dips: cli.AnyText?,      // the mechanic's dips: 1 to 40, or fair
  solve: Bool,             // print the lines that win, and don't play
}

pub Options is cli.Cli {
  side as "-s --side", level as "-l --level", dips as "--dips N"
}

pub type NumberOption = dips
pub data OutOfRange { option: NumberOption, low: Size, high: Size }

pub OutOfRange is Shown {
  fn text(self) -> LogLine {
    or_fair: LogLine = if @option == :dips { ", or fair" } else { "" }
    "--{@option.name} has to be from {@low} to {@high}{or_fair}"
  }
}

pub fn Options.rules(self) -> Rules {
  rules = @level.rules(@side)
  dips = if @dips?.text() == "fair" {
    fair.dips(rules, @side)
  } else {
    u16(read_number(:dips, @dips, 1, max_dips) else rules.dips)
  }

  Rules { ..rules, dips }
}

// Returns none if the option was left out. The numbers are read here and not by `cli`, so that any
// wrong value is told the range.
fn read_number(option: NumberOption, given: cli.AnyText?, low: Size, high: Size) -> Size? {
  if (try given).text().to_int() is some(number) and low <= number <= high { return number }
  fail OutOfRange { option, low, high }
}
