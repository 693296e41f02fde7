import cli
import ./ending { Side }
import ./levels { Level }
import ./play

// A search duel on a bicycle inner tube, between a mechanic and a gremlin.
data Options {
  side: Side = :mechanic,  // the side that you play
  level: Level = :easy,    // one, two or three leaks
}

Options is cli.Cli { side as "-s --side", level as "-l --level" }

fn main() -> u8 {
  // The other claims say nothing of a game that crashes. Listing the placements recurses once for
  // each section, and the computer mechanic's score is a sum over them. Both are tiny in a level.
  claim never panics except ["deep recursion", prelude.Slice.sum]

  options = cli.read<Options>("puncture") catch e { return cli.report(e) }
  play.run(options.level.rules(options.side), options.side)
  0
}
