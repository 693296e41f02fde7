import cli
import ./ending { Side }
import ./levels { Level }
import ./play

// A search duel on a bicycle inner tube, between a mechanic and a gremlin.
data Options {
  side: Side = :mechanic,  // the side that you play
  level: Level = :easy,    // one, two or three leaks
}

Options is cli.Cli { side as "-s --side", level as "-l --level" }

fn main() -> u8 {
  options = cli.read<Options>("puncture") catch e { return cli.report(e) }
  play.run(options.level.rules(options.side), options.side)
  0
}
