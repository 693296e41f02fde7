import cli
import ./levels { Level }
import ./play

// A search duel on a bicycle inner tube, between a mechanic and a gremlin.
data Options {
  level: Level = :easy,  // easy has one leak, medium two and hard three
}

Options is cli.Cli { level as "-l --level" }

fn main() -> u8 {
  options = cli.read<Options>("puncture") catch e { return cli.report(e) }
  play.run(options.level.rules(:mechanic))
  0
}
