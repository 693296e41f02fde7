import cli
import io
import ./duel { Rules }
import ./ending { Side }
import ./levels { Level }
import ./play
import ./solution

// A search duel on a bicycle inner tube, between a mechanic and a gremlin.
data Options {
  side: Side = :mechanic,  // the side that you play
  level: Level = :easy,    // one, two or three leaks
  solve: Bool,             // print the lines that win, and don't play
}

Options is cli.Cli { side as "-s --side", level as "-l --level" }

fn main() -> u8 {
  // The other claims say nothing of a game that crashes. Listing the placements recurses once for
  // each section, and the computer mechanic's score is a sum over them. Both are tiny in a level.
  claim never panics except ["deep recursion", prelude.Slice.sum]

  options = cli.read<Options>("puncture") catch e { return cli.report(e) }
  rules = options.level.rules(options.side)
  if options.solve { return print_solution(rules, options.side) }
  play.run(rules, options.side)
  0
}

fn print_solution(rules: Rules, side: Side) -> u8 {
  lines = solution.lines(rules, side) else return io.report(1, "No win was found.")
  for line in lines { Console.print(line) }
  0
}
