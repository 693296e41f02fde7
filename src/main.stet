import cli
import io
import ./duel { Duel, Rules }
import ./ending { Side }
import ./options { Options }
import ./play
import ./solution { Solution }

fn main() -> u8 {
  // The other claims say nothing of a game that crashes. Listing the placements recurses once for
  // each section, and looking for a win recurses once for each dip. Neither goes deep on any tube.
  claim never panics except ["deep recursion"]

  given = cli.read<Options>("puncture") catch e { return cli.report(e) }
  rules = given.rules() catch e { return cli.report(cli.invalid("puncture", "{e}")) }
  if given.solve { return print_solution(rules, given.side) }
  play.run(rules, given.side)
  0
}

fn print_solution(rules: Rules, side: Side) -> u8 {
  claim before Solution.lines(shown) { solution.wins(shown, Duel.new(rules), side) }

  found = solution.find(Duel.new(rules), side) else return io.report(1, "No win was found.")
  for line in found.lines() { Console.print(line) }
  0
}
