import cli
import io
import ./duel { Duel, Rules }
import ./ending { Side }
import ./options { Options }
import ./play { Role }
import ./solution { Solution }

spec fn is_described(rules: Rules, side: Side) -> Bool {
  any Options.rules(given) returned described { rules == described and side == given.side }
}

fn main() -> u8 {
  // The other claims say nothing of a game that crashes. Listing the placements recurses once for
  // each section, and looking for a win recurses once for each dip. Neither goes deep on any tube.
  claim never panics except ["deep recursion"]

  // The duel that's played and the one that's solved are both the one that the options describe.
  claim before play.run(played, role) { is_described(played, role.side()) }
  claim before print_solution(asked, side) { is_described(asked, side) }

  // A mechanic's hints are given the very solution that --solve would print.
  claim before play.run(played, role) {
    if role is :mechanic(found) { found == solution.find(played, :mechanic) }
  }

  given = cli.read<Options>("puncture") catch e { return cli.report(e) }
  rules = given.rules() catch e { return cli.report(cli.invalid("puncture", "{e}")) }
  if given.solve { return print_solution(rules, given.side) }
  role: Role = match given.side {
    :mechanic => :mechanic(solution.find(rules, :mechanic))
    :gremlin => :gremlin
  }

  play.run(rules, role)
  0
}

fn print_solution(rules: Rules, side: Side) -> u8 {
  claim before Solution.lines(shown) { solution.wins(shown, Duel.new(rules), side) }

  found = solution.find(rules, side) else return io.report(1, "No win was found.")
  for line in found.lines() { Console.print(line) }
  0
}
