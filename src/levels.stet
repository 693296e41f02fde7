// The levels. Their dips are tuned so that a player can win on either side, which levels.tests
// checks.
import ./duel { Rules }
import ./ending { Side }

pub table Level | sections: Size | leaks: Size | bucket: Size | patches: Size | player_dips: u16
    | computer_dips: u16 {
  easy   | 12 | 1 | 6 | 1 | 7  | 5
  medium | 16 | 2 | 6 | 3 | 9  | 7
  hard   | 20 | 3 | 8 | 5 | 11 | 9
}

pub fn Level.rules(self, player: Side) -> Rules {
  dips = match player {
    :mechanic => @player_dips
    :gremlin => @computer_dips
  }

  Rules { sections: @sections, leaks: @leaks, bucket: @bucket, dips, patches: @patches }
}
