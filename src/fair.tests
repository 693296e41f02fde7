import ./helpers { Dice }
import ./levels { Level }

test "each level has its fair dips, for you and for the computer" {
  (level, yours, computers) = each((Level.easy, 6, 5), (Level.medium, 8, 9), (Level.hard, 10, 11))
  expect dips(level.rules(:mechanic), :mechanic) == yours
  expect dips(level.rules(:gremlin), :gremlin) == computers
}

test "fair dips can be won with, and one step tighter can't" (dice: Dice, player: Side) {
  rules = dice.rules(max_sections: 10)
  fair = dips(rules, player)
  tighter = if player == :mechanic { fair - 1 } else { fair + 1 }
  expect 1 <= fair <= 40
  expect solution.find(Rules { ..rules, dips: fair }, player) is not none
  expect solution.find(Rules { ..rules, dips: tighter }, player) is none
}

fn every_tube(sections: Size) -> List<Rules> {
  var tubes = List<Rules>()
  for leaks in 1..=min(4, sections - 1) {
    for bucket in 1..=sections {
      for patches in leaks..sections {
        tubes.push(Rules { sections, leaks, bucket, patches, dips: 0 })
      }
    }
  }

  tubes
}

test "on every short tube, a mechanic has a solution with fair dips or more, and none makes fewer" {
  set_time_limit(120s)

  for rules in every_tube(each(4..=8)) {
    fair = dips(rules, :mechanic)
    for asked in 1..=40 {
      found = solution.find(Rules { ..rules, dips: u16(asked) }, :mechanic)
      expect (found is not none) == (asked >= fair)
      if found is some(:moves(moves)) {
        expect fair <= moves.count(move => move is :dip(_)) <= asked
      }
    }
  }
}
