import ./helpers { Dice }
import ./levels { Level }

test "the levels' fair dips are as the ticket says" {
  (level, yours, computers) = each((Level.easy, 6, 5), (Level.medium, 8, 9), (Level.hard, 10, 11))
  expect dips(level.rules(:mechanic), :mechanic) == yours
  expect dips(level.rules(:gremlin), :gremlin) == computers
}

test "fair dips can be won with, and one step tighter can't" (dice: Dice, player: Side) {
  rules = dice.rules(max_sections: 10)
  fair = dips(rules, player)
  tighter = if player == :mechanic { fair - 1 } else { fair + 1 }
  expect 1 <= fair <= 40
  expect solution.find(Duel.new(Rules { ..rules, dips: fair }), player) is not none
  expect solution.find(Duel.new(Rules { ..rules, dips: tighter }), player) is none
}
