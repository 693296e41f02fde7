import ./duel { Duel }
import ./mechanic
import ./plain_play { any_run_of_answers, dip_against_gremlin, winner }

test "the computer mechanic's dips beat the computer gremlin, so a player's can" {
  rules = each(Level.all).rules(:mechanic)
  expect winner(dip_against_gremlin(rules, mechanic.next_dip)) == :mechanic
}

test "a player who is the gremlin can win, and can lose" {
  (level, side) = (each(Level.all), each(Side.all))
  expect any_run_of_answers(Duel.new(level.rules(:gremlin)), ended => winner(ended) == side)
}
