fn rules_for(arguments: Str) -> Rules {
  cli.parse<Options>("puncture", arguments.words().list()).rules()
}

test "with no tube of your own, the rules are the level's" {
  (level, side) = (each(Level.all), each(Side.all))
  expect rules_for("--level {level.name} --side {side.name}") == level.rules(side)
}

test "the ends of each range are taken as they're given" {
  expect rules_for("--sections 4 --leaks 1 --bucket 1 --patches 1 --dips 1")
    == Rules { sections: 4, leaks: 1, bucket: 1, patches: 1, dips: 1 }
  expect rules_for("--sections 20 --leaks 4 --bucket 20 --patches 9 --dips 40")
    == Rules { sections: 20, leaks: 4, bucket: 20, patches: 9, dips: 40 }
}

test "what's left out follows the level and the leaks, as far as the sections allow" {
  expect rules_for("--level hard --leaks 4 --dips 3")
    == Rules { sections: 20, leaks: 4, bucket: 8, patches: 7, dips: 3 }
  expect rules_for("--level hard --sections 4 --dips 3")
    == Rules { sections: 4, leaks: 3, bucket: 4, patches: 3, dips: 3 }
}

test "any option for the tube makes the dips fair, even with the level's own value" {
  option = each("--sections 16", "--leaks 2", "--bucket 6", "--patches 3")
  expect rules_for("--level medium {option}").dips == 8
  expect rules_for("--level medium --side gremlin {option}").dips == 9
}
