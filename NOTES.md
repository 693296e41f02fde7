# Notes

## Open questions about the spec
- Does a dip show how many streams of bubbles there are, or only whether there are any? The spec
  speaks of concealing "one stream", so here the answer is a count, with a stream for each leak.
- What is a "possibility"? Here it's a placement of the leaks. It counts once, however many holes
  the finger could have covered. Counting each cover-up would change the computer gremlin's answer
  to about 1 random dip in 50 on the medium level, and 1 in 12 on the hard one.
- When do the patches go on? Here they all go on together, and that ends the duel.
- Should bare numbers be patches after "Where do you patch?" Here they're always a dip, so `12`
  spends a dip or is told "There are no dips left", and only `patch 12` patches. The other way, one
  dip too many would be taken for the patches, and could lose a duel that was won.
- Should a line have a longest length? Here it has none, and takes up to about 7 times its size in
  memory, so endless input with no line break would use it all up. A limit would refuse such lines.

## Rules that must always hold
1. Some placement of the leaks always fits all the answers, with at most one stream hidden, once.
2. A gremlin's answer is refused if it's impossible, and only then. A refusal costs nothing.
3. The computer gremlin gives the answer that leaves the most placements.
4. A duel ends by showing me leaks and a cover-up that explain every answer.
5. The mechanic wins if no placement that fits has a leak outside the patches, and only then.
6. Nobody gets more dips or patches than the level gives, or dips more than the bucket holds.
7. I can win every level, on either side.

## Other rules
- A section has at most one leak.
- Of answers that leave equally many placements, the computer gremlin picks the one that leaves the
  most with its finger still free, and then the one with the fewest streams.
- Neither computer player is random, so a level is a puzzle that plays the same way each time.
- A human gremlin never says when the finger was used. The program works that out at the end, and
  says so if the leaks that it shows need no cover-up.
- The mechanic may patch before the dips run out, and needn't use every patch. A section that's
  named twice takes one patch.
- The computer mechanic patches as soon as that's sure to win.
- Quitting, or the end of the input, still shows an explanation, but nobody wins. Ctrl-C stops the
  game at once, with no explanation.
- The exit code is 0 whoever wins, and 2 for a wrong option. If reading the input fails, the duel
  is abandoned and explained, and then the game reports the error and exits with 1.
