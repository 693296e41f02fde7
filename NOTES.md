# Notes

## Rules that must always hold
1. Some placement of the leaks always fits all the answers, with at most one stream hidden, once.
2. A gremlin's answer is refused if it's impossible, and only then. A refusal costs nothing.
3. The computer gremlin gives the answer that leaves the most placements.
4. A duel ends by showing me leaks and a cover-up that explain every answer. If it says that the
   finger was never used, those leaks make exactly the streams that were answered in every dip.
5. The mechanic wins if no placement that fits has a leak outside the patches, and only then.
6. Nobody gets more dips or patches than the duel gives, or dips more than the bucket holds.
7. On either side, I can win every level, and every tube with fair dips. What `--solve` prints wins
   when I type it into the same duel. As the mechanic, with fair dips or more, following every hint
   wins, and `--solve` prints those very moves.
8. Whatever dips I ask for, a mechanic's solution never makes fewer dips than are fair.
9. A value that I give for an option is never adjusted. It's used, or else it's refused.

## Other rules
- A section has at most one leak.
- SPEC.md's "possibility" is a placement. It counts once, however many holes the finger could have
  covered.
- Bare numbers are always a dip, even after "Where do you patch?" Only `patch 12` patches.
- The mechanic may patch before the dips run out, and needn't use every patch. A section that's
  named twice takes one patch.
- Of answers that leave equally many placements, the computer gremlin picks the one that leaves the
  most with its finger still free, and then the one with the fewest streams.
- Neither computer player is random, so a tube is a puzzle that plays the same way each time.
- A dip that's refused doesn't take a mechanic's hints off the solution, and nor does a dip made
  without asking for the hint, if it's the solution's next.
- A human gremlin never says when the finger was used. The program works that out at the end.
- If every placement that the ending could show needs the cover-up, it shows the one whose highest
  leak is lowest, then its next highest, and so on.
- Ctrl-C stops the game at once, with no explanation.
- The exit code is 0 whoever wins, and 2 for a wrong option. If reading the input fails, the duel
  is abandoned and explained, and then the game reports the error and exits with 1.
- A wrong option is told the range that it has on this tube, so `--level hard --patches 2` is told
  3 to 9. A value that isn't a whole number counts as out of range.
- `--dips` is the mechanic's dips, whoever plays the mechanic.
- Every example move is one that the tube allows. A bucket of 1 section has none that wraps around.
- A count of a thousand or more has a comma, as in 3,876.
- No line is wider than 80 columns. `list` widens its columns when an entry would fill one.
- The first prompt or the solution comes within 2 seconds for a level with fair dips, and within 10
  on any tube. Later prompts come within 1.
