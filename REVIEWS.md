# Reviews

## 2027-01-07, of f477777

**No bug was found.**

### For the owner to decide
README.md or NOTES.md names both of these, so they aren't counted as bugs.

1. **An honest gremlin who wins is still often accused.** Run `--side gremlin --level medium`, and
   tell the truth about leaks in 1 and 10: 1, 1, 1, 0, 0, 0, 0. The mechanic patches 1, 2 and 10.
   The ending says that the leaks were in 3 and 10, with a finger over 3 in dip 5, and that the
   gremlin wins. The ticket "Don't accuse an honest gremlin" asks for 1 and 10, with no finger, but
   then the mechanic would win, against rule 5. This is the first open question in NOTES.md, and
   it isn't rare. Telling the truth about each placement in turn gets you accused in 1 of 12 games
   on easy, 25 of 120 on medium and 187 of 1,140 on hard. That's a third to a half of the games
   that an honest gremlin wins. It never happened in a game that the mechanic won.
2. **With more dips than are fair, the hints can lose.** With
   `--sections 12 --leaks 3 --bucket 4 --patches 9`, `--solve` wins in 2 dips. Add `--dips 3` or
   `--dips 4`, and it says `No win was found.`, though the same lines still win when they're typed
   in. So a player who asks for an easier duel can follow every hint and lose, or take it for
   unwinnable. This came up in 33 duels, on 31 of the 1,236 tubes that were tried, and on no level.

### What was tried
- 4,000 random games, on random tubes and either side, against a referee written for this review.
  It checked the answers and their ties, the refusals, boards, counts, `list`, the gremlin's hints,
  the endings, the verdicts and the width of each line. All agreed.
- `--solve` on 1,236 tubes and both sides, with fair dips, up to 2 fewer, up to 3 more, and 40.
  Every solution won when it was typed in. The slowest start or solution took 2 seconds.
- Every honest gremlin on the three levels, through pipes, a prompt at a time.
- README.md's two examples, its fair dips, and the ticket's 2, 1, 1, 2, 2. All are as they say.
- Options that are out of range, empty, repeated, huge or not UTF-8. Moves with dashes, commas,
  tabs, CRLF, huge numbers and repeats. Input that's closed, a folder or has no last line break, and
  Ctrl-C and Ctrl-D at a terminal.
- A line of 200 MB, since a line has no longest length. It took 1 second and about 600 MB.

### What's called proved
Three slips were made in a scratch copy, and `stet prove` still passed with all of them. The program
has none of them, but README.md read as if the proofs ruled them out.
- Allowed patches are ignored while there are dips left.
- With fair dips, the computer mechanic gets no dips at all.
- A gremlin's `--solve` always says `No win was found.`
