# Reviews

## 2027-01-07, of f477777

**No bug was found.**

### For the owner to decide
README.md or NOTES.md names both of these, so they aren't counted as bugs.

1. **An honest gremlin who wins is still often accused.** Run `--side gremlin --level medium`, and
   tell the truth about leaks in 1 and 10: 1, 1, 1, 0, 0, 0, 0. The mechanic patches 1, 2 and 10.
   The ending says that the leaks were in 3 and 10, with a finger over 3 in dip 5, and that the
   gremlin wins. The ticket "Don't accuse an honest gremlin" asks for 1 and 10, with no finger, but
   then the mechanic would win, against rule 5. This is the first open question in NOTES.md, and
   it isn't rare. Telling the truth about each placement in turn gets you accused in 1 of 12 games
   on easy, 25 of 120 on medium and 187 of 1,140 on hard. That's a third to a half of the games
   that an honest gremlin wins. It never happened in a game that the mechanic won.
2. **With more dips than are fair, the hints can lose.** With
   `--sections 12 --leaks 3 --bucket 4 --patches 9`, `--solve` wins in 2 dips. Add `--dips 3` or
   `--dips 4`, and it says `No win was found.`, though the same lines still win when they're typed
   in. So a player who asks for an easier duel can follow every hint and lose, or take it for
   unwinnable. This came up in 33 duels, on 31 of the 1,236 tubes that were tried, and on no level.

### What was tried
- 4,000 random games, on random tubes and either side, against a referee written for this review.
  It checked the answers and their ties, the refusals, boards, counts, `list`, the gremlin's hints,
  the endings, the verdicts and the width of each line. All agreed.
- `--solve` on 1,236 tubes and both sides, with fair dips, up to 2 fewer, up to 3 more, and 40.
  Every solution won when it was typed in. The slowest start or solution took 2 seconds.
- Every honest gremlin on the three levels, through pipes, a prompt at a time.
- README.md's two examples, its fair dips, and the ticket's 2, 1, 1, 2, 2. All are as they say.
- Options that are out of range, empty, repeated, huge or not UTF-8. Moves with dashes, commas,
  tabs, CRLF, huge numbers and repeats. Input that's closed, a folder or has no last line break, and
  Ctrl-C and Ctrl-D at a terminal.
- A line of 200 MB, since a line has no longest length. It took 1 second and about 600 MB.

### What's called proved
Three slips were made in a scratch copy, and `stet prove` still passed with all of them. The program
has none of them, but README.md read as if the proofs ruled them out.
- Allowed patches are ignored while there are dips left.
- With fair dips, the computer mechanic gets no dips at all.
- A gremlin's `--solve` always says `No win was found.`

## 2027-01-07, of 755d9a4

**No bug was found.** This review looked where the one above didn't.

### For the owner to decide
These are the other halves of the two gaps above. NOTES.md and README.md allow both.

1. **The mechanic also still reads "finger still free" and is then shown a cover-up.** On easy, dip
   `12 3`, `11 1`, `8 9`, `8 12`, `2 5`, `4 6` and `6`. The game says "2 placements fit, 1 with the
   finger still free", and `list` gives 7 and (10). Take the hint, `patch 7`, and the ending has a
   finger over 10. The ticket "Don't accuse an honest gremlin" calls that odd, but showing 7 would
   make the mechanic win, against rule 5. In 1,500 games on the levels, with 1 to 4 random dips and
   then the hints, the mechanic lost 189 with the finger still free, and 116 of those ended this
   way. No game that the mechanic won did.
2. **A mechanic's fair dips aren't always tight.** `--sections 8 --leaks 4 --bucket 2 --patches 7`
   gives 5 dips, but its own `--solve` uses 2: `dip 1`, `dip 1`, `patch 2 3 4 5 6 7 8`. With
   `--dips` 2, 3 or 4, `--solve` says `No win was found.`, though those lines win when they're typed
   in. The solution leaves dips unused on 372 of the 5,644 tubes: one on 347, two on 22, and three
   on 3. The numbers are the ones that the ticket's definition of fair gives.

One blemish: only the first count has a comma in "4,845 placements fit, 3876 with the finger still
free." (`--sections 20 --leaks 4`, then `dip 1`).

### What was tried
- All 5,644 tubes, on both sides, asking for a hint before each line of the solution. A mechanic's
  solution was always the hints, and every smaller number of dips found none. A gremlin found none
  with one dip more. With 40 dips, the hints always won and the gremlin never did. Singulars and
  widths were right, and the slowest solution took 3 seconds, on a busy machine.
- 6,000 random games against a build from before the last ticket, and the 3,000 of them on levels
  against one from before tubes of your own. All that's printed before the ending was the same, and
  so were the winner and every ending that still has a cover-up.
- Duels of 40 dips on the largest tube, with `hint` and `list` at each. No later prompt took more
  than 0.03 seconds. 200,000 hints in one duel took under 1 MB.
- Input that comes a byte at a time, input and output that don't block, a slow reader, and stopping
  and resuming the game. The transcript was the same each time.
- A connection that's reset in the middle of a line, and a terminal that goes away. The half line
  wasn't played, the duel was explained, and the exit code was 1. Ctrl-C stops the search for fair
  dips at once. Output to a full disk is reported, with exit code 101.
- The game piped into itself, one side's solution typed into the other, and lines that look like
  moves: `patch 1-3`, `dip 2 to 5`, `patch 3 and 4`, `dip 1,000`, wide digits, a byte-order mark
  and UTF-16.
