# The Shiftiest Puncture

The Shiftiest Puncture is a search puzzle for the terminal, in which you hunt for the leaks in a
bicycle inner tube, or hide them. It's for anyone who enjoys reasoning against an opponent that
doesn't make up its mind until it has to. You take one side of a duel, and the computer takes the
other.

The tube is a ring of numbered sections, and a known number of them leak. The **mechanic** dips a
run of sections in a bucket, and sees one stream of bubbles for each leak that's under water. The
**gremlin** says how many streams there are, without ever having chosen the leaks. It may give any
answer that could still be true. In one dip it may also hold a finger over one hole, so that the
answer is one stream short. That's the *cover-up*.

A *placement* is one way that the leaks could lie, such as sections 3 and 9. It *fits* if it agrees
with every answer so far, allowing for the cover-up. The mechanic has a limited number of dips in
which to rule placements out, and then puts on all the patches at once. If any placement that fits
has a leak with no patch, the gremlin wins, so a lucky guess never works. Otherwise the mechanic
wins. The game ends by showing leaks and a cover-up that explain every answer.

## Playing a duel

Build the game, and then run it.

    stet build                              # writes tmp/main
    tmp/main                                # play the mechanic, on the easy level
    tmp/main --side gremlin --level hard

As the mechanic, type `dip 2 5` to dip sections 2 to 5, or `dip 11 2` to wrap around the ring.
Finish with all your patches on one line, as in `patch 3 9`. The game calls the gremlin *cornered*
once you have enough patches for every section that could leak. As the gremlin, type the number of
streams for each of the computer's dips. An answer that no placement fits is refused.

On either side, `list` shows the placements that fit, `hint` gives advice, `help` repeats the
instructions and `quit` gives up.

There are three levels. You get "your dips" as the mechanic, and the computer gets its own when
you're the gremlin.

| Level | Sections | Leaks | Bucket holds | Patches | Your dips | The computer's dips |
|-|-|-|-|-|-|-|
| easy | 12 | 1 | 6 | 1 | 7 | 5 |
| medium | 16 | 2 | 6 | 3 | 9 | 7 |
| hard | 20 | 3 | 8 | 5 | 11 | 9 |

### Reading the board

The board shows the tube laid flat, with a column for each section and a row for each dip. A dot
means that there's nothing to mark.

| Row | Mark | What it means |
|-|-|-|
| dip | `~` | The section was under water. |
| dip | `o` | A leak here made a stream. This is only shown at the end. |
| dip | `X` | The gremlin's finger covered a leak here. This is only shown at the end. |
| suspect | `?` | The section leaks in some of the placements that fit. |
| suspect | `!` | The section leaks in all of them. |
| leaks | `*` | The ending puts a leak here. |
| patches | `#` | The mechanic put a patch here. |

### An example

This command plays a mechanic in a hurry, on the easy level.

    printf 'dip 1 6\ndip 7 9\nlist\ndip 1 3\npatch 4\n' | tmp/main

Neither of the first two dips shows any bubbles, so the board and the list look like this:

    section  1  2  3  4  5  6  7  8  9 10 11 12
    dip 1    ~  ~  ~  ~  ~  ~  .  .  .  .  .  .  no bubbles
    dip 2    .  .  .  .  .  .  ~  ~  ~  .  .  .  no bubbles
    suspect  ?  ?  ?  ?  ?  ?  ?  ?  ?  ?  ?  ?
    12 placements fit, 3 with the finger still free. 5 dips left.
    Dip or patch?
    The leaks could be in these sections. Brackets mean that the finger is spent.
             (1)         (2)         (3)         (4)         (5)         (6)
             (7)         (8)         (9)          10          11          12

Each entry in the list is a placement. With two leaks, an entry would look like `3+9`. One in
brackets only fits if the gremlin has already used its finger. Here the leak could be in 10, 11 or
12 with no cover-up, or in any other section if the gremlin covered it when it was dipped.

The mechanic dips once more and then guesses, and the duel ends like this:

    section  1  2  3  4  5  6  7  8  9 10 11 12
    dip 1    ~  ~  ~  ~  ~  ~  .  .  .  .  .  .  no bubbles
    dip 2    .  .  .  .  .  .  ~  ~  ~  .  .  .  no bubbles
    dip 3    ~  ~  ~  .  .  .  .  .  .  .  .  .  no bubbles
    leaks    .  .  .  .  .  .  .  .  .  *  .  .
    patches  .  .  .  #  .  .  .  .  .  .  .  .

    The leak was in section 10.
    The gremlin never used its finger.
    Pssss... air escapes from section 10. The gremlin wins!

To see the same level won, run `tmp/main --solve | tmp/main`.

When it can, the ending shows leaks that need no cover-up, and takes the first that `list` gives
without brackets. That never changes who wins. If the gremlin escapes, leaks that are all patched
are passed over, and if only a cover-up gets past the patches, that's what you're shown. If you quit
or the input ends, you still get an explanation, but nobody wins.

## Tubes of your own

These options change the tube or the dips. They work on either side, with or without `--level`.

| Option | Range | If it's left out |
|-|-|-|
| `--sections` | 4 to 20 | the level's |
| `--leaks` | 1 to 4, and fewer than the sections | the level's |
| `--bucket` | 1 to the sections | the level's, or the sections if that's less |
| `--patches` | the leaks to 9, and fewer than the sections | twice the leaks less one, or the sections less one if that's less |
| `--dips` | 1 to 40, or `fair` | `fair` if any of the four above is given, else the level's |

Fair dips are tight, but you can win with them. As the mechanic, you get as many as the tube's
*shortest solution* makes. To find that, the computer plays the mechanic with each number of dips
from 1 to 40, and takes the first of its wins that make the fewest. As the gremlin, the computer
gets one less than the fewest with which no answers beat it. On the levels, `--dips fair` gives you
6, 8 and 10, and the computer 5, 9 and 11. If you give a number, the duel is played even if you
can't win it.

## Hints and solutions

A mechanic's hints are the computer mechanic's moves. If those would lose the duel, and you have
fair dips or more, the hints follow the shortest solution instead, until you make any other dip. So
with fair dips or more, following every hint wins. There are two limits:

- A cleverer player may need fewer dips than are fair.
- The hints only promise a win if you follow them from the first dip.

`--solve` prints the lines that you'd type to win, and reads nothing:

    $ tmp/main --level hard --sections 5 --solve
    dip 1
    dip 1
    dip 2
    patch 1 3 4 5

For the mechanic those are the hints. For the gremlin they're the winning answers that start with
the smallest numbers. If a mechanic has fewer dips than are fair, or no answers win for a gremlin,
it says `No win was found.` and exits with 1.

## What's proved

The compiler proves that the statements below hold in every game, on every tube, whatever is typed.

### During the duel

- Some placement of the leaks always fits all the answers, allowing for the single cover-up, and no
  answer is ever taken back.
- A gremlin's answer is refused exactly when no placement would fit it, and a refusal changes
  nothing.
- The computer gremlin answers every allowed dip, and no other answer would leave more placements.
- The gremlin is called cornered exactly when some allowed patches are sure to win. The computer
  mechanic dips until then, or until it has no dips left, and it always beats a cornered gremlin.
- A dip takes in the sections from its first, counting up around the ring, to its last. A duel never
  puts more sections under water than the bucket holds, or takes more dips or patches than its rules
  give.

### At the end

- A duel gets its ending even if you quit or the input fails, though not if the program is killed.
- The ending's leaks and cover-up explain every answer. If there's a cover-up, it's in a dip that
  was made, and over a leak that was under water. If there's none, the leaks make exactly the
  streams that were answered in every dip.
- If some leaks explain the answers with no cover-up, the ending takes those that start with the
  lowest sections, and has no cover-up. But when the gremlin wins, only leaks that escape the
  patches count, so an honest gremlin can still be told of a cover-up.
- A duel only ends without a verdict if you quit, or the input ends or fails. The verdict is on the
  patches that the mechanic named.
- The mechanic wins exactly when no leaks that explain the answers escape the patches. The gremlin
  only wins with an unpatched leak in the ending.

### Options

- Unless an option is refused, each number that you give is used as it is, in the duel that's played
  and in the one that's solved.

### Fair dips and solutions

These are proved of a duel that's played out in memory, with the same computer players. That it goes
the same way when you type it in is only tested.

- With fair dips, you can beat the computer, on either side.
- The search finds a solution for a mechanic with fair dips or more, and never with fewer. Whatever
  dips you ask for, that solution never makes fewer dips than are fair.
- When a mechanic has a solution, the hints pick its very dips, for as long as you make them, and
  after the last they go on to patches that are sure to win.
- The number that's worked out as fair for a gremlin is tight: with one dip more, the computer
  couldn't be beaten.
- A solution has no move or answer that would be refused, and it beats the computer with its last.
- If any answers win for the gremlin, the search for a solution finds the ones that start with the
  smallest numbers.

### Where the proofs stop

The proofs start from the options, and from the move or the number that was read from a line. They
don't cover the text that's printed, or how long you wait for it.

It's also proved that no input crashes the game, apart from running out of memory or stack. The
tubes are far too small for the second, but a line is read whole, however long it is.

## What's only tested

Tests check the following, but no proof covers it.

- The levels are as their table says, and each can be won on either side.
- Options are refused, or filled in when they're left out, as their table says.
- A mechanic's solution is the computer's own win if it has one, or else the first of its shortest
  with 1 to 40 dips. The last hint names the same patches as the solution.
- The hints are the computer mechanic's once you've made any other dip, or if there's no solution.
- The duel gets the very number of dips that was worked out as fair, and `--solve` prints a solution
  whenever the search would find one.
- The prompts and the solution come in time (test/largest.sh).
- Your lines are read correctly, including `quit`, and a move is played just once.
- The patches that you type are always taken, if they're allowed.
- All that's printed is right: the answers, the board, the list, the hints, the ending's sentences
  and the solution's lines.
- The ending's leaks come first in `list`'s order, and it takes the right ones if it needs a
  cover-up.
- The computer mechanic picks the dips that it should, and patches the likeliest sections when it
  can't be sure to win. The computer gremlin breaks ties as NOTES.md says.

A referee in src/referee.tests, which shares no code with the game, follows generated games on every
level, on generated tubes and on either side, and checks each printed line from the first board to
the verdict. slow/every_tube.sh solves all 5,644 tubes on both sides with fair dips, and types each
solution in. It also checks that a mechanic's solution uses every fair dip.

## Working on the game

Start with src/main.stet and src/play.stet, which runs a duel. A module's own tests are beside it,
and the tests that play whole games are in src/games/, with a file for each subject. NOTES.md has
the rules that must always hold. These two commands check a change:

    stet prove --thorough
    stet test --thorough --scripts
