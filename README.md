# The Shiftiest Puncture

A search duel on a bicycle inner tube. The **mechanic** dips part of the tube in a bucket and counts
the streams of bubbles, one for each leak. The **gremlin** answers each dip without ever having chosen
the leaks, and in one dip it may hold a finger over one hole. Then the patches go on. If the answers
leave any place for an unpatched leak, the gremlin wins, so a lucky guess never works. The game ends
by showing leaks and a cover-up that explain every answer.

## Playing

    stet build                              # writes tmp/main
    tmp/main                                # play the mechanic, on the easy level
    tmp/main --side gremlin --level hard

As the mechanic, type `dip 2 5`, or `dip 11 2` to wrap around the ring, and finish with all your
patches on one line, as in `patch 3 9`. As the gremlin, type the number of streams. Either side can
type `list`, `hint`, `help` or `quit`.

| Level | Sections | Leaks | Bucket holds | Patches | Your dips | The computer's dips |
|-|-|-|-|-|-|-|
| easy | 12 | 1 | 6 | 1 | 7 | 5 |
| medium | 16 | 2 | 6 | 3 | 9 | 7 |
| hard | 20 | 3 | 8 | 5 | 11 | 9 |

A mechanic in a hurry, `printf 'dip 1 6\ndip 7 9\ndip 1 3\npatch 4\n' | tmp/main`, ends like this:

    section  1  2  3  4  5  6  7  8  9 10 11 12
    dip 1    ~  ~  ~  ~  X  ~  .  .  .  .  .  .  no bubbles
    dip 2    .  .  .  .  .  .  ~  ~  ~  .  .  .  no bubbles
    dip 3    ~  ~  ~  .  .  .  .  .  .  .  .  .  no bubbles
    leaks    .  .  .  .  *  .  .  .  .  .  .  .
    patches  .  .  .  #  .  .  .  .  .  .  .  .

    The leak was in section 5.
    In dip 1, the gremlin held its finger over section 5 (X).
    Pssss... air escapes from section 5. The gremlin wins!

## What's proved

- Some placement of the leaks always fits all the answers, allowing for the single cover-up.
- An answer to an allowed dip is refused exactly when no placement would fit it, and a refusal
  changes nothing.
- The computer gremlin's answer is possible, and no other would leave more placements.
- The leaks and the cover-up that are chosen for the ending explain every answer.
- The gremlin only wins with an unpatched leak, and the mechanic only when no leaks that explain the
  answers escape the patches.
- A duel never takes more dips or patches than its rules give, or a dip wider than the bucket.

## What's only tested

- Which sections a dip covers, and how wide it is. The proofs above take both as given.
- Reading your lines, and all that's printed: the board, the suspects, the hints and the ending.
- The computer mechanic's choices, and how the computer gremlin breaks ties.
- That every level can be won on either side.
