# Notes

## Open questions about the spec
- Does a dip show how many streams of bubbles there are, or only whether there are any? The spec
  speaks of concealing "one stream", so here the answer is a count, with a stream for each leak.
- What is a "possibility"? Here it's a placement of the leaks. It counts once, however many holes
  the finger could have covered.
- When do the patches go on? Here they all go on together, and that ends the duel.

## Rules that must always hold
1. Some placement of the leaks always fits all the answers, with at most one stream hidden, once.
2. A gremlin's answer is refused if it's impossible, and only then. A refusal costs nothing.
3. The computer gremlin gives the answer that leaves the most placements.
4. The leaks and the cover-up that I'm shown at the end explain every answer.
5. The mechanic wins if no placement that fits has a leak outside the patches, and only then.
6. Nobody gets more dips or patches than the level gives, or dips more than the bucket holds.
7. I can win every level, on either side.
