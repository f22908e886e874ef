# Notes

## Open questions
None.

## Rules that must always hold
1. Every state has exactly one winner.
2. If I start anywhere in my winning region and follow my strategy, nobody can beat me. I'm never
   offered a winning move where I can't force a win.
3. The checker accepts my strategy just if it can't be beaten from the states that I claim for it.
4. The checker accepts every solution that the solver produces.
5. The game that's solved is the one that I described: no state or move is dropped or made up.
6. Once my states are indexed, reachability and safety take linear time.
7. My strategy is only ever asked about a state where it really has to move, and at most once in a
   check. That's a state that I own, that a play from my region gets to while I follow the strategy,
   and where the play isn't over. A play goes no further than a missing or illegal move.

## Other rules
- A winning move is one that's sure to win, and needn't be the quickest. The same game always gets the
  same solution.
- States that are equal are one state, so 0.0 and -0.0 are.
- A move that's listed twice is allowed, and changes no winner.
- A game with no states is allowed, and every strategy wins from an empty region.
