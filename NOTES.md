# Notes

## Rules that must always hold
1. Every state has exactly one winner, or in a game with draws exactly one outcome.
2. If I start anywhere in my winning region and follow my strategy, nobody can beat me. I'm never
   offered a winning move where I can't force a win.
3. In a game with draws, if I make the best moves, I do at least as well as my state's outcome. Nobody
   can beat me from a draw, I win within d moves from a win at distance d, and nobody can beat me in
   fewer than d moves from a loss at distance d.
4. The checker accepts every solution that the solver produces. It accepts my own strategy just if no
   play from my region beats it, or in a game with draws breaks my claim.
5. The game that's solved is the one that I described: no state or move is dropped or made up.
6. Once my states are indexed, reachability and safety take linear time. So do solving and checking a
   game with draws, apart from looking states up.
7. My strategy is only ever asked about a state where it really has to move, and at most once in a
   check. That's a state that I own, that a play from my region gets to while I follow the strategy,
   and where the play isn't over. A play goes no further than a missing or illegal move.
8. My preferences never change who wins a state, and if I prefer nothing they change nothing at all.
9. The package never stops me from releasing a program that uses it as README.md describes, whatever
   my type of state.

## Other rules
- In a game without draws, a winning move is one that's sure to win, and needn't be the quickest.
- The same game, with the same preferences, always gets the same solution, in whatever order I list
  its states.
- States that are equal are one state, so 0.0 and -0.0 are.
- A move that's listed twice is allowed, and changes no winner.
- A game with no states is allowed, and every strategy wins from an empty region.
