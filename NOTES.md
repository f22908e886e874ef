# Notes

## Open questions
There are none.

## Rules that must always hold
1. In a reachability, safety or parity game, every state has exactly one winner. In a game with draws,
   every state has exactly one outcome.
2. If I start anywhere in my winning region and follow my strategy, nobody can beat me. I'm never
   offered a winning move where I can't force a win.
3. The checker accepts my strategy just if it can't be beaten from the states that I claim for it. In
   a game with draws, it accepts my claim just if no play breaks it.
4. The checker accepts every solution that the solver produces.
5. The game that's solved is the one that I described: no state or move is dropped or made up.
6. Once my states are indexed, reachability and safety take linear time. So do solving and checking a
   game with draws, apart from looking states up.
7. My strategy is only ever asked about a state where it really has to move, and at most once in a
   check. That's a state that I own, that a play from my region gets to while I follow the strategy,
   and where the play isn't over. A play goes no further than a missing or illegal move.
8. If I make the best moves, nobody can beat me from a drawn state, and from a state that I win at
   distance d, I win within d moves.
9. If I make the best moves from a state that I lose at distance d, nobody can beat me in fewer than d
   moves.
10. My preferences never change who wins a state.
11. If I prefer nothing anywhere, I get just the solution that I get without a preference.
12. The package never stops me from releasing a program that uses it as README.md describes, whatever
    my type of state.

## Other rules
- In a game without draws, a winning move is one that's sure to win, and needn't be the quickest.
- The same game, with the same preferences, always gets the same solution.
- When a solution of a game with draws is rejected for a wrong state, that state's own outcome, distance
  or move is wrong. A state that's right is never named just because its neighbor is wrong.
- States that are equal are one state, so 0.0 and -0.0 are.
- A move that's listed twice is allowed, and changes no winner.
- A game with no states is allowed, and every strategy wins from an empty region.
