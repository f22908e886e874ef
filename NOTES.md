# Notes

## Open questions
- **Should parity games that fall into parts be solved a part at a time?** SPEC.md asks for Zielonka's
  algorithm and allows exponential time, and the solver runs it on the whole game. So 100 unconnected
  games of ten states take a tenth of a second, but 1,000 take over four minutes (README.md has more
  cases). Solving each strongly connected component in turn should mend that, though not games that
  are one tangle. It would mean reworking the solver and its proof.
- **Should `check_strategy` ask only about states that play reaches?** It asks about all of the player's.
  So a strategy such as `at => moves(at)[0]` panics at a dead end that it would never meet, and checking
  even one state takes a pass over the whole game.
- **Should `Arena` also take states that aren't ordered?** SPEC.md asks for any ordered type, and that
  is what it takes, floats included. But Stet doesn't order variants or optionals, so a state has to
  say whose turn it is with a Bool or a number, and not with a `Player`.

## Rules that must always hold
1. Every state has exactly one winner.
2. If I start anywhere in my winning region and follow my strategy, nobody can beat me. I'm never
   offered a winning move where I can't force a win.
3. The checker never accepts a strategy that can be beaten from the states that I claim for it.
4. The checker accepts every solution that the solver produces, and any other strategy that wins.
5. The game that's solved is the one that I described: no state or move is dropped or made up.
6. Once my states are indexed, reachability and safety take linear time.

## Other rules
- A winning move is one that's sure to win, and needn't be the quickest. The same game always gets the
  same solution.
- States that are equal are one state, so 0.0 and -0.0 are.
- A move that's listed twice is allowed, and changes no winner.
- A game with no states is allowed, and every strategy wins from an empty region.
- `check_strategy` ignores a strategy's answers for states that play never reaches.
