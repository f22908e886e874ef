# Reviews

## 2027-01-07, at 36a7851
One bug, which is about time. I found no wrong answer and no panic.

### Bug: a preference to stay put takes minutes, in a game with two priorities that solves in a millisecond
The hero goes around a ring, and may wait at each odd state. They have to keep passing even states, and
they prefer to stay put, like the lift in README.md.

```stet
n = 20_000
arena = Arena<Int>.new(
  List.filled_by(n, state => state),
  _ => :hero,
  state => if state % 2 == 0 { [(state + 1) % n] } else { [state, (state + 1) % n] },
)

game = arena.parity(state => if state % 2 == 0 { 2 } else { 1 })
solution = game.solve_preferring(state => state)
```

**The right answer** is to pass over every preference and move on, within seconds. README.md says that a
clash costs a few solves, a search and "up to a fixed amount of work on second tries". It gives 9 seconds
for a million states with eight priorities, and warns of minutes only with many distinct priorities. The
same ring and preference, with the goal of reaching 0, take 0.12 s.

**What it did:** it gave the right moves, which are just those of `solve`, after these times.

| n | `solve` | `solve_preferring` |
|-|-|-|
| 2,000 | 0.1 ms | 8 s |
| 10,000 | 0.4 ms | 41 s |
| 20,000 | 1 ms | 89 s |
| 50,000 | 4 ms | 321 s |
| 100,000 | 8 ms | stopped after 500 s |

It's slow with a single preference too. Preferring only that 1 stays put took 3.6 s at 20,000 states, and
148 s at 100,000. The runs from 50,000 up were three at a time, on four cores.

### Gaps for the owner to decide
README.md or NOTES.md allows each of these, but they could hurt a user.
1. **A large game can lose nearly all its preferences, where losing one would do** (NOTES.md, question 2).
   Take a reachability game whose target is 0. The hero's 1 has the moves 0 and 2, and prefers 2. The
   rival's 2 can move to any state but 0 and itself. Every other state is the hero's, has the moves 0 and
   1, and prefers 1. Only 1's preference has to go, and with 1,000 states only that does. With 2,000
   states, 1,373 of the 1,998 are passed over, and with 100,000, 99,986 are. 1's is among them, so all the
   rest could have been made. Nothing tells the caller. So "large" can mean 2,000 states.
2. **Plain `solve` can be slow with just two priorities.** The spec allows that, but README.md's warning
   names only games with many. In the ring above, let the last state's only move be to itself. `solve`
   takes 2 s at 20,000 states, and 72 s at 100,000.
3. **With many priorities, a preference can make a quick game slow.** In a ring of 100,000 hero's states,
   each may stay or move on, and state s has priority s + 1. `solve` takes 8 ms, and preferring to stay
   put takes 154 s. I also confirmed README.md's slow game of 2,000 states, which I stopped after 270 s.

The ticket's first rule isn't kept where a preference would close a losing loop (NOTES.md, question 1).
Keeping it would give a strategy that loses, so I don't count that against the program.

### What I tried
All of it was through callers that import the package.
- 45,000 random games of up to 40 states, for all three goals, with legal, illegal and missing preferences,
  against a separate solver in Python. The winners were right, the strategies won, each state was asked
  about just where README.md says, and no preference was passed over needlessly.
- 45,000 more, joined into one arena for each goal, too large for second tries. The winners, strategies
  and asking were right. Every preference that was passed over was on a losing loop, and 2 to 5% of
  those could have been made.
- A million checks of random strategies, with and without draws, and 200,000 solutions with draws given
  to `check`. None panicked, and every solution was accepted.
- The lift with eight floors (24,576 states), preferring to stay put when idle, to always stay put, and
  to go to the nearest call. Each took under half a second, and stayed put in all 64 idle states.
- An empty game, the least and greatest Ints as priorities, and states and preferences that hold odd
  text, -0.0 or infinity. A preference that holds a NaN too.
