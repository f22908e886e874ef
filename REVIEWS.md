# Reviews

## 2027-01-07, at 36a7851
One bug, which is about time. I found no wrong answer and no panic.

### Bug: a preference to stay put takes minutes, in a game with two priorities that solves in a millisecond
The hero goes around a ring, and may wait at each odd state. They have to keep passing even states, and
they prefer to stay put, like the lift in README.md.

```stet
n = 20_000
arena = Arena<Int>.new(
  List.filled_by(n, state => state),
  _ => :hero,
  state => if state % 2 == 0 { [(state + 1) % n] } else { [state, (state + 1) % n] },
)

game = arena.parity(state => if state % 2 == 0 { 2 } else { 1 })
solution = game.solve_preferring(state => state)
```

**The right answer** is to pass over every preference and move on, within seconds. README.md says that a
clash costs a few solves, a search and "up to a fixed amount of work on second tries". It gives 9 seconds
for a million states with eight priorities, and warns of minutes only with many distinct priorities. The
same ring and preference, with the goal of reaching 0, take 0.12 s.

**What it did:** it gave the right moves, which are just those of `solve`, after these times.

| n | `solve` | `solve_preferring` |
|-|-|-|
| 2,000 | 0.1 ms | 8 s |
| 10,000 | 0.4 ms | 41 s |
| 20,000 | 1 ms | 89 s |
| 50,000 | 4 ms | 321 s |
| 100,000 | 8 ms | stopped after 500 s |

It's slow with a single preference too. Preferring only that 1 stays put took 3.6 s at 20,000 states, and
148 s at 100,000. The runs from 50,000 up were three at a time, on four cores.

### Gaps for the owner to decide
README.md or NOTES.md allows each of these, but they could hurt a user.
1. **A large game can lose nearly all its preferences, where losing one would do** (NOTES.md, question 2).
   Take a reachability game whose target is 0. The hero's 1 has the moves 0 and 2, and prefers 2. The
   rival's 2 can move to any state but 0 and itself. Every other state is the hero's, has the moves 0 and
   1, and prefers 1. Only 1's preference has to go, and with 1,000 states only that does. With 2,000
   states, 1,373 of the 1,998 are passed over, and with 100,000, 99,986 are. 1's is among them, so all the
   rest could have been made. Nothing tells the caller. So "large" can mean 2,000 states.
2. **Plain `solve` can be slow with just two priorities.** The spec allows that, but README.md's warning
   names only games with many. In the ring above, let the last state's only move be to itself. `solve`
   takes 2 s at 20,000 states, and 72 s at 100,000.
3. **With many priorities, a preference can make a quick game slow.** In a ring of 100,000 hero's states,
   each may stay or move on, and state s has priority s + 1. `solve` takes 8 ms, and preferring to stay
   put takes 154 s. I also confirmed README.md's slow game of 2,000 states, which I stopped after 270 s.

The ticket's first rule isn't kept where a preference would close a losing loop (NOTES.md, question 1).
Keeping it would give a strategy that loses, so I don't count that against the program.

### What I tried
All of it was through callers that import the package.
- 45,000 random games of up to 40 states, for all three goals, with legal, illegal and missing preferences,
  against a separate solver in Python. The winners were right, the strategies won, each state was asked
  about just where README.md says, and no preference was passed over needlessly.
- 45,000 more, joined into one arena for each goal, too large for second tries. The winners, strategies
  and asking were right. Every preference that was passed over was on a losing loop, and 2 to 5% of
  those could have been made.
- A million checks of random strategies, with and without draws, and 200,000 solutions with draws given
  to `check`. None panicked, and every solution was accepted.
- The lift with eight floors (24,576 states), preferring to stay put when idle, to always stay put, and
  to go to the nearest call. Each took under half a second, and stayed put in all 64 idle states.
- An empty game, the least and greatest Ints as priorities, and states and preferences that hold odd
  text, -0.0 or infinity. A preference that holds a NaN too.

## 2027-01-07, second review, at 33d97fd
Two bugs, both of which stop a program that imports the package from being released. I found no wrong
answer and no panic. The code hasn't changed since the review above, so its bug still stands.

To see either one, make a project with `stet new app tool`, delete its sample's rules and tests, and run
`stet add PATH_TO_THIS_FOLDER local/games`, as README.md says. Put the program in src/main.stet, and run
`stet release`. Both happen with an empty cache too. The package's own `stet release` passes, as does its
gate, so neither shows them.

### Bug 1: a program that calls `solve_preferring` can't be released
```stet
import local/games { Arena }

fn main() {
  arena = Arena<Int>.new([0, 1, 2], _ => :hero, _ => [0, 1, 2])
  solution = arena.safety(state => state != 2).solve_preferring(state => state)
  Console.print("{solution.winning_move(1) else -1}")
}
```

**The right answer** is a release that prints 1. SPEC.md asks for "a package that other programs import",
and this program makes no claim of its own. With `solve()` in place of the preference, it's released.

**What it did:** it built no release.

```
release: FAILED: 2 claims aren't proved (deps/local.games/games.stet:235, deps/local.games/src/proofs/preferences.stet:198).
```

`stet prove` fails in the same way, with or without `--thorough`, and it did for all 24 types of state
that I tried with a preference. **examples/lift.stet can't be released either,** once it's copied to a
project of its own. `stet run` and `stet build` work, so a user only finds out when they come to prove or
ship. `stet prove deps` passes there, but the release still fails after it.

### Bug 2: a program whose states are 3 by 3 boards can't be released, nor can some with other types
```stet
import local/games { Arena }

type Board = [[u8; 3]; 3]

fn main() {
  empty: Board = [[0; 3]; 3]
  arena = Arena<Board>.new([empty], _ => :hero, board => [board])
  Console.print("{arena.safety(_ => true).solve().region(:hero).size}")
}
```

**The right answer** is a release that prints 1. SPEC.md allows "states of any ordered type", and so does
README.md. It says that other types "have no proof here", but not that they may be refused. With a flat
board, `[u8; 9]`, the program is released.

**What it did:** it ran correctly under `stet run`, but built no release.

```
release: FAILED: the claim at deps/local.games/games.stet:424 isn't proved.
```

I tried `stet prove` on 31 types, with no preference, and it failed at that line for seven. A user couldn't
guess which: `List<List<Int>>` passes, but a record that holds one and a Bool doesn't.
- `[[u8; 3]; 3]`, `[i8; 64]` and `List<F64>`
- a record of a `[[u8; 3]; 3]` and a Bool
- a record of a `List<List<Int>>` and a Bool
- a record of a `List<Int>`, a Text and a Bool
- a record of an Int and a list of such records, which also fails at games.stet:435

### What else I tried
All of these were right.
- README.md's first program and the other two examples, in projects of their own. They ran and proved, as
  did callers whose functions have effects, or would panic where they aren't asked.
- Nim with five heaps (430,048 states), against the known rule, with and without draws.
- Time, for reachability and safety with clashing preferences, which test/growth.stet doesn't cover. I ran
  42 games, with hubs, trees and repeated moves, at 25,000 and 400,000 states, with three preferences each.
  None took over 1.5 s, and every solution was accepted.
- A line of 30 million states with draws, explored, solved, checked and beaten in 18 s. A game of 6,000
  states with every possible move, solved with preferences and checked for all three goals in 8 s.
- Checking a solution against a game with more states, fewer, none or another goal. A NaN in a region and
  as a strategy's move. Sixteen tasks that solve games on one arena.
