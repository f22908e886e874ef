# games
This package works out who can force a win in a two-player game, and which moves win it. You describe
the game's states, whose turn it is at each, and the moves between them. The goal can be to reach a
target, to stay safe forever, or to meet a parity condition, and a game can also have draws. You could
use it to give a puzzle a perfect opponent, or to synthesise a controller that copes with any input. It
also checks strategies of your own, and shows a play that beats one that's wrong.

## Solve a game
Make a project, and add the package to it. Write the path of this folder in place of `PATH_TO_GAMES`.

```sh
stet new stones tool empty
cd stones
stet add PATH_TO_GAMES local/games
```

Put this program in src/main.stet. The two players are called the hero and the rival, and an *arena*
holds the states and their moves.

```stet
import local/games { Arena, Player }

// Take one or two stones in turn. Whoever can't move loses.
data Position { stones: Int, is_heros_turn: Bool }
Position is Ordered

fn owner(at: Position) -> Player { if at.is_heros_turn { :hero } else { :rival } }

fn moves(at: Position) -> List<Position> {
  left = [at.stones - 1, at.stones - 2].filter(stones => stones >= 0)
  left.map(stones => Position { stones, is_heros_turn: not at.is_heros_turn })
}

fn main() {
  start = Position { stones: 7, is_heros_turn: true }
  arena = Arena.explore([start], owner, moves)
  game = arena.reachability(at => at.stones == 0 and not at.is_heros_turn)

  solution = game.solve()
  if solution.winning_move(start) is some(next) { Console.print("leave {next.stones}") }

  // Is it enough to always take as many as you can?
  game.check_strategy(:hero, [start], at => copy moves(at).last()) catch :beaten(defeat) {
    Console.print("no: {defeat.play.map(at => at.stones)}")
  }
}
```

Run it with `stet run`, and it prints:

```text
leave 6
no: [7, 5, 3, 1, 0]
```

So the hero wins from seven stones by leaving six. Always taking as many as you can isn't enough, and
the second line is a play that beats it.

There are three more programs in examples/. stones.stet and noughts_and_crosses.stet are perfect
opponents, and lift.stet synthesises a lift controller that answers every call.

## What's proved, and what's only tested
**The solvers' answers are proved.** The game that's solved is the one that you described. `solve` always
finishes, never panics, and gives each state a winner whose strategy wins against any opponent. In a game
with draws, it gives each state its right outcome and best move. If you say which moves you prefer, each
state keeps its winner, whose strategy still wins. None of that rests on a check as it runs.

**A verdict on a strategy is checked on every call.** The search for a play that beats a strategy isn't
proved, but a small proved function confirms its verdict. The call would panic rather than give a wrong one.

**It's only tested** that such a check always gives a verdict, that building a game doesn't panic, and that
solving with preferences finishes and doesn't panic. Tests and measurements are also all that back the
running times, the choice among preferences that clash, and the promise that your program can be released.

The [last section](#the-proofs-and-tests-in-detail) has the details. If your game has thousands of states,
read the warnings under [Preferences](#preferences) and [Speed](#speed).

## The rules
The players, `:hero` and `:rival`, move a token around the arena, and the owner of its state chooses the
next move. Each of these goals is the hero's, and the rival wins every play that the hero doesn't. So every
state has exactly one winner.

| Goal | The hero wins if | The play stops at |
|-|-|-|
| `arena.reachability(is_target)` | the token reaches a target | a target |
| `arena.safety(is_safe)` | the token never reaches an unsafe state | an unsafe state |
| `arena.parity(priority)` | the highest priority that recurs endlessly is even. Any Int is a priority | |

**A player who has to move and can't loses,** whatever the goal, unless the play has already stopped
there. If you want a dead end to count as staying forever, give it a move to itself.

## The calls
An arena holds up to 2^30 states, of any type that's `Ordered`, can be copied and holds no borrows. A
`Player` isn't ordered, so a state has to say whose turn it is with a Bool or a number.

| Call | What it does |
|-|-|
| `Arena(states, owner, moves)` | Indexes the states. It fails if a move leads to an unlisted state, or a state holds a NaN. |
| `Arena.explore(starts, owner, moves)` | The same, for all that the starts lead to. These states can't hold floats. |
| `arena.states()` | Lists the states in order. |
| `game.solve()` | Returns a `Solution`. |
| `solution.winner(state)` | Who can force a win from there, or none for an unknown state. |
| `solution.region(player)` | The states that a player wins, in order. |
| `solution.winning_move(state)` | Where the state's owner should move, or none if they can't force a win or the play is over. |
| `game.check(solution)` | Fails unless the solution is for the same states, and every winner's strategy wins. `solve` doesn't call it. |

`explore` doesn't know the goal, so it goes on past targets and unsafe states. Give those no moves if
the game would otherwise have endlessly many states.

## Games with draws
`arena.with_draws(result_of)` makes a fourth kind of game, on any arena. You give each state a result:
`:won_by(player)`, `:drawn` or none. A result ends the play, even if the state has moves. A dead end with
no result is lost by its owner, and an endless play is a draw. The players needn't alternate.

Each state has one *outcome*: `:win(player, distance)` if that player can force a win, or else `:draw`.
The *distance* counts both players' moves until play ends, if the winner hurries and the loser delays. So
it's 0 where play is over, and 5 for a "win in three".

Wherever play goes on, the owner has a *best move*, even when losing. It goes to their quickest win, or
else to a draw, or else to their slowest loss. A tie goes to the move that you listed first, so these games
take no preference.

| Call | What it does |
|-|-|
| `game.solve()` | Returns a `DrawSolution`. |
| `solution.outcome(state)` | The state's `Outcome`, or none for an unknown state. |
| `solution.region(player)`, `solution.draws()` | The states that a player wins, or that are draws, in order. |
| `solution.best_move(state)` | The best move, or none if the play is over or the state is unknown. |
| `game.check(solution)` | Fails with `:missing_state`, `:extra_state` or `:wrong_state` unless the solution is for the same states, and every outcome, distance and move is right. Any of several tied moves will do. |

## Checking a strategy
`game.check_strategy(player, region, strategy)` fails with `:beaten(defeat)` if the strategy can be beaten
from any state of the region. Play may leave the region, so long as the strategy still wins.

With draws, the call is `game.check_strategy(player, claimed, region, strategy)`, where `claimed` is `:wins`
or `:never_loses`. It fails with `:broken(counterexample)` if any play from the region breaks that claim. A
win needn't be the quickest.

A `Defeat` or a `Counterexample` has the `play` that goes wrong, and its `ending`:

| Ending | The play | With draws, it breaks |
|-|-|-|
| `:lost` | is won by the opponent | either claim |
| `:no_legal_move` | gets a missing or illegal move from the strategy | either claim |
| `:loops_from(at)` | repeats `play[at..]` forever, which doesn't win | `:wins` |
| `:drawn`, only with draws | ends at a drawn state | `:wins` |

A region with an unknown state is refused with `:unknown_state`, before your strategy is asked anything.
Otherwise it's asked about a state at most once, in no promised order, and only where all of these are
true. It needn't be defined anywhere else.
- The player owns the state.
- Some play from the region gets there, or starts there, with the player following the strategy and the
  opponent making any legal moves. A play goes no further than a missing or illegal move.
- The play isn't over there, as it is at a target, an unsafe state, a result or a dead end.

## Preferences
A state may have several winning moves. To choose among them, give `solve_preferring` a function that
returns the move that you'd like a state's owner to make, or none. It serves both players, and you get
an ordinary `Solution`. In examples/lift.stet:

```stet
fn stay_if_idle(lift: Lift) -> Lift? {
  if lift.is_idle() { lift.stopped_at(lift.floor) } else { none }
}

controller = game.solve_preferring(stay_if_idle)
```

You're asked about a state at most once, and only if its owner wins it and play goes on there. Where you
have no preference, the winning move needn't be the one that `solve` gives. But if you prefer nothing at
all, you get just what `solve` gives.

A preference is *usable* if the owner wins the state, and it's a legal move to a state that they win. Any
other is passed over. A usable one is made, unless it's on a loop that its owner would lose: a lift that
always stayed put would never answer a call. **There's no error when one is passed over,** so compare
`winning_move` with yours if you need to know.
- If the owner can win from a state while making all their usable preferences, that state's is made, in a
  game of any size.
- None is passed over that could be made along with those that are, so long as k × (n + m) × d is at
  most 5 million, for k usable preferences, n states, m moves and d distinct priorities (1 for the other
  goals).

**Past that limit, you can lose nearly all of your preferences where losing one would do, and this can
happen at 2,000 states.** Say that the hero has to reach 0. The hero's 1 has the moves 0 and 2, and prefers
2. The rival's 2 can move to any state but 0 and itself. Every other state is the hero's, has the moves 0
and 1, and prefers 1. Only 1's preference has to go, and with 1,000 states only that does. With 2,000, so
do 1,372 of the other 1,997, and with 100,000, so do 99,985 of 99,997.

To get them back, drop the one that's to blame, and solve again. If you don't know which that is, start
with just those that were made, and add the others in batches. Keep a batch if nothing is then passed
over, and otherwise try each half of it.

## Speed
Indexing takes O((n + m) log n) comparisons, looking up a state takes O(log n), and memory is O(n + m).
After indexing, reachability and safety are solved by attractors in O(n + m), and games with draws take
that too. Parity uses Zielonka's algorithm, which can take exponential time. Apart from looking up states,
a check takes O(n + m), and for parity up to a pass and a sort for each distinct priority.

`solve_preferring` solves the game once, and once more for each player whose preferences change a move.
If those clash it takes another solve, a search like a check's, and up to 5 million / ((n + m) × d)
more solves as second tries. So reachability and safety are still O(n + m).

These times are for a million states, and depend on the machine. The random games have three moves a state.

| Job | Time |
|-|-|
| Indexing a random game, solving it for any goal, or checking the solution | up to about 2 seconds each, in some 90 MB |
| Solving or checking one with draws | under a second |
| Solving lines, rings and grids with preferences | under a second |
| Solving a random game in which thousands of preferences clash | about 4 seconds, or 9 with eight priorities, in some 200 MB |

**Much smaller parity games can take minutes if they have many distinct priorities,** so use as few as
you can. These have about as many priorities as states:

| Game | Time to solve |
|-|-|
| 100,000 states, each with just a move to itself | 90 seconds |
| 40,000 states, each with two random moves | from under a second to over four minutes |
| 1,000 unconnected random games of ten states, in one arena | over four minutes |

**Two priorities can be slow too,** taking up to O(n × (n + m)), when a player has a long line of places
to wait and loses them one at a time. A move from a state to itself doesn't cause that: such lines and rings
of 100,000 states take under a second, with or without preferences. But a wait of two moves does, as when
the players take turns.

Take a ring of stops, each of which is three of the hero's states. The first has priority 2, and moves to
the second. The second can move to the next stop, or *wait* by moving to the third, which only moves back.
Those two have priority 1. If the last stop can only wait, 120,000 states take 45 seconds to solve.

**A preference can make a quick parity game slow,** since each try solves the game with no other move at
its state, and that may be a slow game. If so, try dropping your preferences for waits that would lose if
they went on forever.

| Game | Preference | `solve` | `solve_preferring` |
|-|-|-|-|
| That ring, where the last stop can move on too, with 3,000 states | always wait | under 1 ms | 8 seconds |
| The same, with 30,000 states | always wait | 1 ms | 90 seconds |
| A ring of 100,000 hero's states that can each stay put, where state s has priority s + 1 | always stay put | 4 ms | 100 seconds |

**A check can be slow too.** It took 24 seconds for 40,000 states whose loops nest 20,000 deep.

## Releasing your program
Your program can be released whatever its type of state, with no proof of your own. But if a claim of
yours rests on one of the package's, that one is proved again for your type, which may fail for lists,
arrays or records. For instance, your claim that `game.check(game.solve())` never fails is proved for
`Game<Int>`, and not for `Game<List<List<F64>>>`. If yours isn't proved, write `tested claim` in its place,
or number your states and use those Ints.

To change the package without breaking this, see AGENTS.md.

## The proofs and tests in detail
A strategy *wins* if, whatever the opponent does, it always has a legal move, no play ends in a loss,
and no play closes a loop that would lose if it were repeated (src/plays.stet). In a game with draws,
an outcome is *right* if it says just who can force a win, and in how few moves (src/perfect.stet).

**Also proved**
- An arena has just your states, owners and moves, and a game has your targets, safe states, priorities or
  results. `explore` finds just the states that the starts lead to. An arena is refused only for a NaN or a
  move to an unlisted state.
- No state can be won by both players, whatever their strategies.
- The calls on a solution give the answers in the tables above, and never panic.
- A strategy is asked only where the three conditions above hold, and never twice about one state in a check.
- With draws, `check` accepts just the solutions that are right, including the game's own. A state that it
  names is itself missing, extra or wrong. It always finishes and never panics.
- Whenever `solve_preferring` returns, there's no move where the owner loses or play is over, and
  preferring nothing has changed nothing. A usable preference is made if its owner can win while making all
  of theirs. You're never asked where play is over, or twice about one state.
- For reachability and safety, `solve` works out at most three attractors, and each searches back from a
  state at most once.

**Proved in terms of your own functions** (proved.stet)
- A player who starts on a state that they win, and makes the solution's moves, is never stuck before the
  play ends. The hero of a safety game is never on an unsafe state, the hero of a reachability game repeats
  no state before reaching a target, and each loop of a parity game has a highest priority that favors
  that player.
- With draws, a player who makes the best moves always has a legal one. They aren't beaten from a draw,
  they win within d moves from a win at distance d, and they aren't beaten in fewer than d moves from a loss
  at distance d.

**Checked on every call**
- `check_strategy`, and `check` without draws, accept just what the sections above say. So `check` never
  rejects the game's own solution, with or without a preference.
- A `Defeat` or a `Counterexample` is a real play from the region, which follows the strategy and goes
  wrong as its `ending` says.

**Only tested**
- Those checks are compared with a model that plays games out, on thousands of random games of each kind.
  They also accept and beat strategies in games of a million states.
- The other rules for preferences are compared with the same model, which tries every strategy, in games
  of up to 11 states. For large games, the tests only count how many are passed over in a few regular shapes.
- Tests cover how often your other functions are called, that a preference is only asked where the owner
  wins, that nothing is asked before an unknown state is refused, and which of several defeats is shown.
- test/releases.py runs this page's first program. It also releases programs that make every call with
  nested types of state, and checks that none needed a proof about its type.
- test/growth.stet fails if a reachability game, a safety game or a game with draws that's 64 times as large
  takes over 512 times as long to solve and check. test/waiting.stet fails if a line or ring of two
  priorities, whose states may stay put, takes over 5 seconds. The other times, and all the figures for
  memory, were only measured on a few games (test/large*.stet has some). Others can be far slower.

**Where the proofs stop**
- They're about finite plays. That this covers endless ones is a short argument on paper: the highest
  priority that recurs is the highest on some loop, and with draws, an endless play has a loop.
- The solver and the checker work on numbered states, so their proofs hold for any type of state. The
  calls that turn states into numbers and back are proved for `Int` and `(Text, F64)`, and for the
  states in examples/ that use them. `explore` is proved for `Int` and those states, and the laws in
  terms of your own functions for `Int`. Other types run the same code, but have no proof here. For
  every type, that an arena's states are in order is also checked as it's built.
- They suppose that your functions have no effects, and return the same answer each time.
- The proofs about verdicts, and about which preferences are made, suppose that your strategy or
  preference has an answer for every state, even if that's none. One that would panic at a state where it
  isn't asked is allowed, but only tested.
- What's proved about asking covers the calls of `ask` in src/asking.stet, and of `preferred_move` in
  games.stet. That a strategy or a preference is called in no other way is only tested.
- They assume the claims of std and of the graph library, and that memory doesn't run out.
