# games
Two players move a token around a finite graph. This package works out who can force a win from each
state, and how, for reachability, safety and parity games, and for games with draws. It also checks
strategies of your own, and shows a play that beats one that's wrong.

Add it to a project with `stet add PATH_TO_THIS_FOLDER local/games`, and then:

```stet
import local/games { Arena, Player }

// Take one or two stones in turn. Whoever can't move loses.
data Position { stones: Int, is_heros_turn: Bool }
Position is Ordered

fn owner(at: Position) -> Player { if at.is_heros_turn { :hero } else { :rival } }

fn moves(at: Position) -> List<Position> {
  left = [at.stones - 1, at.stones - 2].filter(stones => stones >= 0)
  left.map(stones => Position { stones, is_heros_turn: not at.is_heros_turn })
}

fn main() {
  start = Position { stones: 7, is_heros_turn: true }
  arena = Arena.explore([start], owner, moves)
  game = arena.reachability(at => at.stones == 0 and not at.is_heros_turn)

  solution = game.solve()
  if solution.winning_move(start) is some(next) { Console.print("leave {next.stones}") }  // leave 6

  // Is it enough to always take as many as you can?
  game.check_strategy(:hero, [start], at => copy moves(at).last()) catch :beaten(defeat) {
    Console.print("no: {defeat.play.map(at => at.stones)}")  // no: [7, 5, 3, 1, 0]
  }
}
```

examples/stones.stet is a perfect opponent for a puzzle, examples/noughts_and_crosses.stet is one for
either side of that game, and examples/lift.stet synthesises a lift controller that answers every call,
and stays put when there are none.

## The rules
The players are `:hero` and `:rival`. The owner of the token's state chooses the next move. Each of
these three goals is the hero's, and the rival wins every play that the hero doesn't. So every state
has exactly one winner.

| Goal | The hero wins if | The play stops at |
|-|-|-|
| `arena.reachability(is_target)` | the token reaches a target | a target |
| `arena.safety(is_safe)` | the token never reaches an unsafe state | an unsafe state |
| `arena.parity(priority)` | the highest priority that recurs endlessly is even. Any Int is a priority | |

**Dead ends: a player who has to move and can't loses,** whatever the goal. So the hero also wins a
reachability game by leaving the rival stuck, and loses a safety game by getting stuck on a safe
state. A target or an unsafe state ends the play first, so it needs no moves. If you want a dead end
to count as staying there forever, give it a move to itself.

## The calls
A state can be of any type that's `Ordered`, can be copied and holds no borrows. A state can't hold a
`Player`, which isn't ordered, so say whose turn it is with a Bool or a number.

| Call | What it does |
|-|-|
| `Arena(states, owner, moves)` | Indexes the states. It fails if a move leads to an unlisted state, or a state holds a NaN. |
| `Arena.explore(starts, owner, moves)` | The same, for all that the starts lead to. These states can't hold floats. |
| `arena.states()` | Lists the states in order. |
| `game.solve()` | Returns a `Solution`. |
| `game.solve_preferring(preference)` | The same, with the moves that you prefer (see below). |
| `solution.winner(state)` | Who can force a win from there, or none for an unknown state. |
| `solution.region(player)` | All the states that a player wins. |
| `solution.winning_move(state)` | Where the state's owner should move, or none if they can't force a win or the play is over. |
| `game.check(solution)` | Fails unless every state has a winner whose strategy wins. `solve` doesn't call it. |
| `game.check_strategy(player, region, strategy)` | Fails with `:beaten(defeat)` if the strategy can be beaten from any state of the region. Play may leave the region, so long as the strategy still wins. |

A `Defeat` has the `play` that beats the strategy, and its `ending`: `:lost` by the rules,
`:no_legal_move` if the strategy's move is missing or illegal, or `:loops_from(at)` if the opponent
wins by repeating `play[at..]`.

`check_strategy` asks your strategy only where it has to move, so it needn't be defined anywhere else.
It's asked about a state at most once, in no promised order, and only if all of these are true:
- The player owns the state.
- Some play from the region gets there, with the player following the strategy and the opponent making
  any legal moves. The region's own states count. A play goes no further than a missing or illegal move.
- The play isn't over there, so it's never asked at a target, an unsafe state or a dead end.

A region with an unknown state is refused before anything is asked.

`explore` doesn't know the goal, so it goes on past targets and unsafe states. Give those no moves if
the game would otherwise have endlessly many states.

**Your program can be released whatever its type of state,** with no proof of your own. Its release
needs no proof about your states, unless a claim of yours rests on one of the package's. That one is then
proved again for your type, which may fail for lists, arrays or records. This is proved for
`Game<Int>`, for instance, and not for `Game<List<F64>>`:

```stet
fn solve_and_check(game: Game<Int>) {
  claim never fails

  game.check(game.solve())
}
```

If yours isn't proved, write `tested claim` in its place, or number your states and use those Ints.

## Preferences
A state may have several winning moves. To choose among them, give `solve_preferring` a function that
returns the move that you'd like a state's owner to make, or none. It serves both players, and you get
an ordinary `Solution`. In examples/lift.stet:

```stet
fn stay_if_idle(lift: Lift) -> Lift? {
  if lift.is_idle() { lift.stopped_at(lift.floor) } else { none }
}

controller = game.solve_preferring(stay_if_idle)
```

- A preference is *usable* if the owner wins the state, and it's a legal move to a state that they win.
  Any other is passed over, with no error.
- A usable preference is made, unless it's passed over to break a losing loop, as explained below.
- Preferences never change who wins. An owner who wins always gets a winning move, though where you have
  no preference it needn't be the one that `solve` gives. If you prefer nothing, you get just what
  `solve` gives.
- You're asked about a state at most once, and only if its owner wins it and play goes on there.

**Winning comes first.** Usable preferences can close a loop that their owner loses. A lift that always
stayed put would never be in a losing state, and would never answer a call. Then some preferences are
passed over, with no error, so compare `winning_move` with yours if you need to know which.
- If the owner can win from a state while making all their usable preferences, that state's is made.
- A usable preference is only passed over if its move is on a loop that the owner would lose.
- None is passed over that could be made along with those that are, so long as k × (n + m) × d is at
  most 5 million, for k usable preferences, n states, m moves and d distinct priorities (1 for the other
  goals). Making sure takes a solve for each, so a larger game may pass over more than it had to.

**Past that limit, you can lose nearly all of your preferences where losing one would do, and this can
happen at 2,000 states.** Say that the hero has to reach 0. The hero's 1 has the moves 0 and 2, and prefers
2. The rival's 2 can move to any state but 0 and itself. Every other state is the hero's, has the moves 0
and 1, and prefers 1. Only 1's preference has to go.

| States | Other preferences that go too |
|-|-|
| 1,000 | none |
| 2,000 | 1,372 of 1,997 |
| 100,000 | 99,985 of 99,997 |

To get them back, drop the one that's to blame, and solve again. Preferences that can all be made
together always are, in a game of any size, so here all the rest come back:

```stet
solution = game.solve_preferring(state => if state == 1 { none } else { preference(state) })
```

If you don't know which to drop, start with just those that were made, and add the others in batches.
Keep a batch if nothing is then passed over, and otherwise try each half of it.

Games with draws take no preference, since the order of your moves settles their ties.

## Games with draws
`arena.with_draws(result_of)` makes a fourth kind of game, on any arena. You give each state a result:
`:won_by(player)`, `:drawn` or none.
- A result ends the play, even if the state has moves.
- A dead end with no result is lost by its owner.
- An endless play is a draw.
- The players needn't alternate.

With `Board`, `owner`, `moves` and `result_of` as in examples/noughts_and_crosses.stet:

```stet
game = Arena.explore([empty_board], owner, moves).with_draws(result_of)
solution = game.solve()

// Find a "win in three": three moves of X's, and two of O's between them.
puzzles = solution.region(:hero).filter(board => {
  owner(board) == :hero and solution.outcome(board) == :win(:hero, 5)
})

// The best moves never lose, but they can't be sure to win.
game.check_strategy(:hero, :never_loses, [empty_board], board => solution.best_move(board))
game.check_strategy(:hero, :wins, [empty_board], board => solution.best_move(board)) catch e {
  Console.print("{e}")  // the hero only draws the play …
}
```

Each state has one *outcome*: `:win(player, distance)` if that player can force a win, or else `:draw`.
The *distance* is the number of moves, counting both players', until play ends, if the winner hurries
and the loser delays. It's 0 where play is over.

Wherever play goes on, the owner has a *best move*, even when losing. It goes to their quickest win, or
else to a draw, or else to their slowest loss. A tie goes to the move that you listed first.

| Call | What it does |
|-|-|
| `game.solve()` | Returns a `DrawSolution`. |
| `solution.outcome(state)` | The state's `Outcome`, or none for an unknown state. |
| `solution.region(player)`, `solution.draws()` | The states that a player wins, or that are draws, in increasing order. |
| `solution.best_move(state)` | Where the state's owner should move, or none if the play is over or the state is unknown. |
| `game.check(solution)` | Fails with `:missing_state`, `:extra_state` or `:wrong_state` unless the solution is for the same states, and every outcome, distance and move is right. Any of several tied moves will do. |
| `game.check_strategy(player, claimed, region, strategy)` | `claimed` is `:wins` or `:never_loses`. Fails with `:broken(counterexample)` if any play from the region breaks that claim. A win needn't be the quickest. |

A `Counterexample` has the `play` that breaks the claim, and its `ending`:

| Ending | The play | It breaks |
|-|-|-|
| `:lost` | is won by the opponent | either claim |
| `:no_legal_move` | gets a missing or illegal move from the strategy | either claim |
| `:drawn` | ends at a drawn state | `:wins` |
| `:loops_from(at)` | repeats `play[at..]` forever | `:wins` |

Your strategy is asked by the same rules as above, so never at a state that has a result. A region with
an unknown state is refused with `:unknown_state` before anything is asked.

## Speed
For n states and m moves, indexing takes O((n + m) log n) comparisons, and looking up a state takes
O(log n). After indexing, reachability and safety are solved by attractors in O(n + m). Parity uses
Zielonka's algorithm, which can take exponential time. Apart from looking up states, a check takes
O(n + m), and for parity up to a pass and a sort for each distinct priority. A game with draws is
solved in O(n + m) too, by working back from its endings. Memory is O(n + m).

The random game in test/large.stet has a million states, with three moves each. Indexing it, solving it
for any goal and checking the solution each take up to about two seconds, depending on the machine, in
some 90 MB. With draws (test/large_draws.stet), solving such a game and checking its solution each take
under a second. An arena holds up to 2^30 states.

`solve_preferring` solves the game once, and once more for each player whose preferences change a move.
If those clash it takes another solve, a search like a check's, and up to 5 million / ((n + m) × d)
more solves as second tries. So reachability and safety are still O(n + m). At a million states
(test/large_preferences.stet), lines, rings and grids take under a second. A random game in which
thousands of preferences clash takes about 4 seconds, or 9 with eight priorities, in some 200 MB.

**Much smaller parity games can take minutes if they have many distinct priorities,** so use as few as
you can. These have about as many priorities as states:

| Game | Time to solve |
|-|-|
| 100,000 states, each with just a move to itself | 90 seconds |
| 40,000 states, each with two random moves | from under a second to over four minutes |
| 1,000 unconnected random games of ten states, in one arena | over four minutes |

**Two priorities can be slow too,** taking up to O(n × (n + m)). That happens when a player has a long
line of places to wait, and loses them one at a time. Waiting by a move from a state to itself doesn't
cause it: such lines and rings of 100,000 states take under a second, with or without preferences
(test/waiting.stet). But a wait that takes two moves does, as when the players take turns.

Take a ring of stops, each of which is three of the hero's states. The first has priority 2, and moves to
the second. The second can move to the next stop, or *wait* by moving to the third, which only moves back.
Those two have priority 1. If the last stop can only wait, 120,000 states take 45 seconds to solve.

**A preference can make a quick parity game slow,** since it's tried by solving the game with no other
move at its state. That may be a slow game, and each second try solves another. If that happens, try
dropping your preferences for waits that would lose if they went on forever.

| Game | Preference | `solve` | `solve_preferring` |
|-|-|-|-|
| That ring of stops, where the last can move on too, with 3,000 states | always wait | under 1 ms | 8 seconds |
| The same, with 30,000 states | always wait | 1 ms | 90 seconds |
| A ring of 100,000 hero's states that can each stay put, where state s has priority s + 1 | always stay put | 4 ms | 100 seconds |

A check can be slow too. It took 24 seconds for 40,000 states whose loops nest 20,000 deep.

## What's proved, and what isn't
A strategy *wins* if, whatever the opponent does, it always has a legal move, no play ends in a loss,
and no play closes a loop that would lose if it were repeated (src/plays.stet). In a game with draws,
an outcome is *right* if it says just who can force a win, and in how few moves (src/perfect.stet).

**Proved**
- The game is the one that you described. An arena has just your states, each with your owner and your
  moves, and a game has your targets, safe states, priorities or results. `explore` finds just the
  states that the starts lead to. An arena is refused only for a NaN or a move to an unlisted state.
- `solve` gives every state a winner, whose strategy wins from there, for all three goals. It always
  finishes and never panics. This is proved of the algorithms, and doesn't rest on a check as it runs.
- `winner`, `region` and `winning_move` give back that answer, in your own states, and never panic.
  `winning_move` gives a move just where the state's owner can force a win and play goes on.
- `check_strategy` asks your strategy only about a state that the player owns, that a play from the
  region gets to, and where the play isn't over. It never asks twice about one state in a check. That
  holds with draws too.
- No state can be won by both players, whatever their strategies.
- For reachability and safety, `solve` works out at most three attractors, and each searches back from
  a state at most once. That this adds up to linear time is only tested.
- In terms of your own functions, if a player starts on a state that they win and makes the solution's
  moves, then the hero of a safety game is never on an unsafe state, the hero of a reachability game
  repeats no state before reaching a target, and each loop of a parity game has a highest priority
  that favors that player. None of them is ever stuck before the play ends (proved.stet).

**Proved of preferences,** whenever `solve_preferring` returns
- Whatever you prefer, each state has the winner that `solve` gives it, whose strategy wins from there.
  There's no move where the owner loses or play is over.
- If you prefer nothing, the solution is just that of `solve`.
- A state's usable preference is made if its owner can win from there while making every one of their
  usable preferences. What happens to the others is only tested.
- You're never asked where play is over, or twice about one state.

**Proved of games with draws**
- `solve` gives every state its right outcome and distance. It gives a best move just where play goes
  on, and that's the first listed of any that tie. It always finishes and never panics.
- `outcome`, `best_move`, `region` and `draws` give back that answer, in your own states, and never
  panic. The lists are in increasing order, and an unknown state has no outcome and no move.
- In terms of your own functions, a player who makes the best moves always has a legal one. Whatever
  the opponent does, they aren't beaten from a draw, they win within d moves from a win at distance d,
  and they aren't beaten in fewer than d moves from a loss at distance d (proved.stet).
- `check` accepts a solution just if it's for the same states, and every outcome, distance and move is
  right. So it accepts the game's own solution. A state that it names really is missing, extra or
  wrong. It always finishes and never panics.

**Checked on every call**

The search for a play that beats a strategy isn't proved. A small proved function confirms each of its
verdicts, and the call would panic rather than give a wrong one. So it's proved that whenever these
calls give a verdict:
- `check_strategy` accepts a strategy just if it wins from every state of the region. A `Defeat` is a
  real play from that region, in which the loser follows the strategy and loses as its `ending` says.
- With draws, `check_strategy` accepts a claim just if no play from the region breaks it. A
  `Counterexample` is a real play from that region, which breaks the claim as its `ending` says.
- Without draws, `check` accepts a solution just if it's for the same states, and every winner's
  strategy wins. So it never rejects the game's own solution, with or without a preference.

**Only tested**
- That those three calls always give a verdict, and don't panic. They're compared with a model that
  plays games out, on thousands of random games of each kind, and they accept and beat strategies in
  games of a million states.
- That `solve_preferring` finishes, doesn't panic, and asks only where the owner wins.
- Which preferences are made where they clash: that one is only passed over on a losing loop, and that a
  small game passes over no more than it has to. Games of up to 11 states are compared with the same
  model, which tries every strategy. For large games, the tests only count how many are passed over in a
  few lines, rings and other regular shapes.
- That building an arena or a game doesn't panic, and how often your other functions are called.
- That a program which adds the package can be released. test/releases.py releases some that make every
  call with nested types of state, and checks that none needed a proof about its type.
- That nothing is asked before an unknown state is refused, and which defeat is shown if there are several.
- That `solve` and the checks take linear time for reachability, safety and games with draws.
  test/growth.stet fails if a game that's 64 times as large takes over 512 times as long. test/waiting.stet
  fails if a line or ring of two priorities, whose states may stay put, takes over 5 seconds. The other
  times for parity and for preferences, and all the figures for memory, were only measured on a few
  games. Other games can be far slower (see Speed).

**Where the proofs stop**
- They're about finite plays. That this covers endless ones is a short argument on paper: the highest
  priority that recurs is the highest on some loop, and with draws, an endless play has a loop.
- The solver and the checker work on numbered states, so their proofs hold for any type of state. The
  calls that turn states into numbers and back are proved for `Int` and `(Text, F64)`, and for the
  states in examples/ that use them. `explore` is proved for `Int` and those states, and the laws in
  terms of your own functions for `Int`. Other types run the same code, but have no proof here. For
  every type, that an arena's states are in order is also checked as it's built.
- They suppose that your functions have no effects, and return the same answer each time.
- The proofs about verdicts, and about which preferences are made, suppose that your strategy or
  preference has an answer for every state, even if that's none. One that would panic at a state where it
  isn't asked is allowed, but only tested.
- What's proved about asking covers the calls of `ask` in src/asking.stet, and of `preferred_move` in
  games.stet. That a strategy or a preference is called in no other way is only tested.
- They assume the claims of std and of the graph library, and that memory doesn't run out.
