// Solves games of a million states, in shapes that would take hours if a step were quadratic, and
// would overflow the stack if one recursed. The checker has to accept each answer.

import games { Arena, Defeat, Ending, Game, Solution }
import random
import ./helpers { alternate, million, numbers, timed }

fn solve_and_check(name: Str, game: Game<Int>) -> Solution<Int> {
  solution = timed("{name}, solving", () => game.solve())
  timed("{name}, checking", () => game.check(solution))
  solution
}

fn expect_wins(name: Str, game: Game<Int>, expected: Size) {
  won = solve_and_check(name, game).region(:hero)
  if won.size != expected { panic("the hero should win {expected} states") }
}

// Expects the hero's strategy to be beaten by just this play.
fn expect_beaten(
  name: Str,
  game: Game<Int>,
  region: [Int],
  strategy: fn(Int) -> Int?,
  play: [Int],
  ending: Ending,
) {
  timed(name, () => game.check_strategy(:hero, region, strategy)) catch :beaten(defeat) {
    if defeat != (Defeat { loser: :hero, play, ending }) { panic("that's the wrong defeat") }
    return
  }

  panic("the strategy should be beaten")
}

// The attractor grows by one state at a time.
fn chain() {
  arena =
    Arena<Int>.new(numbers(million), alternate, state => [max(state - 1, 0), max(state - 2, 0)])
  expect_wins("chain, reachability", arena.reachability(state => state == 0), million)
  expect_wins("chain, safety", arena.safety(state => state != 0), 0)
}

// The rival's state 0 has a move to every other, and loses them one at a time.
fn hub() {
  arena = Arena<Int>.new(
    numbers(million),
    _ => :rival,
    state => {
      if state == 0 { List.filled_by(million - 1, n => n + 1) } else { [state - 1, state - 1] }
    },
  )

  expect_wins("hub, reachability", arena.reachability(state => state == 1), million)
  expect_wins("hub, safety", arena.safety(_ => true), million)
}

// The only loop has every state, and each has its own priority.
fn ring() {
  arena = Arena<Int>.new(numbers(million), alternate, state => [(state + 1) % million])
  expect_wins("ring, parity", arena.parity(state => state + 1), million)
}

// Zielonka's algorithm goes one level deeper for each state. That's quadratic, so this one is
// smaller.
fn ladder() {
  size = 20_000
  arena = Arena<Int>.new(numbers(size), _ => :hero, state => [state - state % 2, max(state - 2, 0)])
  expect_wins("ladder, parity", arena.parity(state => state), size)
}

fn random_game() {
  var rng = random.new(1)
  arena = timed("random, indexing", () => {
    Arena<Int>.new(numbers(million), alternate, _ => List.filled_by(3, _ => rng.below(million)))
  })

  _ = solve_and_check("random, reachability", arena.reachability(state => state % 10 == 0))
  _ = solve_and_check("random, safety", arena.safety(state => state % 50 != 0))
  _ = solve_and_check("random, 8 priorities", arena.parity(_ => rng.below(8)))
  _ = solve_and_check("random, a million priorities", arena.parity(state => state))
}

// The hero walks down a line of states, and the strategy goes wrong only at its far end.
fn beaten_at_the_end() {
  arena = Arena<Int>.new(numbers(million), _ => :hero, state => [max(state - 1, 0), million - 1])
  walk = numbers(million).reversed()
  (safety, reachability) = (arena.safety(state => state != 0), arena.reachability(_ => false))

  expect_beaten("line, unsafe", safety, [million - 1], state => state - 1, walk, :lost)
  expect_beaten(
    "line, stuck",
    reachability,
    [million - 1],
    state => state - 1,
    walk,
    :no_legal_move,
  )
  expect_beaten(
    "line, short loop",
    reachability,
    [million - 1],
    state => max(state - 1, 0),
    walk + [0],
    :loops_from(million - 1),
  )
  expect_beaten(
    "line, long loop",
    arena.parity(state => state),
    [million - 1],
    state => (state - 1).floor_mod(million),
    walk + [million - 1],
    :loops_from(0),
  )
}

// Every state is claimed, and only the last of them loses.
fn beaten_from_the_last() {
  last = million - 1
  arena = Arena<Int>.new(numbers(million), alternate, state => [state])
  game = arena.parity(state => Int(state == last))
  expect_beaten("islands", game, numbers(million), state => state, [last, last], :loops_from(0))
}

// The strategy takes the first move, and would panic at the target, which has none.
fn asked_along_a_line() {
  last = million - 1
  moves = List.filled_by(million, state => if state == last { List<Int>() } else { [state + 1] })
  arena = Arena<Int>.new(numbers(million), _ => :hero, state => moves[state])
  game = arena.reachability(state => state == last)
  for start in [999_997, 0] {
    var asked = List<Int>()
    timed("line, asking from {start}", () => game.check_strategy(:hero, [start], state => {
      asked.push(state)
      moves[state][0]
    }))

    if asked.sorted() != numbers(million)[start..last] { panic("each turn should be asked once") }
  }
}

fn main() {
  chain()
  hub()
  ring()
  ladder()
  random_game()
  beaten_at_the_end()
  beaten_from_the_last()
  asked_along_a_line()
}
