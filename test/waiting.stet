// Solves parity games of two priorities, in which a player can stay put and would lose by doing so
// forever. They'd take minutes if each such state cost a round of the solver.

import games { Arena, Game, Player, Solution }
import random
import ./helpers { numbers, timed }

const time_limit = 5s

fn solve_in_time(name: Str, game: Game<Int>, preference: fn(Int) -> Int?) -> Solution<Int> {
  solution = timed(name, () => game.solve_preferring(preference), limit: time_limit)
  game.check(solution)
  solution
}

// An even state can only move on, and an odd one can also stay put.
fn ring_moves(size: Size, state: Int) -> List<Int> {
  if state % 2 == 0 { [(state + 1) % size] } else { [state, (state + 1) % size] }
}

fn ring(size: Size, owner: Player) -> Arena<Int> {
  Arena<Int>.new(numbers(size), _ => owner, state => ring_moves(size, state))
}

fn ring_priority(state: Int) -> Int { 2 - state % 2 }

fn expect_answer(solution: Solution<Int>, size: Size, winner: Player, move: fn(Int) -> Int?) {
  if solution.region(winner) != numbers(size) { panic("one player should win every state") }
  if numbers(size).any(state => solution.winning_move(state) != move(state)) {
    panic("that's the wrong move")
  }
}

fn all_prefer_to_stay(size: Size, owner: Player) {
  game = ring(size, owner).parity(state => ring_priority(state) + Int(owner == :rival))
  solution = solve_in_time("the {owner}'s ring of {size}", game, state => state)
  expect_answer(solution, size, owner, state => (state + 1) % size)
}

fn one_prefers_to_stay(size: Size) {
  game = ring(size, :hero).parity(ring_priority)
  solution = solve_in_time("one preference", game, state => if state == 1 { 1 } else { none })
  expect_answer(solution, size, :hero, state => (state + 1) % size)
}

fn the_last_is_a_trap(size: Size) {
  arena = Arena<Int>.new(
    numbers(size),
    _ => :hero,
    state => if state == size - 1 { [state] } else { ring_moves(size, state) },
  )

  solution = solve_in_time("a trap", arena.parity(ring_priority), _ => none)
  expect_answer(solution, size, :rival, _ => none)
}

fn one_may_stay(size: Size) {
  game = ring(size, :hero).parity(state => if state == 5 { 2 } else { ring_priority(state) })
  solution = solve_in_time("one may stay", game, state => state)
  expect_answer(solution, size, :hero, state => if state == 5 { 5 } else { (state + 1) % size })
}

// A random game whose states are in a line, in any order. Each moves a little way on, and may stay
// put, though that never helps its owner. The last is a trap, or goes back to the first.
fn random_line(edit rng: random.Rng, size: Size) -> Game<Int> {
  var line = numbers(size)
  rng.shuffle(edit line)

  low = rng.below(7) - 3
  (wins_low, wins_high) = if low % 2 == 0 { (Player.hero, Player.rival) } else { (:rival, :hero) }
  (stride, is_ring) = (1 + rng.below(3), rng.below(2) == 0)

  var owners = List.filled(size, wins_high), priorities = List.filled(size, low)
  var moves = List.filled(size, List<Int>())
  for at, state in line {
    if at == size - 1 {
      moves[state] = [if is_ring { line[0] } else { state }]
      continue
    }

    if rng.below(2) == 0 { (owners[state], priorities[state]) = (wins_low, low + 1) }
    onward = List.filled_by(1 + rng.below(2), _ => line[min(at + 1 + rng.below(stride), size - 1)])
    moves[state] = onward + List.filled(rng.below(3), state)
    rng.shuffle(edit moves[state])
  }

  arena = Arena<Int>.new(line, state => owners[state], state => moves[state])
  arena.parity(state => priorities[state])
}

fn any_may_stay(size: Size) {
  var rng = random.new(1)
  for round in 0..12 {
    game = random_line(edit rng, size)
    _ = solve_in_time("game {round}", game, _ => none)
    _ = solve_in_time("game {round}, all staying", game, state => state)
    _ = solve_in_time("game {round}, a few staying", game, at => if at < 3 { at } else { none })
  }
}

fn main() {
  for size in [2000, 20_000, 100_000] {
    for owner in Player.all { all_prefer_to_stay(size, owner) }
  }

  one_prefers_to_stay(100_000)
  the_last_is_a_trap(100_000)
  one_may_stay(100_000)
  any_may_stay(100_000)
}
