// Times reachability, safety and games with draws at two sizes, and fails if the time grows much
// faster than the game. It compares a machine with itself, so it doesn't depend on how fast that
// is.

import games { Arena, DrawGame, Game, Player }
import ./helpers { alternate, numbers, time_taken }

const small = 4000
const growth = 64

// Caches, looking up states and other processes all slow the larger game. A quadratic step would
// slow it by up to `growth`.
const slack = 8

type Shape =
  // The attractor grows by one state at a time.
  | chain
  // One state has a move to every other, and loses them one at a time.
  | hub
  // Each state has a loop of its own, so there are as many components as states.
  | loops
  // The only loop has every state.
  | ring

type Goal = reachability | safety | draws

fn moves(shape: Shape, size: Size, state: Int) -> List<Int> {
  match shape {
    :chain => [max(state - 1, 0), max(state - 2, 0)]
    :hub => if state == size - 1 { numbers(state) } else { [max(state - 1, 0)] }
    :loops => [state, max(state - 1, 0)]
    :ring => [(state + 1) % size]
  }
}

// The hub's owner is the rival.
fn arena_of(shape: Shape, size: Size) -> Arena<Int> {
  Arena<Int>.new(numbers(size), alternate, state => moves(shape, size, state))
}

// No play ends in a ring.
fn is_ending(shape: Shape, state: Int) -> Bool { state == 0 and shape != :ring }

// Solves a game, has the solution accepted, and has the loser of its last state beaten.
fn exercise(game: Game<Int>, last: Int) {
  solution = game.solve()
  game.check(solution)

  winner: Player = solution.winner(last) else panic("every state has a winner")
  game.check_strategy(winner.opponent(), [last], state => state) catch :beaten(_) { return }
  panic("a state's loser is beaten")
}

// The same for a game with draws, in which the rival never wins.
fn exercise_draws(game: DrawGame<Int>, last: Int) {
  solution = game.solve()
  game.check(solution)
  game.check_strategy(:hero, :never_loses, [last], at => solution.best_move(at))
  game.check_strategy(:rival, :wins, [last], at => solution.best_move(at)) catch :broken(_) {
    return
  }

  panic("the rival's claim to win is broken")
}

fn time_of(shape: Shape, goal: Goal, size: Size) -> Duration {
  arena = arena_of(shape, size)
  match goal {
    :reachability => {
      game = arena.reachability(state => is_ending(shape, state))
      best_time(() => exercise(game, size - 1))
    }
    :safety => {
      game = arena.safety(state => not is_ending(shape, state))
      best_time(() => exercise(game, size - 1))
    }
    :draws => {
      game = arena.with_draws(state => if is_ending(shape, state) { :won_by(:hero) } else { none })
      best_time(() => exercise_draws(game, size - 1))
    }
  }
}

// The quickest of a few runs, which is the one that was least disturbed.
fn best_time<E>(run: fn() fails E) -> Duration fails E {
  var best = 1h
  for _ in 0..5 { best = min(best, time_taken(run)) }
  best
}

fn main() {
  for shape in Shape.all {
    for goal in Goal.all {
      (short, long) = (time_of(shape, goal, small), time_of(shape, goal, small * growth))
      Console.print("{shape}, {goal}: {short}, then {long}")
      if long > short * (growth * slack) { panic("the time should grow with the game's size") }
    }
  }
}
