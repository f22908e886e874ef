// Times reachability and safety at two sizes, and fails if the time grows much faster than the
// game. It compares a machine with itself, so it doesn't depend on how fast that is.

import games { Arena, Game, Player }

const small = 4000
const growth = 64

// Caches, looking up states and other processes all slow the larger game. A quadratic step would
// slow it by up to `growth`.
const slack = 8

type Shape =
  // The attractor grows by one state at a time.
  | chain
  // One state has a move to every other, and loses them one at a time.
  | hub
  // Each state has a loop of its own, so there are as many components as states.
  | loops
  // The only loop has every state.
  | ring

type Goal = reachability | safety

fn moves(shape: Shape, size: Size, state: Int) -> List<Int> {
  match shape {
    :chain => [max(state - 1, 0), max(state - 2, 0)]
    :hub => if state == size - 1 { List.filled_by(state, n => n) } else { [max(state - 1, 0)] }
    :loops => [state, max(state - 1, 0)]
    :ring => [(state + 1) % size]
  }
}

// The hub's owner is the rival. No play ends in a ring.
fn game_of(shape: Shape, goal: Goal, size: Size) -> Game<Int> {
  arena = Arena<Int>.new(
    List.filled_by(size, n => n),
    state => if state % 2 == 0 { :hero } else { :rival },
    state => moves(shape, size, state),
  )

  match goal {
    :reachability => arena.reachability(state => state == 0 and shape != :ring)
    :safety => arena.safety(state => state != 0 or shape == :ring)
  }
}

// Solves a game, has the solution accepted, and has the loser of its last state beaten.
fn exercise(game: Game<Int>, last: Int) {
  solution = game.solve()
  game.check(solution)

  winner: Player = solution.winner(last) else panic("every state has a winner")
  game.check_strategy(winner.opponent(), [last], state => state) catch :beaten(_) { return }
  panic("a state's loser is beaten")
}

// The quickest of a few runs, which is the one that was least disturbed.
fn best_time(shape: Shape, goal: Goal, size: Size) -> Duration {
  game = game_of(shape, goal, size)
  var best = 1h
  for _ in 0..5 {
    began = Clock.monotonic()
    exercise(game, size - 1)
    best = min(best, Clock.monotonic() - began)
  }

  best
}

fn main() {
  for shape in Shape.all {
    for goal in Goal.all {
      (short, long) = (best_time(shape, goal, small), best_time(shape, goal, small * growth))
      Console.print("{shape}, {goal}: {short}, then {long}")
      if long > short * (growth * slack) { panic("the time should grow with the game's size") }
    }
  }
}
