// Solves games of a million states with preferences, including many that clash. The checker has to
// accept each answer.

import games { Arena, Game, Player }
import random
import ./helpers { million, numbers, timed }

// Returns how many winning moves aren't the preferred one, though that stays with the same winner.
fn count_passed_over(name: Str, game: Game<Int>, preference: fn(Int) -> Int?) -> Size {
  solution = timed("{name}, solving", () => game.solve_preferring(preference))
  game.check(solution)
  if solution.region(:hero) != game.solve().region(:hero) { panic("no winner should change") }

  passed_over = numbers(million).count(state => {
    solution.winning_move(state) is some(to)
      and preference(state) is some(preferred)
      and to != preferred
      and solution.winner(preferred) == solution.winner(state)
  })

  Console.print("{name}: passed over {passed_over}")
  passed_over
}

fn expect_passed_over(name: Str, game: Game<Int>, expected: Size, preference: fn(Int) -> Int?) {
  if count_passed_over(name, game, preference) != expected {
    panic("it should pass over {expected}")
  }
}

// The hero can move from any state to the target, 0, or to the state that they prefer.
fn with_a_shortcut(name: Str, expected: Size, preferred: fn(Int) -> Int) {
  arena = Arena<Int>.new(
    numbers(million),
    _ => :hero,
    state => if state == 0 { [] } else { [0, preferred(state)] },
  )

  game = arena.reachability(state => state == 0)
  if game.solve().region(:hero).size != million { panic("the hero should win every state") }
  expect_passed_over(name, game, expected, state => preferred(state))
}

// Each loop of preferences costs just one of them.
fn loops() {
  with_a_shortcut("line", 0, state => state - 1)
  with_a_shortcut("line to a loop", 1, state => min(state + 1, million - 1))
  with_a_shortcut("ring", 1, state => state % (million - 1) + 1)
  with_a_shortcut("waiting", million - 1, state => state)
  with_a_shortcut("pairs", million / 2, state => max(state ^ 1, 1))
}

// Every preference is for the rival's last state, which can move to any other. So they all clash,
// in one component, and the way down to the target opens one state at a time.
fn hub() {
  last = million - 1
  arena = Arena<Int>.new(
    numbers(million),
    state => if state == last { :rival } else { :hero },
    state => if state == last { numbers(last) } else { [last, max(state - 1, 0)] },
  )

  expect_passed_over("hub", arena.reachability(state => state == 0), million - 2, _ => last)
}

// The target is the top left corner, and the hero prefers to go right, or to wait at the right
// edge. One row has to lead back, and the edge has to lead to that row.
fn grid() {
  side = 1000
  arena = Arena<Int>.new(
    numbers(million),
    _ => :hero,
    state => {
      near = [state, state - 1, state + 1].filter(to => to.floor_div(side) == state / side)
      near + [state - side, state + side].filter(to => 0 <= to < million)
    },
  )

  expect_passed_over("grid", arena.reachability(state => state == 0), 2 * (side - 1), state => {
    if state % side == side - 1 { state } else { state + 1 }
  })
}

fn random_game() {
  var rng = random.new(1)
  moves = List.filled_by(million, _ => List.filled_by(3, _ => rng.below(million)))
  owners = List.filled_by(million, _ => Player.all[rng.below(2)])
  arena = Arena<Int>.new(numbers(million), state => owners[state], state => moves[state])
  for (name, game) in [
    ("random, reachability", arena.reachability(state => state % 10 == 0)),
    ("random, safety", arena.safety(state => state % 50 != 0)),
    ("random, 8 priorities", arena.parity(_ => rng.below(8))),
  ] {
    _ = count_passed_over(name, game, state => moves[state][2])
  }
}

fn main() {
  loops()
  hub()
  grid()
  random_game()
}
