// Solves and checks games with draws that have a million states, in shapes that would take hours if
// a step were quadratic, and would overflow the stack if one recursed.

import games { Arena, Claim, DrawEnding, DrawGame, DrawSolution, GameResult, Player }
import random
import ./helpers { alternate, million, numbers, timed }

const last = million - 1

fn arena_of(moves: fn(Int) -> List<Int>) -> Arena<Int> {
  Arena<Int>.new(numbers(million), alternate, moves)
}

// The checker has to accept the solution, and each claim that its moves should keep.
fn solve_and_check_claims(name: Str, game: DrawGame<Int>) -> DrawSolution<Int> {
  solution = timed("{name}, solving", () => game.solve())
  timed("{name}, checking", () => game.check(solution))
  timed("{name}, checking four claims", () => {
    for player in Player.all {
      game.check_strategy(player, :wins, solution.region(player), at => solution.best_move(at))
      game.check_strategy(player, :never_loses, solution.draws(), at => solution.best_move(at))
    }
  })

  solution
}

fn line_and_ring() {
  line = arena_of(state => if state == last { [] } else { [state + 1] }).with_draws(_ => none)
  line_solution = solve_and_check_claims("line", line)
  if line_solution.outcome(0) != :win(:hero, 999_999) { panic("the hero wins at the far end") }

  ring = arena_of(state => if state == last { [0] } else { [state + 1] }).with_draws(_ => none)
  if solve_and_check_claims("ring", ring).draws() != numbers(million) {
    panic("every state is a draw")
  }

  expect_broken(line, :rival, :never_loses, :lost, million)
  expect_broken(ring, :hero, :wins, :loops_from(0), million + 1)

  ring.check(line_solution) catch :wrong_state(_) { return }
  panic("the ring rejects the line's solution")
}

// The play that breaks the claim goes from state 0 through every state.
fn expect_broken(
  game: DrawGame<Int>,
  player: Player,
  claimed: Claim,
  ending: DrawEnding,
  size: Size,
) {
  game.check_strategy(player, claimed, [0], state => state + 1) catch :broken(found) {
    if found.ending == ending and found.play.size == size { return }
  }

  panic("the claim is broken by the whole play")
}

// The rival's last state has a move to every other, and loses them one at a time.
fn hub() {
  arena = arena_of(state => if state == last { numbers(last) } else { [max(state - 1, 0)] })
  game = arena.with_draws(state => if state == 0 { :won_by(:hero) } else { none })
  if solve_and_check_claims("hub", game).best_move(last) != last - 1 { panic("the loser delays") }
}

fn random_game() {
  var rng = random.new(1)
  results: List<GameResult> = [:won_by(:hero), :won_by(:rival), :drawn]
  arena = arena_of(_ => List.filled_by(3, _ => rng.below(million)))
  _ = solve_and_check_claims("random", arena.with_draws(_ => copy results.get(rng.below(20))))
}

fn main() {
  line_and_ring()
  hub()
  random_game()
}
