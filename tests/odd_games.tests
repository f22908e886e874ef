// Games that are empty, or whose states or moves are out of the ordinary.

import games { Arena, Defeat, Player }
import ./helpers { arena_of, moves_of }

const nan = 0.0 / 0.0

test "a game with no states has empty regions, from which any strategy wins" {
  arena = arena_of([], [])
  for game in [arena.reachability(_ => true), arena.safety(_ => true), arena.parity(_ => 0)] {
    solution = game.solve_preferring(state => state)
    expect game.check(solution) succeeds
    for player in Player.all {
      expect solution.region(player).is_empty()
      expect game.check_strategy(player, [], _ => each<Int?>(0, none)) succeeds
    }
  }
}

test "a game with draws can have no states" {
  game = arena_of([], []).with_draws(_ => none)
  solution = game.solve()
  expect solution.region(:hero).is_empty() and solution.draws().is_empty()
  expect solution.outcome(0) is none
  expect game.check(solution) succeeds
}

test "a move that stays put, listed twice, wins just if its priority is even" {
  (first, second, won, made) = each<(Int, Int, List<Int>, List<(Int, Int)>)>(
    (1, 3, [], []),
    (2, 3, [0], [(0, 0)]),
    (-2, 3, [0], [(0, 0)]),
    (3, 2, [0, 1], [(0, 1), (1, 1)]),
  )

  solution = arena_of([[0, 0, 1], [1]], []).parity(state => [first, second][state]).solve()
  expect solution.region(:hero) == won and moves_of(solution) == made
  expect solution.region(:rival) == [0, 1].filter(state => not won.has(state))
}

test "0.0 and -0.0 are one state, and a NaN is none" {
  arena = Arena([0.0, -0.0, 1.0], _ => :hero, _ => [0.0])
  expect arena.states().size == 2

  game = arena.safety(_ => true)
  solution = game.solve()
  expect solution.winner(-0.0) == :hero and solution.winning_move(-0.0) == 0.0
  expect solution.winner(nan) is none and solution.winning_move(nan) is none

  expect game.check_strategy(:hero, [1.0], _ => -0.0) succeeds
  game.check_strategy(:hero, [1.0], _ => nan) catch :beaten(defeat) {
    expect defeat == Defeat { loser: :hero, play: [1.0], ending: :no_legal_move }
    return
  }

  panic("a move to a NaN is beaten")
}
