// Solving with a preference, in small games whose answers are worked out by hand.

import games { Arena, Game, Player, Solution }
import ./helpers { arena_of, moves_of }

// The only target is 0.
fn reach_0(moves: [List<Int>], rivals: [Int]) -> Game<Int> {
  arena_of(moves, rivals).reachability(state => state == 0)
}

fn seven_states() -> Game<Int> {
  reach_0([[1], [0], [0, 1], [0, 1, 2, 4], [3, 5, 6], [5], []], [2, 4])
}

// Solves with these (from, to) preferences, and has the checker accept the solution.
fn preferring(game: Game<Int>, preferred: [(Int, Int)]) -> Solution<Int> {
  solution = game.solve_preferring(state => preferred.first_where(move => move.0 == state)?.1)
  game.check(solution)
  expect Player.all.all(player => solution.region(player) == game.solve().region(player))
  solution
}

test "both players make their preferred moves" {
  (heros, rivals) = each((2, 6), (1, 5))
  solution = preferring(seven_states(), [(3, heros), (4, rivals)])
  expect solution.region(:hero) == [0, 1, 2, 3] and solution.region(:rival) == [4, 5, 6]
  expect moves_of(solution) == [(1, 0), (3, heros), (4, rivals)]
}

test "a preference that's illegal, unknown, the opponent's or a loser's is passed over" {
  preferred = each<List<(Int, Int)>>([(3, 4), (4, 3)], [(1, 2), (2, 1), (3, 99), (5, 5)])
  expect moves_of(preferring(seven_states(), preferred)) is [(1, 0), (3, 0 | 1 | 2), (4, 5 | 6)]
}

test "a preference isn't asked where play is over, or twice" {
  var asked = List<Int>()
  solution = seven_states().solve_preferring(state => {
    if state == 0 or state == 6 { panic("play is over") }
    asked.push(state)
    none
  })

  expect asked.sorted() == [1, 3, 4]
  expect moves_of(solution) == moves_of(seven_states().solve())
}

test "a safe move can be preferred, and an unsafe one can't" {
  game = arena_of([[1, 0, 2], [0], []], [1]).safety(state => state != 2)
  expect preferring(game, [(0, 0)]).winning_move(0) == 0
  expect preferring(game, [(0, 1)]).winning_move(0) == 1
  expect preferring(game, [(0, 2)]).winning_move(0) is some(0 | 1)
}

test "either winning loop of a parity game can be preferred" {
  game = arena_of([[1, 2, 3], [0], [0], [3]], [1, 2, 3]).parity(state => [1, 2, 4, 3][state])
  expect game.solve().region(:hero) == [0, 1, 2]
  expect preferring(game, [(0, 1)]).winning_move(0) == 1
  expect preferring(game, [(0, 2)]).winning_move(0) == 2
  expect preferring(game, [(0, 3)]).winning_move(0) is some(1 | 2)
}

test "a state with no preference changes its move, to make way for one that has" {
  // Without a preference, 2 moves to 1.
  game = reach_0([[], [0, 2], [1, 3], [4], [0]], [])
  expect moves_of(preferring(game, [(1, 2)])) == [(1, 2), (2, 3), (3, 4), (4, 0)]
}

test "a preference for waiting forever is passed over, and one elsewhere isn't" {
  game = reach_0([[], [0, 1], [0, 3], [0]], [])
  expect moves_of(preferring(game, [(1, 1), (2, 3)])) == [(1, 0), (2, 3), (3, 0)]
}

test "a preferred state only has to equal one of the game's" {
  game = Arena([0.0, 1.0], _ => :hero, _ => [1.0, 0.0]).safety(_ => true)
  expect game.solve_preferring(_ => -0.0).winning_move(1.0) == 0.0
  expect game.solve_preferring(_ => 0.0 / 0.0).winning_move(1.0) is not none
}

test "one preference of a loop is passed over, and none that leads to the loop" {
  game = reach_0([[], [0, 2], [0, 3], [0, 4], [0, 2]], [])
  made = moves_of(preferring(game, [(1, 2), (2, 3), (3, 4), (4, 2)]))
  expect made.has((1, 2)) and made.count(move => move.1 == 0) == 1
}

test "which preference of a loop is passed over doesn't depend on how the states are listed" {
  moves: List<List<Int>> = [[], [0, 2], [0, 3], [0, 1]]
  listings: List<List<Int>> = [[0, 1, 2, 3], [3, 1, 2, 0, 3]]
  made = listings.map(listed => {
    game = Arena<Int>.new(listed, _ => :hero, state => moves[state]).reachability(at => at == 0)
    moves_of(preferring(game, [(1, 2), (2, 3), (3, 1)]))
  })

  expect made[0] == made[1]
  expect made[0] is [(1, 0), (2, 3), (3, 1)] | [(1, 2), (2, 0), (3, 1)] | [(1, 2), (2, 3), (3, 0)]
}

test "a preference is passed over if the opponent could close a loop with it" {
  game = reach_0([[], [0, 2], [0, 1], [0, 2]], [2])
  expect moves_of(preferring(game, [(1, 2), (3, 2)])) == [(1, 0), (3, 2)]
}

test "the rival of a safety game can't put off the unsafe state forever" {
  game = arena_of([[], [0, 1], [0, 1]], [1, 2]).safety(state => state != 0)
  expect moves_of(preferring(game, [(1, 1), (2, 1)])) == [(1, 0), (2, 1)]
}

test "a preferred loop is kept if its owner wins it, even beside one that they lose" {
  // The rival's 0 can go to 1, which may wait, or to 2, which has a loop with 3.
  arena = arena_of([[1, 2], [0, 1], [0, 3], [0, 2]], [0])
  game = arena.parity(state => [4, 1, 1, 2][state])
  expect moves_of(preferring(game, [(1, 1), (2, 3), (3, 2)])) == [(1, 0), (2, 3), (3, 2)]
}

test "a wait of two moves is passed over, and if it can't be left the game is lost" {
  (preferred, priorities) = ([(1, 2), (4, 5)], [2, 1, 1, 2, 1, 1])
  ring = arena_of([[1], [2, 3], [1], [4], [5, 0], [4]], []).parity(state => priorities[state])
  for solution in [ring.solve(), preferring(ring, preferred)] {
    expect solution.region(:hero) == [0, 1, 2, 3, 4, 5]
    expect moves_of(solution) == [(0, 1), (1, 3), (2, 1), (3, 4), (4, 0), (5, 4)]
  }

  line = arena_of([[1], [2, 3], [1], [4], [5], [4]], []).parity(state => priorities[state])
  for solution in [line.solve(), preferring(line, preferred)] {
    expect solution.region(:rival) == [0, 1, 2, 3, 4, 5] and moves_of(solution).is_empty()
  }
}

test "a preference is kept if its loop has to be broken elsewhere anyway" {
  // The rival's 3 can go to 1 or 2, so moving there from either of them would lose. One prefers
  // that, and the other prefers to move to the first.
  (first, second) = each((1, 2), (2, 1))
  game = reach_0([[], [0, 2, 3], [0, 1, 3], [1, 2]], [3])
  solution = preferring(game, [(first, 3), (second, first)])
  expect solution.winning_move(first) == 0 and solution.winning_move(second) == first
}

// The rival's 2 can go back to 1, so 1 can't move to 2. All the rest prefer to move to 1.
test "only the preference that's to blame is lost, if the game is small or that one is dropped" {
  (size, is_dropped) = each((1000, false), (2000, true), (100_000, true))
  states = List.filled_by(size, state => state)
  moves = states.map(state => match state {
    0 => List<Int>()
    1 => [0, 2]
    2 => states.filter(to => to != 0 and to != 2)
    else => [0, 1]
  })

  solution = reach_0(moves, [2]).solve_preferring(state => {
    if state != 1 { 1 } else if is_dropped { none } else { 2 }
  })

  expect solution.region(:hero) == states and solution.winning_move(1) == 0
  expect states[3..].all(state => solution.winning_move(state) == 1)
}
