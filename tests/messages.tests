import games { Arena, Game, Player }
import ./helpers { arena_of }

fn failure_of<Failure: Shown>(call: fn() fails Failure) -> Text {
  call() catch e { return "{e}" }
  "accepted"
}

fn message(game: Game<Int>, player: Player, start: Int, choice: Int?) -> Text {
  failure_of(() => game.check_strategy(player, [start], _ => choice))
}

test "a rejection says how the strategy loses" {
  arena = Arena<Int>.new([0, 1, 2], _ => :hero, _ => [1, 2])
  game = arena.reachability(state => state == 2)
  expect message(game, :hero, 0, 2) == "accepted"
  expect message(game, :hero, 0, 1)
    == "the hero loses the play [0, 1, 1], which repeats [1, 1] forever"
  expect message(game, :hero, 0, 0) == "the hero's strategy has no legal move after [0]"
  expect message(game, :rival, 0, none) == "the rival loses the play [0, 2]"
  expect message(game, :hero, 7, none) == "7 isn't one of the game's states"
}

test "a refused arena names the move at fault" {
  expect failure_of(() => { _ = Arena<Int>.new([1], _ => :hero, _ => [2]) })
    == "1 has a move to 2, which isn't one of the states"
}

test "a NaN is named when it's refused, as a state or in a region" {
  nan = 0.0 / 0.0
  expect failure_of(() => { _ = Arena([nan], _ => :hero, _ => []) })
    == "NaN can't be a state, since it isn't equal to itself"

  game = Arena([1.0], _ => :hero, _ => [1.0]).safety(_ => true)
  expect failure_of(() => game.check_strategy(:hero, [nan], _ => 1.0))
    == "NaN isn't one of the game's states"
}

test "another game's solution is rejected for a state that only one of them has" {
  small = arena_of([[0]], []).safety(_ => true)
  large = arena_of([[0], [1]], []).safety(_ => true)
  expect failure_of(() => large.check(small.solve())) == "the solution has no winner for 1"
  expect failure_of(() => small.check(large.solve())) == "1 isn't one of the game's states"
}
