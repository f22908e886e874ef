import games { Arena, Game, Player }

fn message(game: Game<Int>, player: Player, start: Int, choice: Int?) -> Text {
  game.check_strategy(player, [start], _ => choice) catch e { return "{e}" }
  "accepted"
}

test "a rejection says how the strategy loses" {
  arena = Arena<Int>.new([0, 1, 2], _ => :hero, _ => [1, 2])
  game = arena.reachability(state => state == 2)
  expect message(game, :hero, 0, 2) == "accepted"
  expect message(game, :hero, 0, 1)
    == "the hero loses the play [0, 1, 1], which repeats [1, 1] forever"
  expect message(game, :hero, 0, 0) == "the hero's strategy has no legal move after [0]"
  expect message(game, :rival, 0, none) == "the rival loses the play [0, 2]"
  expect message(game, :hero, 7, none) == "7 isn't one of the game's states"
}

test "a refused arena names the move at fault" {
  _ = Arena<Int>.new([1], _ => :hero, _ => [2]) catch e {
    expect "{e}" == "1 has a move to 2, which isn't one of the states"
    return
  }

  panic("the arena is refused")
}
