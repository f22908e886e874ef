// A perfect opponent for a puzzle. Two players take turns removing 1, 3 or 4 stones from a pile,
// and whoever takes the last one wins.

import games { Arena, Player }

data Position { stones: Int, is_heros_turn: Bool }
Position is Ordered

fn owner(position: Position) -> Player {
  if position.is_heros_turn { :hero } else { :rival }
}

fn moves(position: Position) -> List<Position> {
  [1, 3, 4].filter(count => count <= position.stones).map(count => Position {
    stones: position.stones - count,
    is_heros_turn: not position.is_heros_turn,
  })
}

fn main() {
  starts = List.filled_by(10, i => Position { stones: i + 1, is_heros_turn: true })
  arena = Arena.explore(starts, owner, moves)
  game = arena.reachability(position => position.stones == 0 and not position.is_heros_turn)

  solution = game.solve()
  game.check(solution)

  for start in starts {
    match solution.winning_move(start) {
      some(next) => Console.print("{start.stones}: take {start.stones - next.stones}")
      none => Console.print("{start.stones}: any move loses")
    }
  }

  // The checker shows why it isn't enough to take as many as you can.
  game.check_strategy(
    :hero,
    [starts[7]],
    position => copy moves(position).last(),
  ) catch :beaten(defeat) {
    Console.print("Greed loses from 8: {defeat.play.map(position => position.stones)}")
  }
}
