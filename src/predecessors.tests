import graph { Graph }
import ./numbered { Arena, DrawGame, Game }

test "repeated moves and self-loops are kept, and an ending's moves are left out" {
  moves = Graph.of_lists([[1, 1, 0], [2, 0], [0, 1], []])
  arena = Arena { owners: List.filled(4, :hero), moves }
  game = Game { arena: Frozen.of(arena), goal: :reach([false, false, true, false]) }

  predecessors = Predecessors(game.playable_moves())
  expect predecessors.of_state(0) == [0, 1] and predecessors.of_state(1) == [0, 0]
  expect predecessors.of_state(2) == [1] and predecessors.of_state(3).is_empty()
}

test "in a game with draws, the moves of a state that has a result are left out" {
  arena = Arena { owners: List.filled(3, :hero), moves: Graph.of_lists([[1, 2], [0], [0]]) }
  game = DrawGame { arena: Frozen.of(arena), results: [none, :drawn, :won_by(:rival)] }

  predecessors = Predecessors(game.playable_moves())
  expect predecessors.of_state(0).is_empty()
  expect predecessors.of_state(1) == [0] and predecessors.of_state(2) == [0]
}
