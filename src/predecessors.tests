import graph { Graph }
import ./numbered { Arena }

test "repeated moves and self-loops are kept, and an ending's moves are left out" {
  moves = Graph.of_lists([[1, 1, 0], [2, 0], [0, 1], []])
  arena = Arena { owners: List.filled(4, :hero), moves }
  game = Game { arena: Frozen.of(arena), goal: :reach([false, false, true, false]) }

  predecessors = Predecessors(game)
  expect predecessors.of_state(0) == [0, 1] and predecessors.of_state(1) == [0, 0]
  expect predecessors.of_state(2) == [1] and predecessors.of_state(3).is_empty()
}
