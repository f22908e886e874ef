import graph { Graph }
import ./numbered { Arena }

// The rival owns every state, and each leads to the next, round a ring.
fn ring(priorities: List<Int>) -> Game {
  size = priorities.size
  moves = Graph.filled_by(size, (edit edges, state) => edges.add((state + 1) % size))
  arena = Arena { owners: List.filled(size, :rival), moves }
  Game { arena: Frozen.of(arena), goal: :parity(priorities) }
}

test "a ranking is confirmed only if it shows the win" {
  ranking = Ranking { order: [2, 1, 0], positions: [2, 1, 0] }
  choices: List<u32?> = [none, none, none]
  expect confirms(ring([4, 3, 1]), :hero, choices, [1], ranking)
  expect not confirms(ring([4, 5, 1]), :hero, choices, [1], ranking)
  expect not confirms(ring([3, 2, 1]), :hero, choices, [1], ranking)

  partial = Ranking { order: [1, 0], positions: [1, 0, 0] }
  expect not confirms(ring([4, 3, 1]), :hero, choices, [1], partial)
}
