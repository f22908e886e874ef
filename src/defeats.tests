import graph { Graph }
import ./numbered { Arena }

// The hero owns 0 and 3, and is stuck at 3. The rival can go round 1 and 2, or back to 0.
fn is_confirmed(choice: u32?, play: [Int], ending: Ending) -> Bool {
  moves = Graph.of_lists([[1, 3], [0, 2], [1], []])
  arena = Arena { owners: [:hero, :rival, :rival, :hero], moves }
  game = Game { arena: Frozen.of(arena), goal: :parity([2, 0, 1, 0]) }
  confirms(game, :hero, [choice, none, none, none], Defeat { play, ending })
}

test is_confirmed {
  3, [0, 3], :lost                => true
  1, [0, 3], :lost                => false
  3, [0, 3], :no_legal_move       => false
  2, [0], :no_legal_move          => true
  1, [0], :no_legal_move          => false
  1, [0, 1, 2, 1], :loops_from(1) => true
  1, [0, 1, 0], :loops_from(0)    => false
  1, [0, 1, 2], :loops_from(1)    => false
  2, [0, 2, 1, 2], :loops_from(1) => false
  1, [], :lost                    => false
  1, [4], :lost                   => false
}
