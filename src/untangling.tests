import random
import ./numbered { Arena, Goal }
import ./solver

fn game_of(owners: List<Player>, moves: [List<Int>], goal: Goal) -> Game {
  Game { arena: Frozen.of(Arena { owners, moves: Graph.of_lists(moves) }), goal }
}

// Whether some walk makes this move, comes back, and has a highest priority that the player loses.
fn is_on_losing_loop(game: Game, player: Player, moves: [List<Int>], from: Int, to: Int) -> Bool {
  List.filled_by(moves.size, state => state).any(top => {
    below = Graph.of_lists(moves).filter_edges((state, _) => {
      game.winner_at(state) is none and game.priority(state) <= game.priority(top)
    })

    favored_by(game.priority(top)) != player
      and game.priority(from) <= game.priority(top)
      and below.reached([to])[top]
      and below.reached([top])[from]
  })
}

test "the preferences that are kept can all be made, and the rest are on losing loops" {
  kind = each(0..3)
  var rng = random.new(1)
  for round in 0..3000 {
    size = round % 40
    owners = List.filled_by(size, _ => Player.all[rng.below(2)])
    moves = List.filled_by(size, _ => List.filled_by(1 + rng.below(3), _ => rng.below(size)))
    labels = List.filled_by(size, _ => rng.below(8))
    goal: Goal = match kind {
      0 => :reach(labels.map(label => label == 0))
      1 => :stay_safe(labels.map(label => label != 0))
      else => :parity(labels)
    }

    game = game_of(owners, moves, goal)
    solution = solver.solve(game)
    for player in Player.all {
      usable = List<u32?>.filled_by(size, state => {
        if owners[state] != player or solution.choices[state] is none { return none }
        to = try rng.choice(moves[state])
        if solution.winners[to] == player { u32(to) } else { none }
      })

      kept = untangle(game, player, solution, usable)
      narrowed = List.filled_by(size, state => {
        if kept[state] is some(to) { [Int(to)] } else { moves[state] }
      })

      expect solver.solve(game_of(owners, narrowed, goal)).winners == solution.winners

      possible = List.filled_by(size, state => moves[state].filter(to => {
        owners[state] != player or [usable[state], solution.choices[state]].has(u32(to))
      }))

      for state, move in usable {
        expect kept[state] == move
          or (kept[state] is none
            and move is some(to)
            and move != solution.choices[state]
            and is_on_losing_loop(game, player, possible, state, to))
      }
    }
  }
}
