// Looks for a loop that a player would lose, among the moves that their strategy allows.

import graph { Graph }
import ./certificate { Ranking }
import ./numbered { Game, Player, favored_by }

// A loop whose highest priority favors the opponent. It begins and ends with the same state.
pub data LosingLoop { states: List<Int> }

// Ranks the states, which no move may lead out of, or finds a loop that makes that impossible.
//
// It splits the states into strongly connected components, puts each one's top priorities last, and
// splits the rest again. So it takes a pass for each priority that favors the opponent, at worst.
pub fn rank(game: Game, player: Player, moves: Graph, take states: List<u32>) -> Ranking
    fails LosingLoop {
  var positions = List.filled(game.state_count(), u32(0))
  for position, state in states { positions[state] = u32(position) }

  // The ranges of `states` that are still to be split.
  var ranges: List<(Size, Size)> = [(0, states.size)]
  while ranges.pop() is some((start, end)) {
    // Node n of `part` is `members[n]`.
    members = copy states[start..end]
    part = Graph.of(members, (edit edges, state) => {
      for target in moves.successors(state) {
        if start <= positions[target] < end { edges.add(positions[target] - start) }
      }
    })

    // A component comes after all those that it can reach.
    components = part.strongly_connected_components()
    var position = start
    for component in 0..components.count {
      var nodes = copy components.members(component)
      if part.is_on_cycle(components, nodes[0]) {
        nodes.sort_by_int(node => game.priority(members[node]))
        worst = nodes.find_last_where(node => favored_by(game.priority(members[node])) != player)
        if worst is some(at) {
          if at == nodes.size - 1 { fail loop_through(nodes[at], part, members) }
          ranges.push((position, position + at + 1))
        }
      }

      for node in nodes {
        states[position] = members[node]
        positions[members[node]] = u32(position)
        position += 1
      }
    }
  }

  Ranking { order: states, positions }
}

fn loop_through(node: u32, part: Graph, members: [u32]) -> LosingLoop {
  path = part.shortest_path(node, other => other == node) else panic("the node is on a cycle")
  LosingLoop { states: path.map(step => Int(members[step])) }
}
