// Chooses which of a player's preferences to give up, when together they close loops that the
// player loses. It only proposes, so a slip here could cost a preference, but not a win.

part cutting

import graph { Graph }
import ./numbered { Game, Player, Solution, favored_by }
import ./predecessors { Predecessors }

// Returns preferences that the player can make all of, and still win all of their states. One is
// only left out if the solution doesn't make it, and it's on a losing loop of preferred moves, the
// solution's moves and the opponent's.
//
// It looks for those loops as ranking.stet does, so it takes linear time if there's one priority.
pub fn untangle(game: Game, player: Player, solution: Solution, usable: [u32?]) -> List<u32?> {
  var tangle = Tangle(game, player, solution, usable)
  while tangle.ranges.pop() is some((start, end)) { tangle.split(start, end) }

  tangle.kept
}

// The player's states are put in an order in which a move to an earlier state is always safe.
type Tangle {
  game: read Game,
  player: Player,
  // Its moves are what the player can fall back on.
  solution: read Solution,
  predecessors: Predecessors,
  // The preferences that haven't been given up.
  kept: List<u32?>,
  order: List<u32>,
  // Where each state is in `order`. The opponent's states count as coming after it.
  positions: List<u32>,
  // The parts of `order` that may still have losing loops. No fallback leads past one's end.
  ranges: List<(Size, Size)>,
}

fn Tangle.new(game: Game, player: Player, solution: Solution, usable: [u32?]) -> Tangle {
  count = game.state_count()
  order =
    List.filled_by(count, state => u32(state)).filter(state => solution.winners[state] == player)
  var positions = List.filled(count, u32(order.size))
  for position, state in order { positions[state] = u32(position) }

  Tangle {
    game,
    player,
    solution,
    predecessors: Predecessors(game.playable_moves()),
    kept: copy usable,
    ranges: [(0, order.size)],
    order,
    positions,
  }
}

// Which of the player's moves a graph has. It has all of the opponent's.
type Moves = preferred | fallback | both

// The moves among `order[start..end]`. Node n is `order[start + n]`.
fn Tangle.graph_of(self, start: Size, end: Size, moves: Moves) -> Graph {
  Graph.of(@order[start..end], (edit edges, state) => {
    if @game.winner_at(state) is not none { return }

    fallback = @solution.choices[state]
    preferred = @kept[state] else fallback
    for to in @game.arena.moves.successors(state) {
      is_made = @game.arena.owners[state] != @player
        or (to == preferred and moves != :fallback)
        or (to == fallback and moves != :preferred)
      if is_made and start <= @positions[to] < end { edges.add(@positions[to] - start) }
    }
  })
}

// Sorts a range into strongly connected components, and deals with those that have loops.
fn Tangle.split(edit self, start: Size, end: Size) {
  // A move to a later state isn't safe, and no split of this range can make it so.
  for state in @order[start..end] {
    if @kept[state] is some(to) and @positions[to] >= end { @kept[state] = none }
  }

  // A component comes after all those that it can reach.
  moves = @graph_of(start, end, :both)
  components = moves.strongly_connected_components()
  @rearrange(start, components.order.map(node => @order[start + node]))

  var first = start
  for component in 0..components.count {
    nodes = components.members(component)
    if moves.is_on_cycle(components, nodes[0]) { @break_losing_loops(first, first + nodes.size) }
    first += nodes.size
  }
}

// Reorders a component, and adds the parts of it that may still have losing loops to `ranges`.
fn Tangle.break_losing_loops(edit self, start: Size, end: Size) {
  states = @order[start..end]
  priorities = states.map(state => @game.priority(state))
  worst = priorities.filter(priority => favored_by(priority) != @player).max() else return

  // The player wins any loop through a state that outranks all the opponent's.
  top = states.filter(state => @game.priority(state) > worst)
  if top.is_empty() {
    Cut { order, given_up, ranges } = cut(self, start, end)
    @rearrange(start, order)
    for state in given_up { @kept[state] = none }
    @ranges.append(ranges)
  } else {
    rest = states.filter(state => @game.priority(state) <= worst)
    @ranges.push((end - rest.size, end))
    @rearrange(start, top + rest)
  }
}

// Gives the range that begins at `start` a new order of the same states.
fn Tangle.rearrange(edit self, start: Size, states: [u32]) {
  for offset, state in states {
    @order[start + offset] = state
    @positions[state] = u32(start + offset)
  }
}
