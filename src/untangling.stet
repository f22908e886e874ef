// Chooses which of a player's preferences to give up, when together they close loops that the
// player loses. It only proposes, so a slip here could cost a preference, but not a win.

import graph { Graph }
import ./numbered { Game, Player, Solution, favored_by }
import ./predecessors { Predecessors }

// Returns preferences that the player can make all of, and still win all of their states. One is
// only left out if the solution doesn't make it, and it's on a losing loop of preferred moves, the
// solution's moves and the opponent's.
//
// It looks for those loops as ranking.stet does, so it takes linear time if there's one priority.
pub fn untangle(game: Game, player: Player, solution: Solution, usable: [u32?]) -> List<u32?> {
  var tangle = Tangle(game, player, solution, usable)
  while tangle.ranges.pop() is some((start, end)) { tangle.split(start, end) }

  tangle.kept
}

// The player's states are put in an order in which a move to an earlier state is always safe.
type Tangle {
  game: read Game,
  player: Player,
  // Its moves are what the player can fall back on.
  solution: read Solution,
  predecessors: Predecessors,
  kept: List<u32?>,
  order: List<u32>,
  // Where each state is in `order`. The opponent's states count as coming after it.
  positions: List<u32>,
  // The parts of `order` that may still have losing loops. No fallback leads past one's end.
  ranges: List<(Size, Size)>,
  // The states that are still to be placed, in the range that's being worked on.
  next: Size = 0,
  end: Size = 0,
  // During `cut`, how many of an opponent's state's moves go to states that aren't placed.
  escapes: List<Size>,
  // During `cut`, whether a state may give up its preference, and those that may have a way to.
  is_loose: List<Bool>,
  due: List<u32> = [],
}

fn Tangle.new(game: Game, player: Player, solution: Solution, usable: [u32?]) -> Tangle {
  count = game.state_count()
  order =
    List.filled_by(count, state => u32(state)).filter(state => solution.winners[state] == player)
  var positions = List.filled(count, u32(order.size))
  for position, state in order { positions[state] = u32(position) }

  Tangle {
    game,
    player,
    solution,
    predecessors: Predecessors(game.playable_moves()),
    kept: copy usable,
    ranges: [(0, order.size)],
    order,
    positions,
    escapes: List.filled(count, 0),
    is_loose: List.filled(count, false),
  }
}

// Which of the player's moves a graph has. It has all of the opponent's.
type Moves = preferred | fallback | both

// The moves among `order[start..end]`. Node n is `order[start + n]`.
fn Tangle.graph_of(self, start: Size, end: Size, moves: Moves) -> Graph {
  Graph.of(@order[start..end], (edit edges, state) => {
    if @game.winner_at(state) is not none { return }

    fallback = @solution.choices[state]
    preferred = @kept[state] else fallback
    for to in @game.arena.moves.successors(state) {
      is_made = @game.arena.owners[state] != @player
        or (to == preferred and moves != :fallback)
        or (to == fallback and moves != :preferred)
      if is_made and start <= @positions[to] < end { edges.add(@positions[to] - start) }
    }
  })
}

// Sorts a range into strongly connected components, and deals with those that have losing loops.
fn Tangle.split(edit self, start: Size, end: Size) {
  members = copy @order[start..end]
  for state in members {
    if @kept[state] is some(to) and @positions[to] >= end { @kept[state] = none }
  }

  moves = @graph_of(start, end, :both)
  components = moves.strongly_connected_components()
  @next = start
  for component in 0..components.count {
    nodes = components.members(component)
    states = nodes.map(node => members[node])
    (first, last) = (@next, @next + states.size)
    @end = last

    priorities = states.map(state => @game.priority(state))
    worst = priorities.filter(priority => favored_by(priority) != @player).max()
    if worst is some(highest) and moves.is_on_cycle(components, nodes[0]) {
      // The player wins any loop through a state that outranks all the opponent's.
      @place_all(states.filter(state => @game.priority(state) > highest))
      rest = @next
      @place_all(states)
      if rest > first { @ranges.push((rest, last)) } else { @cut(first, last) }
    } else {
      @place_all(states)
    }
  }
}

// Orders a component whose highest priority favors the opponent. It works back from the earlier
// states, as an attractor does, and gives up a preference only when it can get no further.
fn Tangle.cut(edit self, start: Size, end: Size) {
  members = copy @order[start..end]
  deepest_first = @graph_of(start, end, :preferred).postorder(List.filled_by(members.size, n => n))
  blocks = @graph_of(start, end, :fallback).strongly_connected_components()

  @next = start
  for state in members {
    @escapes[state] = @game.arena.moves.successors(state).size
    @is_loose[state] = false
  }

  for state in members {
    for to in @game.arena.moves.successors(state) {
      if @positions[to] < start { @notice(state, to) }
    }
  }

  @spread(start)

  // A preference that only leads to a loop comes after those that are on it, so it's likely to be
  // kept.
  for state in deepest_first.map(node => members[node]) {
    if @kept[state] is none or @kept[state] == @solution.choices[state] { continue }

    @is_loose[state] = true
    @due.push(state)
    @spread(@next)
  }

  // What's left can only be won by going around a loop, and the fallbacks have those.
  for block in 0..blocks.count {
    first = @next
    @place_all(blocks.members(block).map(node => members[node]))
    if @next > first { @ranges.push((first, @next)) }
    @spread(first)
  }
}

// Follows up the states that were placed from `start` on, until nothing more can be placed.
fn Tangle.spread(edit self, start: Size) {
  var searched = start
  loop {
    while searched < @next {
      to = @order[searched]
      for from in copy @predecessors.of_state(to) { @notice(from, to) }
      searched += 1
    }

    state = @due.pop() else return
    if @is_unplaced(state) and @has_way_out(state) {
      @kept[state] = none
      @place(state)
    }
  }
}

// Takes in a move to a state that's been placed.
fn Tangle.notice(edit self, from: u32, to: u32) {
  if not @is_unplaced(from) { return }

  if @game.arena.owners[from] != @player {
    @escapes[from] -= 1
    if @escapes[from] == 0 { @place(from) }
  } else if @kept[from] is none or @kept[from] == to {
    @place(from)
  } else if @is_loose[from] {
    @due.push(from)
  }
}

fn Tangle.has_way_out(self, state: u32) -> Bool {
  @game.arena.moves.successors(state).any(to => @positions[to] < @next)
}

fn Tangle.is_unplaced(self, state: u32) -> Bool { @next <= @positions[state] < @end }

// Skips those that have been placed already.
fn Tangle.place_all(edit self, states: [u32]) {
  for state in states {
    if @positions[state] >= @next { @place(state) }
  }
}

// Swaps a state with the first that isn't placed.
fn Tangle.place(edit self, state: u32) {
  displaced = @order[@next]
  @order.swap(@positions[state], @next)
  @positions.swap(state, displaced)
  @next += 1
}
