// Breaks up a component of a tangle whose highest priority favors the opponent.
//
// It places the states one at a time, working back from those that are before the component, as an
// attractor does. It gives up a preference only when it can get no further.

part of untangling

// How to change the component. The tangle stays as it is while this is worked out.
data Cut {
  // The states, in the order that they were placed.
  order: List<u32> = [],
  // The states whose preferences have to go.
  given_up: List<u32> = [],
  // The parts of the tangle's new order that may still have losing loops.
  ranges: List<(Size, Size)> = [],
}

// The component is `tangle.order[start..end]`.
fn cut(tangle: Tangle, start: Size, end: Size) -> Cut {
  var cutter = Cutter(tangle, start, end)
  cutter.place_ways_out()
  cutter.place_by_giving_up()
  cutter.place_fallback_loops()
  cutter.cut
}

type Status =
  | unplaced
  // It's unplaced, and will give up its preference as soon as it has a move to a placed state.
  | ready_to_give_up
  | placed

// A state of the component is a node, numbered as in `Tangle.graph_of`.
type Cutter {
  tangle: read Tangle,
  start: Size,
  end: Size,
  cut: Cut = Cut {},
  // For each node, whether it's been placed.
  statuses: List<Status>,
  // For each of the opponent's nodes, how many of its moves may still avoid the placed states.
  escapes: List<Size>,
  // The moves to this many of the placed states have been counted.
  searched: Size = 0,
  // States that are ready to give up, and may now have a move to a placed state.
  to_reconsider: List<u32> = [],
}

fn Cutter.new(tangle: Tangle, start: Size, end: Size) -> Cutter {
  states = tangle.order[start..end]
  escapes: List<Size> = states.map(state => tangle.game.arena.moves.successors(state).size)
  Cutter { tangle, start, end, statuses: List.filled(states.size, :unplaced), escapes }
}

// Places the states from which play leaves the component, with no preference given up.
fn Cutter.place_ways_out(edit self) {
  tangle = @tangle
  for state in tangle.order[@start..@end] {
    for to in tangle.game.arena.moves.successors(state) {
      if tangle.positions[to] < @start { @count_move_to_placed(state, to) }
    }
  }

  @spread()
}

// Lets one more state at a time give up its preference. One that only leads to a loop comes after
// those that are on it, so it's likely to be kept.
fn Cutter.place_by_giving_up(edit self) {
  tangle = @tangle
  nodes = List.filled_by(@end - @start, node => node)
  for node in tangle.graph_of(@start, @end, :preferred).postorder(nodes) {
    state = @state_of(node)
    if @statuses[node] == :placed or tangle.kept[state] is none { continue }
    if tangle.kept[state] == tangle.solution.choices[state] { continue }

    @statuses[node] = :ready_to_give_up
    @to_reconsider.push(state)
    @spread()
  }
}

// What's left can only be won by going around a loop, and the fallbacks have those.
fn Cutter.place_fallback_loops(edit self) {
  if @cut.order.size == @end - @start { return }

  blocks = @tangle.graph_of(@start, @end, :fallback).strongly_connected_components()
  for block in 0..blocks.count {
    first = @start + @cut.order.size
    for node in blocks.members(block) {
      if @statuses[node] != :placed { @place(@state_of(node)) }
    }

    last = @start + @cut.order.size
    if last > first { @cut.ranges.push((first, last)) }
    @spread()
  }
}

// Follows up the states that have been placed, until nothing more can be.
fn Cutter.spread(edit self) {
  tangle = @tangle
  loop {
    while @searched < @cut.order.size {
      to = @cut.order[@searched]
      for from in tangle.predecessors.of_state(to) { @count_move_to_placed(from, to) }
      @searched += 1
    }

    state = @to_reconsider.pop() else return
    if @is_unplaced(state) and @has_move_to_placed(state) {
      @cut.given_up.push(state)
      @place(state)
    }
  }
}

// Places the move's source, if play from there can now be sure to go to a placed state. A state
// that's before the component counts as placed.
fn Cutter.count_move_to_placed(edit self, from: u32, to: u32) {
  if not @is_unplaced(from) { return }

  node = @node_of(from)
  if @tangle.game.arena.owners[from] != @tangle.player {
    @escapes[node] -= 1
    if @escapes[node] == 0 { @place(from) }
  } else if @tangle.kept[from] is none or @tangle.kept[from] == to {
    @place(from)
  } else if @statuses[node] == :ready_to_give_up {
    @to_reconsider.push(from)
  }
}

fn Cutter.has_move_to_placed(self, state: u32) -> Bool {
  moves = @tangle.game.arena.moves.successors(state)
  moves.any(to => @tangle.positions[to] < @end and not @is_unplaced(to))
}

// Whether a state is in the component, and has yet to be placed.
fn Cutter.is_unplaced(self, state: u32) -> Bool {
  @start <= @tangle.positions[state] < @end and @statuses[@node_of(state)] != :placed
}

fn Cutter.place(edit self, state: u32) {
  @statuses[@node_of(state)] = :placed
  @cut.order.push(state)
}

fn Cutter.node_of(self, state: u32) -> Size { @tangle.positions[state] - @start }

fn Cutter.state_of(self, node: Size) -> u32 { @tangle.order[@start + node] }
