// Why an attractor takes linear time. Each state's predecessors are searched at most once, and its
// moves are counted at most once. The sums here go over the first `count` states.

part of solver

spec fn Solver.out_degree(self, state: Int) -> Int {
  claim result >= 0

  if plays.is_state(@game, state) { @game.arena.moves.successors(state).size } else { 0 }
}

// The moves from the states that come before `end`.
spec fn Solver.moves_before(self, end: Int, count: Int) -> Int {
  decreases count
  claim result >= 0

  if count <= 0 { return 0 }
  @moves_before(end, count - 1) + if @at(count - 1) < end { @out_degree(count - 1) } else { 0 }
}

// Where one of some states is in `order`, or the end of that if they've run out.
spec fn Solver.place_of(self, states: [u32], index: Int) -> Int {
  if states.get(index) is some(state) { @at(state) } else { @order.size }
}

// The moves to the states that the search hasn't come to.
spec fn Solver.unsearched(self, next: Int, count: Int) -> Int {
  decreases count
  claim 0 <= result <= @predecessors.moves_to_first(count)

  if count <= 0 { return 0 }
  @unsearched(next, count - 1)
    + if @at(count - 1) >= next { @predecessors.in_degree(count - 1) } else { 0 }
}

// The moves from the states whose escapes may yet be counted.
spec fn Solver.uncounted(self, end: Int, count: Int) -> Int {
  decreases count
  claim result >= 0

  if count <= 0 { return 0 }
  @uncounted(end, count - 1)
    + if @may_be_counted(end, count - 1) { @out_degree(count - 1) } else { 0 }
}

spec fn Solver.may_be_counted(self, end: Int, state: Int) -> Bool {
  @at(state) >= end and @escapes.get(state) == 0
}

spec fn Solver.all_go_to(self, player: Player, start: Int) -> Bool {
  every state in 0..@order.size {
    if @at(state) >= start { @winners[state] == player }
  }
}

proof fn Solver.no_moves_are_extra(self) {
  claim @moves_before(@order.size, @order.size) <= @game.move_count()

  prove every count in 0..@order.size + 1 {
    @moves_before(@order.size, count) <= @game.arena.moves.first_edge(count)
  }
}

proof fn Solver.moves_before_grow(self, state: u32, end: Int, count: Int) {
  require @at(state) < end
  claim @moves_before(@at(state), count) + (if state < count { @out_degree(state) } else { 0 })
    <= @moves_before(end, count)
  decreases count

  if count > 0 { @moves_before_grow(state, end, count - 1) }
}

proof fn Solver.work_is_linear(self, next: Int, end: Int) {
  claim @unsearched(next, @order.size) <= @game.move_count(),
    @uncounted(end, @order.size) <= @game.move_count()

  @predecessors.have_no_more_moves(@game)
  prove every count in 0..@order.size + 1 {
    @uncounted(end, count) <= @game.arena.moves.first_edge(count)
  }
}

proof fn Solver.state_is_searched(self, before: Solver, next: Int, end: Int, count: Int) {
  require @keeps_places(before, end),
    identical(@predecessors, before.predecessors),
    0 <= next < end <= @order.size,
    count <= @order.size
  claim before.unsearched(next, count) - @unsearched(next + 1, count)
    == if before.order[next] < count { @predecessors.in_degree(before.order[next]) } else { 0 }
  decreases count

  if count > 0 { @state_is_searched(before, next, end, count - 1) }
}

// Once a state's escapes have been counted, they stay above 0 until it joins the attractor.
proof fn Solver.count_is_paid_for(self, before: Solver, was: Int, end: Int, from: u32, count: Int) {
  require @keeps_places(before, was),
    was <= end,
    count <= @order.size,
    not @may_be_counted(end, from)
  require every state in 0..@order.size {
    state == from or @escapes[state] == before.escapes[state]
  }

  claim before.uncounted(was, count) - @uncounted(end, count)
    >= if from < count and before.may_be_counted(was, from) { @out_degree(from) } else { 0 }
  decreases count

  if count > 0 { @count_is_paid_for(before, was, end, from, count - 1) }
}
