// Why `attract` only takes states from which a player can force play into the targets, or else make
// the opponent stay put forever and lose. It leaves none from which they can force play in.

part of solver

spec fn are_inverse(order: [u32], positions: [u32]) -> Bool {
  order.size == positions.size
    and (every at, state in order { state < order.size and positions[state] == at })
    and every state, at in positions { at < order.size and order[at] == state }
}

spec fn Solver.at(self, state: Int) -> Int { @positions.get(state) else 0 }

spec fn Solver.is_owned_by(self, state: Int, player: Player) -> Bool {
  @game.arena.owners.get(state) == player
}

spec fn Solver.choice(self, state: Int) -> u32? { try @choices.get(state) }

// The states before `end` have kept their places and choices, and the others are still after them.
spec fn Solver.keeps_places(self, before: Solver, end: Int) -> Bool {
  identical(@game, before.game) and every state in 0..@game.state_count() {
    if before.at(state) < end {
      @at(state) == before.at(state) and @choice(state) == before.choice(state)
    } else {
      @at(state) >= end
    }
  }
}

// They've kept their winners too, so only the subgame that begins at `end` has changed.
spec fn Solver.keeps(self, before: Solver, end: Int) -> Bool {
  @keeps_places(before, end) and every state in 0..@game.state_count() {
    if before.at(state) < end { @winners.get(state) == before.winners.get(state) }
  }
}

// These states are in the subgame, in this order.
spec fn Solver.has_in_order(self, start: Int, states: [u32]) -> Bool {
  start <= @order.size and every later, state in states {
    state < @order.size
      and @at(state) >= start
      and every earlier in 0..later { @at(states[earlier]) < @at(state) }
  }
}

// The subgame begins with the targets, which have kept their choices.
spec fn Solver.begins_with(self, before: Solver, start: Int, targets: [u32]) -> Bool {
  start + targets.size <= @order.size and every at, target in targets {
    target < @order.size and @at(target) == start + at and @choice(target) == before.choice(target)
  }
}

// The player has been given `order[start..end]`. They can force play from the part that begins at
// `first` into the part before it, unless the opponent stays put and loses by that. They can't
// force it in from any later state.
spec fn Solver.is_attractor(self, player: Player, start: Int, first: Int, end: Int) -> Bool {
  0 <= start <= first <= end <= @order.size
    and @are_attracted(player, start, first, end)
    and every state in 0..@order.size {
      (if start <= @at(state) < end { @winners[state] == player } else { true })
        and (@at(state) < end or @can_avoid(player, start, end, state))
    }
}

spec fn Solver.are_attracted(self, player: Player, start: Int, first: Int, end: Int) -> Bool {
  every state in 0..@game.state_count() {
    if first <= @at(state) < end { @is_attracted(player, start, state) }
  }
}

// The player can make sure that the next state is an earlier one, or else is this one, whose loop
// they win.
spec fn Solver.is_attracted(self, player: Player, start: Int, state: Int) -> Bool {
  moves = moves_from(@game, state)
  if @is_owned_by(state, player) {
    @choice(state) is some(choice) and moves.has(choice) and start <= @at(choice) < @at(state)
  } else {
    moves.size > 0 and every to in moves {
      @at(to) < @at(state) or (to == state and favors(@game, player, state))
    }
  }
}

// The state has no move into `order[start..end]`, or it's the opponent's and has one that goes
// past.
spec fn Solver.can_avoid(self, player: Player, start: Int, end: Int, state: Int) -> Bool {
  moves = moves_from(@game, state)
  (every to in moves { @at(to) < start or @at(to) >= end })
    or (not @is_owned_by(state, player) and any to in moves { @at(to) >= end })
}

// How many of a state's moves go to `order[start..]`.
spec fn Solver.moves_past(self, state: Int, start: Int) -> Int {
  opaque

  claim result >= 0

  moves_from(@game, state).count(to => @at(to) >= start)
}

// How many of a state's moves stay put, if `player` would win a parity game by that.
spec fn Solver.futile_waits(self, player: Player, state: u32) -> Int {
  if @game.goal is :parity(_) and favors(@game, player, state) {
    moves_from(@game, state).count_of(state)
  } else {
    0
  }
}

// The search has seen each move into `order[start..next]`, apart from one for each of the `pending`
// sources, and none of the states from `end` on is attracted by those.
spec fn Solver.are_counted(
  self,
  player: Player,
  start: Int,
  next: Int,
  end: Int,
  pending: [u32],
) -> Bool {
  opaque
  every state in 0..@game.state_count() {
    if @at(state) >= end { @is_counted(player, start, next, pending, u32(state)) }
  }
}

spec fn Solver.is_counted(
  self,
  player: Player,
  start: Int,
  next: Int,
  pending: [u32],
  state: u32,
) -> Bool {
  unseen = @moves_past(state, next) + pending.count_of(state)
  if unseen == @moves_past(state, start) { return @escapes.get(state) == 0 }

  not @is_owned_by(state, player)
    and @futile_waits(player, state) < unseen < @moves_past(state, start)
    and @escapes.get(state) is some(escapes)
    and escapes == unseen - @futile_waits(player, state)
}

// Swapping later states about changes no count.
proof fn Solver.counts_are_kept(self, before: Solver, end: Int, start: Int) {
  require @keeps_places(before, end), start <= end
  claim every state in 0..@order.size {
    @moves_past(state, start) == before.moves_past(state, start)
  }
}

proof fn Solver.count_splits(self, moves: [u32], next: Int) {
  require 0 <= next < @order.size, every to in moves { to < @order.size }
  claim moves.count(to => @at(to) >= next)
    == moves.count(to => @at(to) >= next + 1) + moves.count_of(@order[next])
  decreases moves.size

  if moves.size > 0 { @count_splits(moves[..moves.size - 1], next) }
}

// A state is listed as often as the game's rules let it make the move.
proof fn predecessors_match(game: Game, predecessors: Predecessors, to: u32) {
  require predecessors.are_of(game.playable_moves()), to < game.state_count()
  claim every from: u32 {
    predecessors.of_state(to).count_of(from) == moves_from(game, from).count_of(to)
  }

  predecessors.match_moves(game.playable_moves(), to)

  // The code and the claims agree on where play is over.
  prove every from in 0..game.state_count() {
    game.playable_moves().moves_from(from) == moves_from(game, from)
  }
}

// The moves to the state at `next` are just those of its predecessors.
proof fn Solver.moves_become_pending(
  self,
  before: Solver,
  player: Player,
  start: Int,
  next: Int,
  end: Int,
) {
  require identical(self, Solver { ..before, winners: @winners }),
    0 <= start <= next < end <= @order.size
  require before.are_counted(player, start, next, end, [])
  claim @are_counted(player, start, next + 1, end, @predecessors.of_state(@order[next]))
  claim every from in @predecessors.of_state(@order[next]) {
    moves_from(@game, from).has(@order[next])
  }

  sources = @predecessors.of_state(@order[next])
  predecessors_match(@game, @predecessors, @order[next])

  // The prover is slow to get from a count to `has` by itself.
  prove every from in sources { moves_from(@game, from).count_of(@order[next]) > 0 }

  @counts_are_kept(before, end, start)
  @counts_are_kept(before, end, next)
  prove every state in 0..@order.size {
    @moves_past(state, next) == @moves_past(state, next + 1) + sources.count_of(u32(state))
  } by {
    @count_splits(moves_from(@game, state), next)
  }
}

// What `escapes` says of the source of the next pending move.
proof fn Solver.pending_move_counts(
  self,
  player: Player,
  start: Int,
  next: Int,
  end: Int,
  from: u32,
  rest: [u32],
) {
  require @are_counted(player, start, next, end, [from] + rest),
    from < @order.size,
    next <= end <= @at(from)

  spec waits = @futile_waits(player, from)
  claim (if @escapes[from] == 0 { @moves_past(from, start) } else { @escapes[from] + waits })
    == @moves_past(from, next) + rest.count_of(from) + 1
  claim @moves_past(from, next) >= waits, rest.count_of(from) >= 0
  claim if @moves_past(from, next) == waits {
    every to in moves_from(@game, from) {
      @at(to) < next or (to == from and favors(@game, player, from))
    }
  }

  // Its moves to itself are never seen, since the search hasn't got to it.
  @waits_are_moves_past(moves_from(@game, from), from, next)
}

// A state's moves to `order[start..]` include those that stay put, if it's there itself.
proof fn Solver.waits_are_moves_past(self, moves: [u32], state: u32, start: Int) {
  require @at(state) >= start
  claim moves.count_of(state) <= moves.count(to => @at(to) >= start)
  claim if moves.count_of(state) == moves.count(to => @at(to) >= start) {
    every to in moves { to == state or @at(to) < start }
  }

  decreases moves.size

  if moves.size > 0 { @waits_are_moves_past(moves[..moves.size - 1], state, start) }
}

// A pending move is done with once its source is in the attractor, or has counted it off.
proof fn Solver.move_is_counted(
  self,
  before: Solver,
  player: Player,
  start: Int,
  next: Int,
  was: Int,
  end: Int,
  from: u32,
  rest: [u32],
) {
  require before.are_counted(player, start, next, was, [from] + rest), @keeps_places(before, was)
  require start <= next <= was <= end, from < @order.size
  require every state in 0..@order.size {
    state == from or @escapes[state] == before.escapes[state]
  }

  require @at(from) < end
    or (not @is_owned_by(from, player)
      and @escapes[from] > 0
      and @escapes[from] + before.futile_waits(player, from)
        == before.moves_past(from, next) + rest.count_of(from))
  claim @are_counted(player, start, next, end, rest)

  @counts_are_kept(before, was, start)
  @counts_are_kept(before, was, next)
}

proof fn Solver.attractor_grows(
  self,
  before: Solver,
  player: Player,
  start: Int,
  first: Int,
  end: Int,
  from: u32,
) {
  require before.are_attracted(player, start, first, end), @keeps_places(before, end)
  require from < @order.size, @at(from) == end, @is_attracted(player, start, from)
  claim @are_attracted(player, start, first, end + 1)
}

// Once the queue is empty, every move into the attractor has been seen.
proof fn Solver.nothing_more_is_attracted(self, player: Player, start: Int, end: Int) {
  require @are_counted(player, start, end, end, []), start <= end
  claim every state in 0..@order.size { @at(state) < end or @can_avoid(player, start, end, state) }
}
