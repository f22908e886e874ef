// Why Zielonka's algorithm gives each state to a player who wins it.
//
// The solver's `order` is itself the evidence. A winner's strategy only moves to an earlier state,
// or else passes no priority on the way that could win a loop for the opponent.

part of solver

// No state of the subgame has to leave it.
spec fn Solver.can_stay(self, start: Int) -> Bool {
  every state in 0..@order.size {
    if @at(state) >= start and moves_from(@game, state).size > 0 {
      any to in moves_from(@game, state) { @at(to) >= start }
    }
  }
}

// No play ends in the subgame.
spec fn Solver.is_endless(self, start: Int) -> Bool {
  every state in 0..@order.size {
    if @at(state) >= start { moves_from(@game, state).size > 0 }
  }
}

spec fn Solver.winner(self, state: Int) -> Player { @winners.get(state) else :hero }

spec fn Solver.all_go_to(self, player: Player, start: Int) -> Bool {
  every state in 0..@order.size {
    if @at(state) >= start { @winners[state] == player }
  }
}

// Whether the state's winner may have to face this move, or chooses it.
spec fn Solver.follows(self, from: Int, to: u32) -> Bool {
  not @is_owned_by(from, @winner(from)) or @choice(from) == to
}

spec fn Solver.chooses_within(self, state: Int, start: Int) -> Bool {
  @choice(state) is some(choice) and moves_from(@game, state).has(choice) and @at(choice) >= start
}

spec fn Solver.is_sound_move(self, player: Player, from: Int, to: Int) -> Bool {
  every top in 0..@order.size { loops.cannot_climb(@game, player, @positions, from, to, top) }
}

// In the subgame that begins at `base`, the state's winner keeps play among their own states before
// `end`, by sound moves.
spec fn Solver.is_won(self, base: Int, end: Int, state: Int) -> Bool {
  winner = @winner(state)
  moves = moves_from(@game, state)
  if moves.size == 0 { return plays.can_stand_at(@game, winner, [], state) }

  (not @is_owned_by(state, winner) or @chooses_within(state, base)) and every to in moves {
    if @follows(state, to) and @at(to) >= base {
      @at(to) < end and @winner(to) == winner and @is_sound_move(winner, state, to)
    }
  }
}

// A later state's owner could only move into `order[base..end]` by giving the game away.
spec fn Solver.is_shut(self, base: Int, end: Int) -> Bool {
  every state in 0..@order.size {
    every to in moves_from(@game, state) {
      if @at(state) >= end and base <= @at(to) < end { not @is_owned_by(state, @winner(to)) }
    }
  }
}

// In the subgame that begins at `base`, the winners before `end` are final.
spec fn Solver.is_settled(self, base: Int, end: Int) -> Bool {
  opaque

  claim if result { 0 <= base <= end <= @order.size }
  claim if base == end and 0 <= end <= @order.size { result }

  0 <= base <= end <= @order.size and @is_shut(base, end) and every state in 0..@order.size {
    if base <= @at(state) < end { @is_won(base, end, state) }
  }
}

// The state's priority is above all in the subgame that favor the opponent.
spec fn Solver.is_top(self, player: Player, start: Int, state: Int) -> Bool {
  every other in 0..@order.size {
    if @at(other) >= start and not favors(@game, player, other) {
      priority_of(@game, other) < priority_of(@game, state)
    }
  }
}

// `order[start..end]` has the subgame's top states and their attractor.
spec fn Solver.is_open(self, player: Player, start: Int, end: Int) -> Bool {
  opaque

  @can_stay(start)
    and @is_endless(start)
    and @is_shut(start, end)
    and every state in 0..@order.size {
      if start <= @at(state) < end {
        @winner(state) == player
          and (@is_attracted(player, start, state)
            or (@is_top(player, start, state) and @chooses_within(state, start)))
      }
    }
}

// What holds of the rounds on the stack, while the subgame at `inner` is being solved.
spec fn Solver.are_waiting(self, rounds: [Round], inner: Int) -> Bool {
  decreases rounds.size

  round = rounds.last() else return inner == 0
  round.start < inner
    and @is_open(round.player, round.start, inner)
    and @is_settled(round.base, round.start)
    and @are_waiting(rounds[..rounds.size - 1], round.base)
}

proof fn Solver.only_targets_are_first(self, before: Solver, start: Int, targets: [u32]) {
  require @begins_with(before, start, targets), start >= 0
  claim every state in 0..@order.size {
    if start <= @at(state) < start + targets.size { targets[@at(state) - start] == state }
  }
}

proof fn Solver.endings_are_won(self, player: Player, start: Int, end: Int) {
  require every state in 0..@order.size {
    if start <= @at(state) < end {
      @game.winner_at(state) == player and @winners[state] == player
    }
  }

  claim every state in 0..@order.size {
    if start <= @at(state) < end { @is_won(start, end, state) }
  }
}

proof fn Solver.attractor_is_settled(self, player: Player, start: Int, first: Int, end: Int) {
  require @is_attractor(player, start, first, end)
  require every state in 0..@order.size {
    if start <= @at(state) < first { @is_won(start, first, state) }
  }

  claim @is_settled(start, end)

  prove @is_shut(start, end)
  prove every state in 0..@order.size {
    if start <= @at(state) < end { @is_won(start, end, state) }
  } by {
    if @at(state) < first {
      prove @is_won(start, first, state)
    } else {
      prove @is_attracted(player, start, state)
    }
  }

  unfold @is_settled(start, end)
}

// Removing an attractor leaves no new dead ends.
proof fn Solver.play_can_stay_out(
  self,
  before: Solver,
  player: Player,
  start: Int,
  first: Int,
  end: Int,
) {
  require before.can_stay(start), @keeps(before, start), @is_attractor(player, start, first, end)
  claim @can_stay(start), @can_stay(end)
}

proof fn Solver.settled_parts_join(self, base: Int, middle: Int, end: Int) {
  require @is_settled(base, middle), @is_settled(middle, end)
  claim @is_settled(base, end)

  unfold @is_settled(middle, end)

  // Only a state's loser can move from the later part to the earlier, and that doesn't save them.
  prove every state in 0..@order.size {
    if middle <= @at(state) < end { @is_won(base, end, state) }
  } by {
    prove @is_won(middle, end, state)
  }

  unfold @is_settled(base, end)
}

proof fn Solver.round_is_open(self, player: Player, start: Int, first: Int, end: Int) {
  require @is_attractor(player, start, first, end), @can_stay(start), @is_endless(start)
  require every state in 0..@order.size {
    if start <= @at(state) < first {
      @is_top(player, start, state) and @chooses_within(state, start)
    }
  }

  claim @is_open(player, start, end)
}

// A play that keeps coming back to the top states is the player's, and so is one that stays further
// in. Each case has a lemma, which keeps the search short enough for any importer's release.
proof fn Solver.round_is_won(self, player: Player, start: Int, inner: Int) {
  require 0 <= start < inner, @is_open(player, start, inner), @is_settled(inner, @order.size)
  require @all_go_to(player, start)
  claim @is_settled(start, @order.size)

  prove every state in 0..@order.size {
    if @at(state) >= start { @is_won(start, @order.size, state) }
  } by {
    if @at(state) >= inner {
      @inner_state_is_won(player, start, inner, state)
    } else {
      // It's a top state, or is attracted to one.
      @open_state_is_won(player, start, inner, state)
    }
  }

  @won_subgame_is_settled(start)
}

proof fn Solver.inner_state_is_won(self, player: Player, start: Int, inner: Int, state: Int) {
  require @all_go_to(player, start), @is_settled(inner, @order.size)
  require 0 <= state < @order.size, start < inner <= @at(state)
  claim @is_won(start, @order.size, state)

  @settled_state_is_won(inner, @order.size, state)
}

proof fn Solver.settled_state_is_won(self, base: Int, end: Int, state: Int) {
  require @is_settled(base, end), 0 <= state < @order.size, base <= @at(state) < end
  claim @is_won(base, end, state)

  unfold @is_settled(base, end)
}

proof fn Solver.open_state_is_won(self, player: Player, start: Int, inner: Int, state: Int) {
  require @all_go_to(player, start), @is_open(player, start, inner)
  require 0 <= state < @order.size, start <= @at(state) < inner
  claim @is_won(start, @order.size, state)

  // The round opened with its top states and their attractor.
  unfold @is_open(player, start, inner)

  // This state is one or the other.
  cases @is_attracted(player, start, state)
}

proof fn Solver.won_subgame_is_settled(self, start: Int) {
  require 0 <= start <= @order.size,
    every state in 0..@order.size {
      if @at(state) >= start { @is_won(start, @order.size, state) }
    }

  claim @is_settled(start, @order.size)

  unfold @is_settled(start, @order.size)
}

// The player can't move from a state that they lost further in to the top states' attractor.
proof fn Solver.loss_stands(self, player: Player, start: Int, inner: Int, state: u32) {
  require 0 <= start < inner, @is_open(player, start, inner), @is_settled(inner, @order.size)
  require state < @order.size, @at(state) >= start, @winner(state) != player
  claim @is_won(start, @order.size, state)

  @settled_state_is_won(inner, @order.size, state)

  // The attractor shuts the player out, so the moves that have to be faced stay further in.
  prove every to in moves_from(@game, state) {
    if @follows(state, to) and @at(to) >= start { @at(to) >= inner }
  }
}

// The lost states keep their order as they move to the front, so their moves are still sound.
proof fn Solver.loss_moves_forward(self, before: Solver, start: Int, lost: [u32], state: u32) {
  require start >= 0,
    before.has_in_order(start, lost),
    @keeps(before, start),
    @begins_with(before, start, lost)
  require lost.has(state), before.is_won(start, before.order.size, state)
  require every other in lost { @winner(other) == before.winner(state) }
  require every other in 0..@order.size {
    if before.at(other) >= start and before.winner(other) == before.winner(state) {
      lost.has(u32(other))
    }
  }

  claim @is_won(start, start + lost.size, state)

  prove every to in moves_from(@game, state) {
    if @follows(state, to) and @at(to) >= start {
      lost.has(to) and @is_sound_move(@winner(state), state, to)
    }
  } by {
    @targets_keep_sound_moves(before, start, lost, @winner(state), state, to)
  }
}

proof fn Solver.targets_keep_sound_moves(
  self,
  before: Solver,
  start: Int,
  targets: [u32],
  player: Player,
  from: u32,
  to: u32,
) {
  require before.has_in_order(start, targets),
    @begins_with(before, start, targets),
    identical(@game, before.game),
    start >= 0
  require targets.has(from), targets.has(to), before.is_sound_move(player, from, to)
  claim @is_sound_move(player, from, to)

  @only_targets_are_first(before, start, targets)
}

// Solving a later subgame disturbs nothing that's known of the earlier parts.
proof fn Solver.settled_is_kept(self, before: Solver, base: Int, end: Int) {
  require before.is_settled(base, end), @keeps(before, end)
  claim @is_settled(base, end)

  unfold before.is_settled(base, end)
  prove @is_shut(base, end)
  prove every state in 0..@order.size {
    if base <= @at(state) < end { @is_won(base, end, state) }
  } by {
    prove before.is_won(base, end, state)
  }

  unfold @is_settled(base, end)
}

proof fn Solver.open_is_kept(self, before: Solver, player: Player, start: Int, end: Int) {
  require before.is_open(player, start, end), @keeps(before, end), start <= end
  claim @is_open(player, start, end)
}

proof fn Solver.waiting_is_kept(self, before: Solver, rounds: [Round], inner: Int) {
  require before.are_waiting(rounds, inner), @keeps(before, inner)
  claim @are_waiting(rounds, inner)
  decreases rounds.size

  if rounds.last() is some(round) {
    @open_is_kept(before, round.player, round.start, inner)
    @settled_is_kept(before, round.base, round.start)
    @waiting_is_kept(before, rounds[..rounds.size - 1], round.base)
  }
}

// Once the whole game is settled, every play stays with its first state's winner, who wins it.
proof fn Solver.winners_win(self, choices: [u32?]) {
  require @is_settled(0, @order.size), @has_winners_choices(choices)
  claim every state, winner in @winners { plays.wins_from(@game, winner, choices, state) }

  prove every state, winner in @winners { plays.wins_from(@game, winner, choices, state) } by {
    prove every play: List<Int> {
      if plays.is_play(@game, winner, choices, play) and play[0] == state {
        plays.goes_well(@game, winner, choices, play)
      }
    } by {
      @play_goes_well(winner, choices, play)
    }
  }
}

proof fn Solver.winners_are_kept(self, solution: Solution) {
  require @is_settled(0, @order.size), @has_winners_choices(solution.choices)
  require solution.winners == @winners
  claim plays.keeps_winners(@game, solution)
}

proof fn Solver.play_goes_well(self, player: Player, choices: [u32?], play: [Int]) {
  require @is_settled(0, @order.size), @has_winners_choices(choices)
  require plays.is_play(@game, player, choices, play), @winner(play[0]) == player
  claim plays.goes_well(@game, player, choices, play)

  prove every step in 1..play.size {
    if @winner(play[step - 1]) == player {
      @winner(play[step]) == player and @is_sound_move(player, play[step - 1], play[step])
    }
  } by {
    @winner_holds_on(player, choices, play[step - 1], play[step])
  }

  prove every step in 0..play.size { @winner(play[step]) == player }

  loops.are_won(@game, player, @positions, play)
}

// What `is_won` says of one state and one move, in the terms of plays.
proof fn Solver.winner_holds_on(self, player: Player, choices: [u32?], from: Int, to: Int) {
  require @is_settled(0, @order.size), @has_winners_choices(choices)
  require plays.is_state(@game, from), @winner(from) == player
  claim plays.can_stand_at(@game, player, choices, from)
  claim if plays.allows(@game, player, choices, from, to) {
    @winner(to) == player and @is_sound_move(player, from, to)
  }

  unfold @is_settled(0, @order.size)

  // An allowed move is one that `is_won` speaks of.
  if plays.allows(@game, player, choices, from, to) {
    prove moves_from(@game, from).has(u32(to)), @follows(from, u32(to))
  }
}

spec fn Solver.has_winners_choices(self, choices: [u32?]) -> Bool {
  choices.size == @order.size and every state, winner in @winners {
    if @is_owned_by(state, winner) { choices[state] == @choices[state] }
  }
}

// The most turns of `solve_endless`'s loop that a subgame can take: one to open its round and one
// to close it, each followed by a smaller subgame.
spec fn turns_to_solve(size: Int) -> Int {
  decreases size
  claim result >= 0

  if size <= 0 { 0 } else { 2 + 2 * turns_to_solve(size - 1) }
}

spec fn turns_to_close(rounds: [Round], size: Int) -> Int {
  decreases rounds.size
  claim result >= 0

  round = rounds.last() else return 0
  turns_to_close(rounds[..rounds.size - 1], size) + 1 + turns_to_solve(size - round.start - 1)
}

proof fn smaller_takes_fewer_turns(smaller: Int, size: Int) {
  require smaller <= size
  claim turns_to_solve(smaller) <= turns_to_solve(size)
  decreases size - smaller

  if smaller < size { smaller_takes_fewer_turns(smaller, size - 1) }
}
