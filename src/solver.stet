// Finds each state's winner, and a winning strategy for each player.

part proofs/attractors, proofs/zielonka

import ./numbered { Game, Player, Solution, favored_by }
import ./plays { moves_from }
import ./predecessors { Predecessors }
import ./proofs/loops { favors, priority_of }

pub fn solve(game: Game) -> Solution {
  // Each state's winner can't be beaten from there.
  claim plays.is_solved(game, result), plays.are_below(result.choices, game.state_count())
  claim plays.has_no_stray_choices(game, result), plays.keeps_winners(game, result)

  // It always gets to an answer.
  claim never panics
  claim terminates

  // Reachability and safety take one attractor for each player's endings, and one for the rest.
  claim if game.goal is not :parity(_) { Solver.attract.calls.size <= 3 }

  var solver = Solver(game)
  after_heros = solver.attract_endings(:hero, 0)
  start = solver.attract_endings(:rival, after_heros)

  // What's left has no endings. For reachability and safety it also has just one priority, so this
  // takes a single round.
  solver.solve_endless(start)
  solver.into_solution()
}

// The states are kept in one list, `order`, and a subgame is all of that list from some start on.
// Removing states from a subgame just swaps them to its front, so subgames need no memory.
type Solver {
  game: read Game,
  predecessors: Predecessors,
  order: List<u32>,
  // Where each state is in `order`.
  positions: List<u32>,
  // During `attract`, how many of a state's moves may still avoid the attractor, or 0 if they
  // haven't been counted.
  escapes: List<Size>,
  winners: List<Player>,
  choices: List<u32?>,
}
  claim @order.size == @game.state_count(), are_inverse(@order, @positions)
  claim @escapes.size == @order.size, @winners.size == @order.size, @choices.size == @order.size
  claim @predecessors.are_of(@game.playable_moves()), plays.are_below(@choices, @order.size)
  claim every state, choice in @choices { choice is none or not plays.is_over(@game, state) }

fn Solver.new(game: Game) -> Solver {
  claim identical(result.game, game), result.is_settled(0, 0), result.can_stay(0)

  count = game.state_count()
  Solver {
    game,
    predecessors: Predecessors(game.playable_moves()),
    order: List.filled_by(count, state => u32(state)),
    positions: List.filled_by(count, state => u32(state)),
    escapes: List.filled(count, 0),
    winners: List.filled(count, :hero),
    choices: List.filled(count, none),
  }
}

fn Solver.subgame(self, start: Size) -> [u32] { @order[start..] }

// Gives `player` the endings that they win, and the attractor of those. Returns the start of the
// subgame that's left.
fn Solver.attract_endings(edit self, player: Player, start: Size) -> Size {
  proved require @is_settled(0, start), @can_stay(start)
  claim @is_settled(0, result), @can_stay(result), identical(@game, (old self).game)
  claim every state in 0..@order.size {
    if @at(state) >= result {
      (old self).at(state) >= start and @game.winner_at(state) != player
    }
  }

  claim Solver.attract.calls.size == 1

  endings = @subgame(start).filter(state => @game.winner_at(state) == player)
  end = @attract(player, start, endings)
  proof {
    @only_targets_are_first(old self, start, endings)
    @endings_are_won(player, start, start + endings.size)
    @attractor_is_settled(player, start, start + endings.size, end)
    @settled_is_kept(old self, 0, start)
    @settled_parts_join(0, start, end)
    @play_can_stay_out(old self, player, start, start + endings.size, end)
  }

  end
}

// A subgame whose top priorities favor `player`. It's waiting for the solution of what's left
// without their attractor. `base` is where it began, before `order[base..start]` was settled.
data Round { base: ProofOnly<Int>, start: Size, player: Player }

// Zielonka's algorithm. It can go as deep as there are priorities, so it keeps its own stack.
fn Solver.solve_endless(edit self, first: Size) {
  proved require @is_settled(0, first), @can_stay(first), @is_endless(first)
  claim @is_settled(0, @order.size), identical(@game, (old self).game)
  claim if @game.goal is not :parity(_) { Solver.attract.calls.size <= 1 }

  var rounds = List<Round>(), start = first
  spec var base = 0
  loop {
    invariant identical(@game, (old self).game), 0 <= base <= start <= @order.size
    invariant @are_waiting(rounds, base), @is_settled(base, start)
    invariant @can_stay(start), @is_endless(start)

    // With just one priority, it opens a round that takes every state, and then closes it.
    invariant if @game.goal is not :parity(_) {
      match rounds {
        [] => Solver.attract.calls.size <= Int(start == @order.size)
        [round] => start == @order.size
          and @all_go_to(round.player, round.start)
          and Solver.attract.calls.size == 1
        else => false
      }
    }

    decreases turns_to_close(rounds, @order.size) + turns_to_solve(@order.size - start)

    spec before = self
    if start < @order.size {
      (player, end) = @open_round(start)
      proof {
        @waiting_is_kept(before, rounds, base)
        @settled_is_kept(before, base, start)
      }

      proof smaller_takes_fewer_turns(@order.size - end, @order.size - start - 1)
      rounds.push(Round { base: proof_only(base), start, player })
      start = end
      spec base = end
    } else {
      round = rounds.pop() else return
      start = @close_round(round, proof_only(base))
      proof {
        @waiting_is_kept(before, rounds, round.base)
        @settled_is_kept(before, round.base, round.start)
        @settled_parts_join(round.base, round.start, start)
        smaller_takes_fewer_turns(@order.size - start, @order.size - round.start - 1)
      }

      spec base = round.base
    }
  }
}

// Gives a subgame's top states, and their attractor, to the player whom they favor. Returns that
// player, and the start of the subgame that's left.
fn Solver.open_round(edit self, start: Size) -> (Player, Size) {
  proved require start < @order.size, @can_stay(start), @is_endless(start)
  claim @keeps(old self, start),
    start < result.1 <= @order.size,
    @is_open(result.0, start, result.1)
  claim @can_stay(result.1), @is_endless(result.1)
  claim if @game.goal is not :parity(_) { result.1 == @order.size and @all_go_to(result.0, start) }
  claim Solver.attract.calls.size == 1

  (player, top) = @top_states(start)
  for done, state in top {
    invariant every at in 0..done { @chooses_within(top[at], start) }

    @choose_any_move(state, start)
  }

  spec before = self
  end = @attract(player, start, top)
  proof {
    @play_can_stay_out(old self, player, start, start + top.size, end)
    @only_targets_are_first(before, start, top)
    prove every state in 0..@order.size {
      if start <= @at(state) < start + top.size {
        @is_top(player, start, state) and @chooses_within(state, start)
      }
    }

    @round_is_open(player, start, start + top.size, end)
  }

  (player, end)
}

// If the opponent won nothing further in, the round's player keeps the whole subgame. Otherwise the
// opponent's wins stand, and what's left without their attractor has to be solved afresh. Returns
// the start of that.
fn Solver.close_round(edit self, round: Round, inner: ProofOnly<Int>) -> Size {
  proved require round.start < inner <= @order.size
  proved require @is_open(round.player, round.start, inner), @is_settled(inner, @order.size)
  claim @keeps(old self, round.start),
    round.start < result <= @order.size,
    @is_settled(round.start, result)
  claim @can_stay(result), @is_endless(result)
  claim if (old self).all_go_to(round.player, round.start) {
    result == @order.size and Solver.attract.calls.size == 0
  }

  opponent = round.player.opponent()
  lost = @subgame(round.start).filter(state => @winners[state] == opponent)
  if lost.is_empty() {
    proof @round_is_won(round.player, round.start, inner)
    return @order.size
  }

  end = @attract(opponent, round.start, lost)
  proof {
    @only_targets_are_first(old self, round.start, lost)
    prove every state in lost { @is_won(round.start, round.start + lost.size, state) } by {
      (old self).loss_stands(round.player, round.start, inner, state)
      @loss_moves_forward(old self, round.start, lost, state)
    }

    @attractor_is_settled(opponent, round.start, round.start + lost.size, end)

    // The round's subgame had no dead ends.
    unfold (old self).is_open(round.player, round.start, inner)

    // So what's left has none either, and can be solved as a game of its own.
    @play_can_stay_out(old self, opponent, round.start, round.start + lost.size, end)
  }

  end
}

// Returns the player whom a subgame's highest priority favors, and the states whose priority is
// above all that favor the opponent. Those act as one priority, so one round can take them all.
fn Solver.top_states(self, start: Size) -> (Player, List<u32>) {
  proved require start < @order.size
  claim result.1.size > 0, @has_in_order(start, result.1)
  claim every state in result.1 { @is_top(result.0, start, state) }
  claim if @game.goal is not :parity(_) { result.1.size == @order.size - start }

  states = @subgame(start)

  var highest = Int.min_value()
  for done, state in states {
    invariant every at in 0..done { priority_of(@game, states[at]) <= highest }
    invariant if done == 0 {
      highest == Int.min_value()
    } else {
      any at in 0..done { priority_of(@game, states[at]) == highest }
    }

    highest = max(highest, @game.priority(state))
  }

  player = favored_by(highest)

  var cutoff = Int.min_value()
  for done, state in states {
    invariant cutoff <= highest
    invariant if @game.goal is not :parity(_) { cutoff == Int.min_value() }
    invariant every at in 0..done {
      favors(@game, player, states[at]) or priority_of(@game, states[at]) < cutoff
    }

    priority = @game.priority(state)
    if favored_by(priority) != player { cutoff = max(cutoff, priority + 1) }
  }

  prove every state in 0..@order.size {
    if @at(state) >= start { states[@at(state) - start] == state }
  }

  (player, states.filter(state => @game.priority(state) >= cutoff))
}

// Gives `player` the targets, and each state of the subgame from which they can force play into
// one, or else make the opponent wait forever and lose (see `count_futile_waits`). Returns the
// start of the subgame that's left. It takes time linear in the subgame's states and the moves to
// and from them.
fn Solver.attract(edit self, player: Player, start: Size, targets: [u32]) -> Size {
  proved require @has_in_order(start, targets)
  claim @keeps(old self, start), start + targets.size <= result <= @order.size
  claim @begins_with(old self, start, targets)
  claim @is_attractor(player, start, start + targets.size, result)

  // It searches back from each of the attractor's states just once.
  claim Solver.draw_in.calls.size == result - start

  @gather(start, targets)

  // The attractor is `order[start..end]`, and the part from `next` on is the search's queue.
  spec first = start + targets.size
  var next = start, end = start + targets.size
  while next < end {
    invariant Solver.draw_in.calls.size == next - start
    invariant every state in 0..@order.size {
      if start <= @at(state) < next { @winners[state] == player }
    }

    // Each queued state is attracted, and each move to a searched one has been counted.
    invariant @are_attracted(player, start, first, end), @are_counted(player, start, next, end, [])
    decreases @order.size - next

    end = @draw_in(player, start, proof_only(first), next, end)
    next += 1
  }

  proof @nothing_more_is_attracted(player, start, end)
  end
}

// Moves the targets to the front of the subgame, and forgets the last attractor's counts.
fn Solver.gather(edit self, start: Size, targets: [u32]) {
  proved require @has_in_order(start, targets)
  claim @keeps(old self, start), @begins_with(old self, start, targets)
  claim every state in 0..@order.size {
    if @at(state) >= start { @escapes[state] == 0 }
  }

  for at in start..@order.size {
    invariant every done in start..at { @escapes[@order[done]] == 0 }

    @escapes[@order[at]] = 0
  }

  for done, target in targets {
    invariant every at in done..targets.size { @at(targets[at]) >= start + done }

    move_to(edit @order, edit @positions, target, start + done)
  }
}

// Gives `player` the state at `next`, and queues those that are attracted once it's theirs. Returns
// the queue's new end.
fn Solver.draw_in(
  edit self,
  player: Player,
  start: Size,
  first: ProofOnly<Int>,
  next: Size,
  queued: Size,
) -> Size {
  proved require start <= next < queued <= @order.size, start <= first <= queued
  proved require @are_attracted(player, start, first, queued),
    @are_counted(player, start, next, queued, [])
  claim queued <= result <= @order.size, @keeps_places(old self, queued)
  claim @winners == (old self).winners.with_item_at((old self).order[next], player)
  claim @are_attracted(player, start, first, result),
    @are_counted(player, start, next + 1, result, [])

  state = @order[next]
  @winners[state] = player
  proof @moves_become_pending(old self, player, start, next, queued)

  var end = queued
  sources = @predecessors.of_state(state)
  for done, from in sources {
    invariant queued <= end <= @order.size, @keeps_places(old self, queued)
    invariant @are_attracted(player, start, first, end)
    invariant @are_counted(player, start, next + 1, end, sources[done..])

    spec before = self
    if @positions[from] < end { continue }

    proof @pending_move_counts(player, start, next + 1, end, from, sources[done + 1..])
    if @game.arena.owners[from] == player {
      @choices[from] = state
    } else {
      if @escapes[from] == 0 { @escapes[from] = @count_escapes(player, from, start) }
      @escapes[from] -= 1
      if @escapes[from] > 0 {
        proof @move_is_counted(before, player, start, next + 1, end, end, from, sources[done + 1..])
        continue
      }
    }

    move_to(edit @order, edit @positions, from, end)
    proof @move_is_counted(before, player, start, next + 1, end, end + 1, from, sources[done + 1..])
    proof @attractor_grows(before, player, start, first, end, from)
    end += 1
  }

  end
}

// Swaps a state with the one at a position.
fn move_to(edit order: [u32], edit positions: [u32], state: u32, position: Size) {
  proved require are_inverse(order, positions), state < order.size, position < order.size
  claim are_inverse(order, positions), positions[state] == position
  claim every other in 0..order.size {
    if other != state {
      positions[other]
        == if (old positions)[other] == position {
          (old positions)[state]
        } else {
          (old positions)[other]
        }
    }
  }

  displaced = order[position]
  order.swap(positions[state], position)
  positions.swap(state, displaced)
}

// Counts the moves by which the opponent might keep one of their states from `player`.
fn Solver.count_escapes(self, player: Player, state: u32, start: Size) -> Size {
  proved require moves_from(@game, state).size > 0, @at(state) >= start
  claim result == @moves_past(state, start) - @futile_waits(player, state)

  within = @game.arena.moves.successors(state).count(target => @positions[target] >= start)
  within - @count_futile_waits(player, state)
}

// A wait is a move that stays put. It's futile if `player` would win by its being made forever, so
// it's no escape from their attractor. If it counted as one, a line of such states would take a
// round for each. Only a parity game needs this rule, since the others never take a second round.
fn Solver.count_futile_waits(self, player: Player, state: u32) -> Size {
  proved require moves_from(@game, state).size > 0
  claim result == @futile_waits(player, state)

  waits = @game.arena.moves.successors(state).count(target => target == state)
  if waits > 0 and @game.goal is :parity(priorities) and favored_by(priorities[state]) == player {
    waits
  } else {
    0
  }
}

// Chooses a move that stays in the subgame.
fn Solver.choose_any_move(edit self, state: u32, start: Size) {
  proved require state < @order.size, any to in moves_from(@game, state) { @at(to) >= start }
  claim @chooses_within(state, start)
  claim identical(self, Solver {
    ..old self,
    choices: (old self).choices.with_item_at(state, @choices[state]),
  })

  choice = @game.arena.moves.successors(state).first_where(target => @positions[target] >= start)
  @choices[state] = choice else panic("removing an attractor leaves no dead ends")
}

// Drops the choices that were made for a state's loser.
fn Solver.into_solution(take self) -> Solution {
  proved require @is_settled(0, @order.size)
  claim plays.is_solved(@game, result), plays.are_below(result.choices, @order.size)
  claim plays.has_no_stray_choices(@game, result), plays.keeps_winners(@game, result)

  spec before = self
  for state, owner in @game.arena.owners {
    if @winners[state] != owner { @choices[state] = none }
  }

  proof before.winners_win(@choices)
  proof before.winners_are_kept(Solution { winners: @winners, choices: @choices })
  Solution { winners: @winners, choices: @choices }
}
