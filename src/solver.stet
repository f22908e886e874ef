// Finds each state's winner, and a winning strategy for each player.

part proofs/attractors

import ./numbered { Game, Player, Solution, favored_by }
import ./plays { moves_from }
import ./predecessors { Predecessors }

pub fn solve(game: Game) -> Solution {
  var solver = Solver(game)

  var start: Size = 0
  for player in Player.all {
    endings = solver.subgame(start).filter(state => game.winner_at(state) == player)
    start = solver.attract(player, start, endings)
  }

  // What's left has no endings. For reachability and safety it also has just one priority, so this
  // takes a single round.
  solver.solve_endless(start)
  solver.into_solution()
}

// The states are kept in one list, `order`, and a subgame is all of that list from some start on.
// Removing states from a subgame just swaps them to its front, so subgames need no memory.
type Solver {
  game: read Game,
  predecessors: Predecessors,
  order: List<u32>,
  // Where each state is in `order`.
  positions: List<u32>,
  // During `attract`, how many of a state's moves may still avoid the attractor, or 0 if they
  // haven't been counted.
  escapes: List<Size>,
  winners: List<Player>,
  choices: List<u32?>,
}
  claim @order.size == @game.state_count(), are_inverse(@order, @positions)
  claim @escapes.size == @order.size, @winners.size == @order.size, @choices.size == @order.size
  claim @predecessors.are_of(@game)

fn Solver.new(game: Game) -> Solver {
  count = game.state_count()
  Solver {
    game,
    predecessors: Predecessors(game),
    order: List.filled_by(count, state => u32(state)),
    positions: List.filled_by(count, state => u32(state)),
    escapes: List.filled(count, 0),
    winners: List.filled(count, :hero),
    choices: List.filled(count, none),
  }
}

fn Solver.subgame(self, start: Size) -> [u32] { @order[start..] }

// A subgame whose top priorities favor `player`. It's waiting for the solution of what's left
// without their attractor.
data Round { start: Size, player: Player }

// Zielonka's algorithm. It can go as deep as there are priorities, so it keeps its own stack.
fn Solver.solve_endless(edit self, first: Size) {
  var rounds = List<Round>(), start = first
  loop {
    while start < @order.size {
      (player, top) = @top_states(start)
      rounds.push(Round { start, player })
      for state in top { @choose_any_move(state, start) }
      start = @attract(player, start, top)
    }

    // If the opponent won nothing further in, the round's player keeps the whole subgame. Otherwise
    // the opponent's wins stand, and what's left without their attractor is solved afresh.
    round = rounds.pop() else return
    opponent = round.player.opponent()
    lost = @subgame(round.start).filter(state => @winners[state] == opponent)
    if not lost.is_empty() { start = @attract(opponent, round.start, lost) }
  }
}

// Returns the player whom a subgame's highest priority favors, and the states whose priority is
// above all that favor the opponent. Those act as one priority, so one round can take them all.
fn Solver.top_states(self, start: Size) -> (Player, List<u32>) {
  states = @subgame(start)

  var highest = Int.min_value()
  for state in states { highest = max(highest, @game.priority(state)) }
  player = favored_by(highest)

  var cutoff = Int.min_value()
  for state in states {
    priority = @game.priority(state)
    if favored_by(priority) != player { cutoff = max(cutoff, priority + 1) }
  }

  (player, states.filter(state => @game.priority(state) >= cutoff))
}

// Gives `player` the targets, and each state of the subgame from which they can force play into
// one. Returns the start of the subgame that's left. It takes time linear in the subgame's states
// and the moves to and from them.
fn Solver.attract(edit self, player: Player, start: Size, targets: [u32]) -> Size {
  proved require @has_in_order(start, targets)
  claim @keeps(old self, start), start + targets.size <= result <= @order.size
  claim @begins_with(old self, start, targets)
  claim @is_attractor(player, start, start + targets.size, result)

  @gather(start, targets)

  // The attractor is `order[start..end]`, and the part from `next` on is the search's queue.
  spec first = start + targets.size
  var next = start, end = start + targets.size
  proof @nothing_is_counted(player, start, end)
  while next < end {
    invariant start <= next <= end, first <= end <= @order.size
    invariant @keeps(old self, start), @begins_with(old self, start, targets)
    invariant every state in 0..@order.size {
      if start <= @at(state) < next { @winners[state] == player }
    }

    invariant @are_attracted(player, start, first, end), @are_counted(player, start, next, end, [])
    decreases @order.size - next

    end = @draw_in(player, start, proof_only(first), next, end)
    next += 1
  }

  proof @nothing_more_is_attracted(player, start, end)
  end
}

// Moves the targets to the front of the subgame, and forgets the last attractor's counts.
fn Solver.gather(edit self, start: Size, targets: [u32]) {
  proved require @has_in_order(start, targets)
  claim @keeps(old self, start), @begins_with(old self, start, targets)
  claim every state in 0..@order.size {
    if @at(state) >= start { @escapes[state] == 0 }
  }

  for at in start..@order.size {
    invariant every done in start..at { @escapes[@order[done]] == 0 }

    @escapes[@order[at]] = 0
  }

  for done, target in targets {
    invariant are_inverse(@order, @positions),
      @order.size == (old self).order.size,
      @keeps(old self, start)
    invariant start + done <= @order.size
    invariant every at in 0..done { @at(targets[at]) == start + at }
    invariant every at in done..targets.size { @at(targets[at]) >= start + done }

    move_to(edit @order, edit @positions, target, start + done)
  }
}

// Gives `player` the state at `next`, and queues those that are attracted once it's theirs. Returns
// the queue's new end.
fn Solver.draw_in(
  edit self,
  player: Player,
  start: Size,
  first: ProofOnly<Int>,
  next: Size,
  queued: Size,
) -> Size {
  proved require start <= next < queued <= @order.size, start <= first <= queued
  proved require @are_attracted(player, start, first, queued),
    @are_counted(player, start, next, queued, [])
  claim queued <= result <= @order.size, @keeps_places(old self, queued)
  claim @winners == (old self).winners.with_item_at((old self).order[next], player)
  claim @are_attracted(player, start, first, result),
    @are_counted(player, start, next + 1, result, [])

  state = @order[next]
  @winners[state] = player
  proof @moves_become_pending(old self, player, start, next, queued)

  var end = queued
  sources = @predecessors.of_state(state)
  for done, from in sources {
    invariant queued <= end <= @order.size, @keeps_places(old self, queued)
    invariant are_inverse(@order, @positions), @order.size == (old self).order.size
    invariant @are_attracted(player, start, first, end)
    invariant @are_counted(player, start, next + 1, end, sources[done..])

    spec before = self
    prove sources[done..] == [from] + sources[done + 1..]
    if @positions[from] < end {
      proof @move_is_counted(before, player, start, next + 1, end, end, from, sources[done + 1..])
      continue
    }

    proof @pending_move_counts(player, start, next + 1, end, from, sources[done + 1..])
    if @game.arena.owners[from] == player {
      @choices[from] = state
    } else {
      if @escapes[from] == 0 { @escapes[from] = @count_moves_within(from, start) }
      @escapes[from] -= 1
      if @escapes[from] > 0 {
        proof @move_is_counted(before, player, start, next + 1, end, end, from, sources[done + 1..])
        continue
      }
    }

    move_to(edit @order, edit @positions, from, end)
    proof @move_is_counted(before, player, start, next + 1, end, end + 1, from, sources[done + 1..])
    proof @attractor_grows(before, player, start, first, end, from)
    end += 1
  }

  end
}

// Swaps a state with the one at a position.
fn move_to(edit order: [u32], edit positions: [u32], state: u32, position: Size) {
  proved require are_inverse(order, positions), state < order.size, position < order.size
  claim are_inverse(order, positions), positions[state] == position
  claim every other in 0..order.size {
    if other != state {
      positions[other]
        == if (old positions)[other] == position {
          (old positions)[state]
        } else {
          (old positions)[other]
        }
    }
  }

  displaced = order[position]
  order.swap(positions[state], position)
  positions.swap(state, displaced)
}

fn Solver.count_moves_within(self, state: u32, start: Size) -> Size {
  proved require moves_from(@game, state).size > 0
  claim result == @moves_past(state, start)

  proof unfold @moves_past(state, start)
  @game.arena.moves.successors(state).count(target => @positions[target] >= start)
}

// Chooses a move that stays in the subgame.
fn Solver.choose_any_move(edit self, state: u32, start: Size) {
  choice = @game.arena.moves.successors(state).first_where(target => @positions[target] >= start)
  @choices[state] = choice else panic("removing an attractor leaves no dead ends")
}

// Drops the choices that were made for a state's loser.
fn Solver.into_solution(take self) -> Solution {
  for state, owner in @game.arena.owners {
    if @winners[state] != owner { @choices[state] = none }
  }

  Solution { winners: @winners, choices: @choices }
}
