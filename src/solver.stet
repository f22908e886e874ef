// Finds each state's winner, and a winning strategy for each player.

import ./numbered { Game, Player, Solution, favored_by }
import ./predecessors { Predecessors }

pub fn solve(game: Game) -> Solution {
  var solver = Solver(game)

  var start: Size = 0
  for player in Player.all {
    endings = solver.subgame(start).filter(state => game.winner_at(state) == player)
    start = solver.attract(player, start, endings)
  }

  // What's left has no endings. For reachability and safety it also has just one priority, so this
  // takes a single round.
  solver.solve_endless(start)
  solver.into_solution()
}

// The states are kept in one list, `order`, and a subgame is all of that list from some start on.
// Removing states from a subgame just swaps them to its front, so subgames need no memory.
type Solver {
  game: read Game,
  predecessors: Predecessors,
  order: List<u32>,
  // Where each state is in `order`.
  positions: List<u32>,
  // During `attract`, how many of a state's moves may still avoid the attractor, or 0 if they
  // haven't been counted.
  escapes: List<Size>,
  winners: List<Player>,
  choices: List<u32?>,
}

fn Solver.new(game: Game) -> Solver {
  count = game.state_count()
  Solver {
    game,
    predecessors: Predecessors(game),
    order: List.filled_by(count, state => u32(state)),
    positions: List.filled_by(count, state => u32(state)),
    escapes: List.filled(count, 0),
    winners: List.filled(count, :hero),
    choices: List.filled(count, none),
  }
}

fn Solver.subgame(self, start: Size) -> [u32] { @order[start..] }

// A subgame whose top priorities favor `player`. It's waiting for the solution of what's left
// without their attractor.
data Round { start: Size, player: Player }

// Zielonka's algorithm. It can go as deep as there are priorities, so it keeps its own stack.
fn Solver.solve_endless(edit self, first: Size) {
  var rounds = List<Round>(), start = first
  loop {
    while start < @order.size {
      (player, top) = @top_states(start)
      rounds.push(Round { start, player })
      for state in top { @choose_any_move(state, start) }
      start = @attract(player, start, top)
    }

    // If the opponent won nothing further in, the round's player keeps the whole subgame. Otherwise
    // the opponent's wins stand, and what's left without their attractor is solved afresh.
    round = rounds.pop() else return
    opponent = round.player.opponent()
    lost = @subgame(round.start).filter(state => @winners[state] == opponent)
    if not lost.is_empty() { start = @attract(opponent, round.start, lost) }
  }
}

// Returns the player whom a subgame's highest priority favors, and the states whose priority is
// above all that favor the opponent. Those act as one priority, so one round can take them all.
fn Solver.top_states(self, start: Size) -> (Player, List<u32>) {
  states = @subgame(start)

  var highest = Int.min_value()
  for state in states { highest = max(highest, @game.priority(state)) }
  player = favored_by(highest)

  var cutoff = Int.min_value()
  for state in states {
    priority = @game.priority(state)
    if favored_by(priority) != player { cutoff = max(cutoff, priority + 1) }
  }

  (player, states.filter(state => @game.priority(state) >= cutoff))
}

// Gives `player` the targets, and each state of the subgame from which they can force play into
// one. Returns the start of the subgame that's left. It takes time linear in the subgame's states
// and the moves to and from them.
fn Solver.attract(edit self, player: Player, start: Size, targets: [u32]) -> Size {
  for at in start..@order.size { @escapes[@order[at]] = 0 }

  // The attractor is `order[start..end]`, and the part from `next` on is the search's queue.
  var next = start, end = start
  for target in targets {
    move_to(edit @order, edit @positions, target, end)
    end += 1
  }

  while next < end {
    state = @order[next]
    next += 1
    @winners[state] = player

    for from in @predecessors.of_state(state) {
      if @positions[from] < end { continue }

      if @game.arena.owners[from] == player {
        @choices[from] = state
      } else {
        if @escapes[from] == 0 { @escapes[from] = @count_moves_within(from, start) }
        @escapes[from] -= 1
        if @escapes[from] > 0 { continue }
      }

      move_to(edit @order, edit @positions, from, end)
      end += 1
    }
  }

  end
}

// Swaps a state with the one at a position.
fn move_to(edit order: [u32], edit positions: [u32], state: u32, position: Size) {
  displaced = order[position]
  order.swap(positions[state], position)
  positions.swap(state, displaced)
}

fn Solver.count_moves_within(self, state: u32, start: Size) -> Size {
  @game.arena.moves.successors(state).count(target => @positions[target] >= start)
}

// Chooses a move that stays in the subgame.
fn Solver.choose_any_move(edit self, state: u32, start: Size) {
  choice = @game.arena.moves.successors(state).first_where(target => @positions[target] >= start)
  @choices[state] = choice else panic("removing an attractor leaves no dead ends")
}

// Drops the choices that were made for a state's loser.
fn Solver.into_solution(take self) -> Solution {
  for state, owner in @game.arena.owners {
    if @winners[state] != owner { @choices[state] = none }
  }

  Solution { winners: @winners, choices: @choices }
}
