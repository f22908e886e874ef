// Finds each state's winner, and a winning strategy for each player.

import graph { Graph }
import ./numbered { Game, Player, Solution }

pub fn solve(game: Game) -> Solution {
  var solver = Solver(game)

  var start: Size = 0
  for player in Player.all {
    endings = solver.subgame(start).filter(state => game.winner_at(state) == player)
    start = solver.attract(player, start, endings)
  }

  // Neither player can force an ending from what's left, so play there goes on forever.
  survivor: Player = if game.goal is :reach(_) { :rival } else { :hero }
  for state in copy solver.subgame(start) {
    solver.winners[state] = survivor
    solver.choose_any_move(state, start)
  }

  solver.into_solution()
}

// The states are kept in one list, `order`, and a subgame is all of that list from some start on.
// Removing states from a subgame just swaps them to its front, so subgames need no memory.
type Solver {
  game: read Game,
  // The states that can move to each state. Play stops at an ending, so its moves are left out.
  predecessors: Graph,
  order: List<u32>,
  // Where each state is in `order`.
  positions: List<u32>,
  // During `attract`, how many of a state's moves may still avoid the attractor, or 0 if they
  // haven't been counted.
  escapes: List<Size>,
  winners: List<Player>,
  choices: List<u32?>,
}

fn Solver.new(game: Game) -> Solver {
  count = game.state_count()
  Solver {
    game,
    predecessors: game.arena.moves
      .filter_edges((from, _) => game.winner_at(from) is none)
      .reversed(),
    order: List.filled_by(count, state => u32(state)),
    positions: List.filled_by(count, state => u32(state)),
    escapes: List.filled(count, 0),
    winners: List.filled(count, :hero),
    choices: List.filled(count, none),
  }
}

fn Solver.subgame(self, start: Size) -> [u32] { @order[start..] }

// Gives `player` the targets, and each state of the subgame from which they can force play into
// one. Returns the start of the subgame that's left. It takes time linear in the subgame's states
// and the moves to and from them.
fn Solver.attract(edit self, player: Player, start: Size, targets: [u32]) -> Size {
  for at in start..@order.size { @escapes[@order[at]] = 0 }

  // The attractor is `order[start..end]`, and the part from `next` on is the search's queue.
  var next = start, end = start
  for target in targets {
    move_to(edit @order, edit @positions, target, end)
    end += 1
  }

  while next < end {
    state = @order[next]
    next += 1
    @winners[state] = player

    for from in @predecessors.successors(state) {
      if @positions[from] < end { continue }

      if @game.arena.owners[from] == player {
        @choices[from] = state
      } else {
        if @escapes[from] == 0 { @escapes[from] = @count_moves_within(from, start) }
        @escapes[from] -= 1
        if @escapes[from] > 0 { continue }
      }

      move_to(edit @order, edit @positions, from, end)
      end += 1
    }
  }

  end
}

// Swaps a state with the one at a position.
fn move_to(edit order: [u32], edit positions: [u32], state: u32, position: Size) {
  displaced = order[position]
  order.swap(positions[state], position)
  positions.swap(state, displaced)
}

fn Solver.count_moves_within(self, state: u32, start: Size) -> Size {
  @game.arena.moves.successors(state).count(target => @positions[target] >= start)
}

// Chooses a move that stays in the subgame.
fn Solver.choose_any_move(edit self, state: u32, start: Size) {
  choice = @game.arena.moves.successors(state).first_where(target => @positions[target] >= start)
  @choices[state] = choice else panic("removing an attractor leaves no dead ends")
}

// Drops the choices that were made for a state's loser.
fn Solver.into_solution(take self) -> Solution {
  for state, owner in @game.arena.owners {
    if @winners[state] != owner { @choices[state] = none }
  }

  Solution { winners: @winners, choices: @choices }
}
