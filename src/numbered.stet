// Games whose states are numbered from 0. The solver and the checker both work on these, and they
// share nothing else.

import graph { Graph }

// A goal is always the hero's, and the rival wins by denying it.
pub type Player = hero | rival

pub fn Player.opponent(self) -> Player {
  match self {
    :hero => :rival
    :rival => :hero
  }
}

pub data Arena { owners: List<Player>, moves: Graph }
  where owners.size == moves.node_count,
    moves.targets.all(target => target < owners.size),
    every state in 0..owners.size { moves.first_edge(state) <= moves.first_edge(state + 1) }

// An arena's moves, without those from the states where a goal or a result stops the play. It suits
// any kind of game.
pub data PlayableMoves { arena: Frozen<Arena>, is_stop: List<Bool> }
  where is_stop.size == arena.owners.size

pub fn PlayableMoves.state_count(self) -> Size { @arena.owners.size }

pub fn PlayableMoves.moves_from(self, state: Size) -> [u32] {
  require state < @state_count()

  moves = @arena.moves.successors(state)
  if @is_stop[state] { moves[..0] } else { moves }
}

pub type GameResult = won_by(Player) | drawn

// Each list has an item for each state.
pub type Goal =
  | reach(List<Bool>)
  | stay_safe(List<Bool>)
  | parity(List<Int>)
  // A result ends the play. Draws, including endless plays, count as wins for this player.
  | results(List<GameResult?>, Player)

pub fn Goal.state_count(self) -> Size {
  match self {
    :reach(is_target) => is_target.size
    :stay_safe(is_safe) => is_safe.size
    :parity(priorities) => priorities.size
    :results(results, _) => results.size
  }
}

pub data Game { arena: Frozen<Arena>, goal: Goal } where goal.state_count() == arena.owners.size

pub fn Game.state_count(self) -> Size { @arena.owners.size }

pub fn Game.move_count(self) -> Size { @arena.moves.targets.size }

// Returns the winner of a play that ends at this state, or none if play goes on from it.
pub fn Game.winner_at(self, state: Size) -> Player? {
  require state < @state_count()

  match @goal {
    :reach(is_target) if is_target[state] => :hero
    :stay_safe(is_safe) if not is_safe[state] => :rival
    :results(results, _) if results[state] is some(:won_by(winner)) => winner
    :results(results, draw_winner) if results[state] is some(:drawn) => draw_winner
    _ if @arena.moves.successors(state).is_empty() => @arena.owners[state].opponent()
    _ => none
  }
}

pub fn Game.playable_moves(self) -> PlayableMoves {
  is_stop = match @goal {
    :reach(is_target) => is_target
    :stay_safe(is_safe) => is_safe.map(safe => not safe)
    :parity(priorities) => List.filled(priorities.size, false)
    :results(results, _) => results.map(given => given is not none)
  }

  PlayableMoves { arena: @arena, is_stop }
}

// An endless play is won by the player whom its highest recurring priority favors. That covers the
// other goals too, by giving all their states the same priority.
pub fn Game.priority(self, state: Size) -> Int {
  require state < @state_count()

  match @goal {
    :reach(_) => 1
    :stay_safe(_) => 0
    :parity(priorities) => priorities[state]
    :results(_, draw_winner) => if draw_winner == :hero { 0 } else { 1 }
  }
}

pub fn favored_by(priority: Int) -> Player {
  if priority % 2 == 0 { :hero } else { :rival }
}

// A state has a choice if its owner is its winner, and play goes on from it. So one list holds both
// players' strategies.
pub data Solution { winners: List<Player>, choices: List<u32?> } where winners.size == choices.size

// A game in which a result ends the play, and an endless play is a draw.
pub data DrawGame { arena: Frozen<Arena>, results: List<GameResult?> }
  where results.size == arena.owners.size

pub fn DrawGame.state_count(self) -> Size { @arena.owners.size }

// The game that has the same plays, but in which `player` wins the drawn ones.
pub fn DrawGame.giving_draws_to(self, player: Player) -> Game {
  Game { arena: @arena, goal: :results(@results, player) }
}

// Returns the result of a play that ends at this state, or none if play goes on from it.
pub fn DrawGame.result_at(self, state: Size) -> GameResult? {
  require state < @state_count()

  if @results[state] is none and @arena.moves.successors(state).is_empty() {
    return :won_by(@arena.owners[state].opponent())
  }

  @results[state]
}

pub fn DrawGame.playable_moves(self) -> PlayableMoves {
  PlayableMoves { arena: @arena, is_stop: @results.map(given => given is not none) }
}

// A win has its winner and its distance.
pub type Outcome = win(Player, Size) | draw

// A state has a choice if play goes on from it, whoever wins.
pub data DrawSolution { outcomes: List<Outcome>, choices: List<u32?> }
  where outcomes.size == choices.size
