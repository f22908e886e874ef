// Games whose states are numbered from 0. The solver and the checker both work on these, and they
// share nothing else.

import graph { Graph }

// A goal is always the hero's, and the rival wins by denying it.
pub type Player = hero | rival

pub fn Player.opponent(self) -> Player {
  match self {
    :hero => :rival
    :rival => :hero
  }
}

pub data Arena { owners: List<Player>, moves: Graph }
  where owners.size == moves.node_count,
    moves.targets.all(target => target < owners.size),
    every state in 0..owners.size { moves.first_edge(state) <= moves.first_edge(state + 1) }

// Each list has an item for each state.
pub type Goal = reach(List<Bool>) | stay_safe(List<Bool>) | parity(List<Int>)

pub fn Goal.state_count(self) -> Size {
  match self {
    :reach(is_target) => is_target.size
    :stay_safe(is_safe) => is_safe.size
    :parity(priorities) => priorities.size
  }
}

pub data Game { arena: Frozen<Arena>, goal: Goal } where goal.state_count() == arena.owners.size

pub fn Game.state_count(self) -> Size { @arena.owners.size }

pub fn Game.move_count(self) -> Size { @arena.moves.targets.size }

// Returns the winner of a play that ends at this state, or none if play goes on from it.
pub fn Game.winner_at(self, state: Size) -> Player? {
  require state < @state_count()

  match @goal {
    :reach(is_target) if is_target[state] => :hero
    :stay_safe(is_safe) if not is_safe[state] => :rival
    _ if @arena.moves.successors(state).is_empty() => @arena.owners[state].opponent()
    _ => none
  }
}

// An endless play is won by the player whom its highest recurring priority favors. That covers the
// other two goals too, by giving all their states the same priority.
pub fn Game.priority(self, state: Size) -> Int {
  require state < @state_count()

  match @goal {
    :reach(_) => 1
    :stay_safe(_) => 0
    :parity(priorities) => priorities[state]
  }
}

pub fn favored_by(priority: Int) -> Player {
  if priority % 2 == 0 { :hero } else { :rival }
}

// A state has a choice if its owner is its winner, and play goes on from it. So one list holds both
// players' strategies.
pub data Solution { winners: List<Player>, choices: List<u32?> } where winners.size == choices.size
