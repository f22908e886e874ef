// Checks the solution of a game with draws. It uses nothing of the solver's, and doesn't search: a
// solution is right if each state's answer follows from the answers one move later.

import ./numbered { DrawGame, DrawSolution, Outcome, Player }

// Returns a state whose outcome, distance or move is wrong, if there is one.
pub fn find_wrong_state(game: DrawGame, solution: DrawSolution) -> Size? {
  require solution.outcomes.size == game.state_count()

  if find_wrong_outcome(game, :hero, solution.outcomes) is some(state) { return state }
  if find_wrong_outcome(game, :rival, solution.outcomes) is some(state) { return state }

  // A move can only be judged once the outcomes are known to be right.
  for state, choice in solution.choices {
    if not is_best(game, solution.outcomes, state, choice) { return state }
  }

  none
}

// Returns a state whose outcome is wrong about whether this player wins, or how soon.
//
// A state can disagree with its successors just because one of them is wrong. But then there's
// another disagreement about a shorter distance, so the one about the shortest is a real mistake.
fn find_wrong_outcome(game: DrawGame, player: Player, outcomes: [Outcome]) -> Size? {
  var wrong: Size? = none, shortest = 0
  for state in 0..game.state_count() {
    distance = disputed_distance(game, player, outcomes, state) else continue
    if wrong is none or distance < shortest { (wrong, shortest) = (state, distance) }
  }

  wrong
}

// If a state's distance isn't the one that its successors imply, returns the shorter of the two.
fn disputed_distance(game: DrawGame, player: Player, outcomes: [Outcome], state: Size) -> Int? {
  stated = distance_for(player, outcomes[state])
  implied = implied_distance(game, player, outcomes, state)
  if stated == implied { none } else { min(or_endless(stated), or_endless(implied)) }
}

// How soon the player wins from a state, if its successors' outcomes are right.
fn implied_distance(game: DrawGame, player: Player, outcomes: [Outcome], state: Size) -> Int? {
  if game.result_at(state) is some(ending) {
    return if ending == :won_by(player) { 0 } else { none }
  }

  moves = game.arena.moves.successors(state)
  best = if game.arena.owners[state] == player {
    moves.min_by(to => or_endless(distance_for(player, outcomes[to])))
  } else {
    moves.max_by(to => or_endless(distance_for(player, outcomes[to])))
  }

  next = best else panic("play goes on, so there's a move")
  distance_for(player, outcomes[next]).map(distance => distance + 1)
}

// It's none if the player doesn't win.
fn distance_for(player: Player, outcome: Outcome) -> Int? {
  if outcome is :win(winner, distance) and winner == player { distance } else { none }
}

// Never winning comes after every distance.
fn or_endless(distance: Int?) -> Int { distance else Int.max_value() }

fn is_best(game: DrawGame, outcomes: [Outcome], state: Size, choice: u32?) -> Bool {
  if game.result_at(state) is not none { return choice is none }

  next = choice else return false
  game.arena.moves.successors(state).has(next) and match outcomes[next] {
    :win(winner, distance) => distance_for(winner, outcomes[state]) == distance + 1
    :draw => outcomes[state] == :draw
  }
}
