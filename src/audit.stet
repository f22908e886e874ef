// Checks the solution of a game with draws. It uses nothing of the solver's, and doesn't search: a
// solution is right if each state's answer follows from the answers one move later.

part proofs/audit

import ./numbered { DrawGame, DrawSolution, Outcome, Player }
import ./perfect { can_win_within, is_win_within }

// Returns a state whose outcome, distance or move is wrong, if there is one.
pub fn find_wrong_state(game: DrawGame, solution: DrawSolution) -> Size? {
  require solution.outcomes.size == game.state_count()

  // A solution is accepted just if it's right, and a state that's right is never named.
  claim (result is none) == perfect.is_solved(game, solution)
  claim if result is some(state) { perfect.is_wrong_at(game, solution, state) }

  if find_wrong_outcome(game, :hero, solution.outcomes) is some(state) { return state }
  if find_wrong_outcome(game, :rival, solution.outcomes) is some(state) { return state }

  // A move can only be judged once the outcomes are known to be right.
  for state, choice in solution.choices {
    if not is_best(game, solution.outcomes, state, choice) { return state }
  }

  none
}

// Returns a state whose outcome is wrong about whether this player wins, or how soon.
//
// A state can disagree with its successors just because one of them is wrong. But then there's
// another disagreement about a shorter distance, so the one about the shortest is a real mistake.
fn find_wrong_outcome(game: DrawGame, player: Player, outcomes: [Outcome]) -> Size? {
  proved require outcomes.size == game.state_count()
  claim match result {
    some(state) =>
      state < outcomes.size and not perfect.is_right_about(game, player, state, outcomes[state])
    none => every state, outcome in outcomes {
      perfect.is_right_about(game, player, state, outcome)
    }
  }

  var wrong: Size? = none, shortest = 0
  for state in 0..game.state_count() {
    // The state in hand is disputed, and none so far is disputed about a shorter distance.
    invariant if wrong is some(found) {
      found < state and shortest >= 0 and not agrees(game, player, outcomes, found, shortest)
    }

    invariant every done in 0..state {
      every limit: Int {
        if wrong is none or limit < shortest { agrees(game, player, outcomes, done, limit) }
      }
    }

    distance = disputed_distance(game, player, outcomes, state) else continue
    if wrong is none or distance < shortest { (wrong, shortest) = (state, distance) }
  }

  // The shortest dispute is a real mistake, and if there's none then there's no mistake.
  proof if wrong is some(found) {
    shortest_dispute_is_real(game, player, outcomes, found, shortest)
  } else {
    undisputed_outcomes_are_right(game, player, outcomes)
  }

  wrong
}

// If a state's distance isn't the one that its successors imply, returns the shorter of the two.
fn disputed_distance(game: DrawGame, player: Player, outcomes: [Outcome], state: Size) -> Int? {
  proved require outcomes.size == game.state_count(), state < outcomes.size
  claim if result is some(distance) {
    distance >= 0 and not agrees(game, player, outcomes, state, distance)
  }

  claim every limit: Int {
    is_within(result, limit) or agrees(game, player, outcomes, state, limit)
  }

  stated = distance_for(player, outcomes[state])
  implied = implied_distance(game, player, outcomes, state)
  if stated == implied { none } else { min(or_endless(stated), or_endless(implied)) }
}

// How soon the player wins from a state, if its successors' outcomes are right.
fn implied_distance(game: DrawGame, player: Player, outcomes: [Outcome], state: Size) -> Int? {
  proved require outcomes.size == game.state_count(), state < outcomes.size
  claim every limit: Int {
    is_within(result, limit) == perfect.imply_win_within(game, outcomes, player, state, limit)
  }

  if game.result_at(state) is some(ending) {
    return if ending == :won_by(player) { 0 } else { none }
  }

  moves = game.arena.moves.successors(state)
  best = if game.arena.owners[state] == player {
    moves.min_by(to => or_endless(distance_for(player, outcomes[to])))
  } else {
    moves.max_by(to => or_endless(distance_for(player, outcomes[to])))
  }

  next = best else panic("play goes on, so there's a move")
  distance_for(player, outcomes[next]).map(distance => distance + 1)
}

// It's none if the player doesn't win.
fn distance_for(player: Player, outcome: Outcome) -> Int? {
  if outcome is :win(winner, distance) and winner == player { distance } else { none }
}

// Never winning comes after every distance.
fn or_endless(distance: Int?) -> Int { distance else Int.max_value() }

fn is_best(game: DrawGame, outcomes: [Outcome], state: Size, choice: u32?) -> Bool {
  proved require perfect.are_outcomes(game, outcomes), state < outcomes.size
  claim result == perfect.is_best_move(game, state, choice)

  if game.result_at(state) is not none { return choice is none }

  next = choice else return false
  if not game.arena.moves.successors(state).has(next) { return false }

  proof perfect.outcomes_show_best_moves(game, outcomes, state, next)
  match outcomes[next] {
    :win(winner, distance) => distance_for(winner, outcomes[state]) == distance + 1
    :draw => outcomes[state] == :draw
  }
}
