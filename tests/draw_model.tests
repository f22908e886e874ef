// A slow model of small games with draws, which decides by minimax. It's written from the rules,
// and uses nothing of the package's but its names for players, results, outcomes and claims.

import games { Arena, Claim, DrawGame, GameResult, Outcome, Player }
import random
import ./helpers { Choices, Rules }
import ./model { other }

pub data State { owner: Player, moves: List<Int>, given: GameResult? = none }

pub data DrawModel { states: List<State> }

// A game with each kind of ending, results that have moves, and a loop that's a draw.
pub fn DrawModel.sample() -> DrawModel {
  DrawModel {
    states: [
      State { owner: :rival, moves: [1], given: :won_by(:hero) },
      State { owner: :hero, moves: [] },
      State { owner: :hero, moves: [0], given: :drawn },
      State { owner: :hero, moves: [4, 0] },
      State { owner: :rival, moves: [0, 5] },
      State { owner: :hero, moves: [5, 0] },
      State { owner: :hero, moves: [1, 7, 2] },
      State { owner: :rival, moves: [3, 6] },
      State { owner: :rival, moves: [2, 1] },
      State { owner: :hero, moves: [1, 8] },
    ],
  }
}

// Returns a game that may have dead ends, self-loops and repeated moves.
pub fn DrawModel.random(edit rng: random.Rng, size: Size) -> DrawModel {
  states = List.filled_by(size, _ => State {
    owner: Player.all[rng.below(2)],
    moves: List.filled_by(
      if rng.below(12) == 0 { 0 } else { 1 + rng.below(3) },
      _ => rng.below(size),
    ),
    given: match rng.below(14) {
      0 => :won_by(:hero)
      1 => :won_by(:rival)
      2 => :drawn
      else => none
    },
  })

  DrawModel { states }
}

// The same game, for the package to solve.
pub fn DrawModel.game(self) -> DrawGame<Int> {
  arena = Arena<Int>.new(@numbers(), state => @states[state].owner, state => @states[state].moves)
  arena.with_draws(state => @states[state].given)
}

pub fn DrawModel.numbers(self) -> List<Int> { List.filled_by(@states.size, state => state) }

// How play has ended once the token is on this state, if it has.
pub fn DrawModel.ending(self, state: Int) -> GameResult? {
  State { owner, moves, given } = @states[state]
  if given is not none { return given }
  if moves.is_empty() { :won_by(other(owner)) } else { none }
}

pub DrawModel is Rules {
  fn owner(self, state: Int) -> Player { @states[state].owner }

  fn playable_moves(self, state: Int) -> List<Int> {
    if @ending(state) is none { @states[state].moves } else { [] }
  }
}

// Each round looks one move further ahead. A forced win never has to pass a state twice.
pub fn DrawModel.outcomes(self) -> List<Outcome> {
  var outcomes = List.filled(@states.size, Outcome.draw)
  for _ in 0..@states.size {
    outcomes = @numbers().map(state => @look_ahead(outcomes, state))
  }

  outcomes
}

fn DrawModel.look_ahead(self, outcomes: [Outcome], state: Int) -> Outcome {
  if @ending(state) is some(:won_by(winner)) { return :win(winner, 0) }

  next = @best_moves(outcomes, state).first() else return :draw
  if outcomes[next] is :win(winner, distance) { :win(winner, distance + 1) } else { :draw }
}

// All the moves that tie for best, in the order that they were listed.
pub fn DrawModel.best_moves(self, outcomes: [Outcome], state: Int) -> List<Int> {
  if @ending(state) is not none { return [] }

  State { owner, moves, .. } = @states[state]
  best = moves.map(next => score(owner, outcomes[next])).max()
  moves.filter(next => score(owner, outcomes[next]) == best)
}

// A quick win is best, then a slow one, a draw, a slow loss and a quick one.
fn score(player: Player, outcome: Outcome) -> (Int, Int) {
  match outcome {
    :win(winner, distance) => if winner == player { (1, -distance) } else { (-1, distance) }
    :draw => (0, 0)
  }
}

// Every play that continues this one while the player follows the strategy. Each goes on until it
// ends, comes back to a state, or gets no legal move from the strategy.
pub fn DrawModel.plays_after(
  self,
  play: List<Int>,
  player: Player,
  strategy: Choices,
) -> List<List<Int>> {
  state = play[play.size - 1]
  State { owner, moves, .. } = @states[state]
  played = moves.filter(next => owner != player or strategy[state] == next)
  if @ending(state) is not none or play[..play.size - 1].has(state) or played.is_empty() {
    return [play]
  }

  played.flat_map(next => @plays_after(play + [next], player, strategy))
}

// Whether one of those plays breaks a claim.
pub fn DrawModel.breaks(self, play: [Int], player: Player, claimed: Claim) -> Bool {
  state = play[play.size - 1]
  match @ending(state) {
    some(:won_by(winner)) => winner != player
    some(:drawn) => claimed == :wins
    none => claimed == :wins or not play[..play.size - 1].has(state)
  }
}
