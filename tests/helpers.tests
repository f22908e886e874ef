// What the tests in this folder share, apart from the two models.

import games { Arena, Player, Solution }
import random

// A move for each state, if there is one.
pub type Choices = List<Int?>

// The states are numbered from 0, and the hero owns all but the rival's.
pub fn arena_of(moves: [List<Int>], rivals: [Int]) -> Arena<Int> {
  Arena<Int>.new(
    List.filled_by(moves.size, state => state),
    state => if rivals.has(state) { :rival } else { :hero },
    state => moves[state],
  )
}

// Every (from, to) move that a solution makes, in order.
pub fn moves_of(solution: Solution<Int>) -> List<(Int, Int)> {
  states = (solution.region(:hero) + solution.region(:rival)).sorted()
  states.filter_map(state => (state, try solution.winning_move(state)))
}

// It's usually legal, but may be missing, illegal or to a state that doesn't exist.
pub fn random_move(edit rng: random.Rng, moves: [Int], state_count: Size) -> Int? {
  match rng.below(20) {
    0 => none
    1 => rng.below(state_count + 1)
    else => copy rng.choice(moves)
  }
}

// The states that a check asked a strategy about, in increasing order, and why it failed if it did.
pub data Verdict<Failure> { asked: List<Int>, rejection: Failure? = none }

// `check` has to add each state that it asks about to the list that it's given.
pub fn verdict_of<Failure>(check: fn(edit List<Int>) fails Failure) -> Verdict<Failure> {
  var asked = List<Int>()
  check(edit asked) catch rejection { return Verdict { asked: asked.sorted(), rejection } }
  Verdict { asked: asked.sorted() }
}

// What it takes to replay a play on either model.
pub trait Rules {
  owner(self, state: Int) -> Player

  // There are none where play is over.
  playable_moves(self, state: Int) -> List<Int>
}

// Each move of the play is legal, and the player's come from their strategy.
pub fn expect_followed(play: [Int], rules: any Rules, player: Player, strategy: Choices) {
  for step in 1..play.size {
    (from, to) = (play[step - 1], play[step])
    expect rules.playable_moves(from).has(to)
    expect rules.owner(from) != player or strategy[from] == to
  }
}

// The player has to move next, and their strategy has no legal move.
pub fn expect_no_legal_move(play: [Int], rules: any Rules, player: Player, strategy: Choices) {
  last = play[play.size - 1]
  moves = rules.playable_moves(last)
  expect rules.owner(last) == player and not moves.is_empty()
  expect moves.all(move => strategy[last] != move)
}

// The play has come back to where it was at this step.
pub fn expect_loop(play: [Int], at: Size) {
  expect at < play.size - 1 and play[at] == play[play.size - 1]
}
