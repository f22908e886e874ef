// Games that can be drawn.

part of games

// How a play has ended: `:won_by(player)` or `:drawn`.
pub type GameResult = numbered.GameResult

// What perfect play from a state leads to: `:win(player, distance)` or `:draw`. The distance counts
// both players' moves until play ends, if the winner hurries and the loser delays.
pub type Outcome = numbered.Outcome

// A state's result, if it has one, ends the play. An endless play is a draw.
pub fn Arena.with_draws(self, result_of: fn(S) -> GameResult?) -> DrawGame<S> {
  game = numbered.DrawGame { arena: @numbered, results: @states.map(result_of) }
  DrawGame { states: @states, numbered: game }
}

// An arena and its states' results. Like a `Game`, it shares the arena's memory.
pub type DrawGame<S: Ordered + Copy + Owned> {
  states: Frozen<List<S>>,
  numbered: numbered.DrawGame,
}
  claim is_increasing(@states), @states.size == @numbered.state_count()

// Finds each state's outcome, and a best move wherever play goes on.
pub fn DrawGame.solve(self) -> DrawSolution<S> {
  DrawSolution { states: @states, numbered: retrograde.solve(@numbered) }
}

pub type DrawSolution<S: Ordered + Copy + Owned> {
  states: Frozen<List<S>>,
  numbered: numbered.DrawSolution,
}

// It's none only if the state isn't in the arena.
pub fn DrawSolution.outcome(self, state: S) -> Outcome? {
  @numbered.outcomes[try number_of(@states, state)]
}

// Where a state's owner should move: to their quickest win, or else a draw, or else their slowest
// loss. A tie goes to the move that was listed first. It's none if the play ends at this state, or
// if the state isn't in the arena.
pub fn DrawSolution.best_move(self, state: S) -> S? {
  @states[try @numbered.choices[try number_of(@states, state)]]
}

// The states from which a player can force a win, in increasing order.
pub fn DrawSolution.region(self, player: Player) -> List<S> { @states_won_by(player) }

// The states from which neither player can force a win, in increasing order.
pub fn DrawSolution.draws(self) -> List<S> { @states_won_by(none) }

fn DrawSolution.states_won_by(self, winner: Player?) -> List<S> {
  var states = List<S>()
  for number, outcome in @numbered.outcomes {
    if winner_in(outcome) == winner { states.push(@states[number]) }
  }

  states
}

fn winner_in(outcome: Outcome) -> Player? {
  if outcome is :win(winner, _) { winner } else { none }
}
