// Games that can be drawn.

part of games

// How a play has ended: `:won_by(player)` or `:drawn`.
pub type GameResult = numbered.GameResult

// What perfect play from a state leads to: `:win(player, distance)` or `:draw`. The distance counts
// both players' moves until play ends, if the winner hurries and the loser delays.
pub type Outcome = numbered.Outcome

// A state's result, if it has one, ends the play. An endless play is a draw.
pub fn Arena.with_draws(self, result_of: fn(S) -> GameResult?) -> DrawGame<S> {
  claim @consists_of(result.states, result.numbered.arena)
  claim result.numbered.results == @states.map(result_of)

  game = numbered.DrawGame { arena: @numbered, results: @states.map(result_of) }
  DrawGame { states: @states, numbered: game }
}

// An arena and its states' results. Like a `Game`, it shares the arena's memory.
pub type DrawGame<S: Ordered + Copy + Owned> {
  states: Frozen<States<S>>,
  numbered: numbered.DrawGame,
} where states.size == numbered.state_count()

// Finds each state's outcome, and a best move wherever play goes on.
pub fn DrawGame.solve(self) -> DrawSolution<S> {
  // Every outcome, distance and move is right, and a tie goes to the move that was listed first.
  claim perfect.is_solved(@numbered, result.numbered) and identical(result.states, @states)
  claim every number, choice in result.numbered.choices {
    perfect.is_first_best(@numbered, number, choice)
  }

  // It always gets to an answer.
  claim never panics
  claim terminates

  DrawSolution { states: @states, numbered: retrograde.solve(@numbered) }
}

// What a strategy is said to do against any opponent.
pub type Claim = wins | never_loses

// Checks that a claim holds from each state of a region. Play may leave the region. `strategy` is
// only called where a play from the region needs its move, and at most once for each state.
pub fn DrawGame.check_strategy(
  self,
  player: Player,
  claimed: Claim,
  region: [S],
  strategy: fn(S) -> S?,
) fails ClaimRejection<S> {
  // A claim is accepted just if no play from the region breaks it.
  claim succeeds == every start in region { @keeps_claim(player, claimed, strategy, start) }

  // A counterexample is a real play. This holds because every defeat is replayed.
  claim if fails :broken(found) {
    found.player == player
      and @is_counterexample(claimed, strategy, found)
      and region.has(found.play[0])
  }

  claim if fails :unknown_state(state) { not @states.has(state) }

  // The strategy is only asked where it has to move, and never twice about one state.
  claim before asking.ask(number, known, _) {
    decided = @without_draws(player, claimed)
    plays.has_to_move(decided.numbered, player, known, numbers_of(decided.states, region), number)
      and asking.were_answered(known)
      and perfect.moves_from(@numbered, number).size > 0
  } except [strategy]

  claim before asking.ask(number, _, _) { asking.ask(number) never called } except [strategy]

  game = @without_draws(player, claimed)
  proof kept_claims_are_wins(
    @numbered,
    game.numbered,
    player,
    claimed,
    choices_of(@states, strategy),
  )
  game.check_strategy(player, region, strategy) catch rejection {
    match rejection {
      :beaten(defeat) => {
        ending = @ending_of(defeat)
        proof plays_are_shared(
          @numbered,
          game.numbered,
          player,
          claimed,
          choices_of(@states, strategy),
          numbers_of(game.states, defeat.play),
        )
        fail :broken(Counterexample { player, play: defeat.play, ending })
      }
      :unknown_state(state) => fail :unknown_state(state)
      :no_winner(_) => panic("only a solution can lack a winner")
    }
  }
}

// The game in which the player wins just those plays that keep their claim.
fn DrawGame.without_draws(self, player: Player, claimed: Claim) -> Game<S> {
  draw_winner = match claimed {
    :wins => player.opponent()
    :never_loses => player
  }

  Game { states: @states, numbered: @numbered.giving_draws_to(draw_winner) }
}

// A play that's lost in the game without draws may only be drawn in this one.
fn DrawGame.ending_of(self, defeat: Defeat<S>) -> DrawEnding {
  match defeat.ending {
    :lost => {
      last = number_of(@states, defeat.play[defeat.play.size - 1])
        else panic("a play stays in the arena")
      if @numbered.results[last] == :drawn { :drawn } else { :lost }
    }
    :no_legal_move => :no_legal_move
    :loops_from(at) => :loops_from(at)
  }
}

pub type ClaimRejection<S> =
  | broken(Counterexample<S>)
  // The region has a state that isn't in the arena.
  | unknown_state(S)

ClaimRejection<S: Shown> is Shown {
  fn text(self) -> Text {
    match self {
      :broken(counterexample) => "{counterexample}"
      :unknown_state(state) => "{state} isn't one of the game's states"
    }
  }
}

// A play that breaks a claim. It begins in the region, and the player follows their strategy.
pub data Counterexample<S> { player: Player, play: List<S>, ending: DrawEnding }

Counterexample<S: Shown> is Shown {
  fn text(self) -> Text {
    match @ending {
      :lost => "the {@player} loses the play {@play}"
      :no_legal_move => "the {@player}'s strategy has no legal move after {@play}"
      :drawn => "the {@player} only draws the play {@play}"
      :loops_from(at) =>
        "the {@player} only draws the play {@play}, which repeats {@play[at..]} forever"
    }
  }
}

// How a play breaks a claim at its last state. This is a type of its own, since a new case of
// `Ending` would break the programs that match on that.
pub type DrawEnding =
  | lost
  // The player has to move, and the strategy gives no move, or one that isn't allowed.
  | no_legal_move
  // The state's result is a draw. This only breaks a claim to win.
  | drawn
  // The opponent can repeat `play[at..]` forever. This only breaks a claim to win.
  | loops_from(Size)

// Checks that a solution is for the same states, and that every outcome, distance and move is
// right. Any of several tied moves will do.
pub fn DrawGame.check(self, solution: DrawSolution<S>) fails SolutionError<S> {
  claim succeeds
    == (are_same(@states, solution.states) and perfect.is_solved(@numbered, solution.numbered))

  // The state that's named is really at fault.
  claim if fails :missing_state(state) { @states.has(state) and not solution.states.has(state) }
  claim if fails :extra_state(state) { solution.states.has(state) and not @states.has(state) }
  claim if fails :wrong_state(state) {
    @states.find(state) is some(number)
      and perfect.is_wrong_at(@numbered, solution.numbered, number)
  }

  // It always gives a verdict.
  claim never panics
  claim terminates

  check_same_states(@states, solution.states)
  proof states_have_their_numbers(@states)
  if audit.find_wrong_state(@numbered, solution.numbered) is some(number) {
    fail :wrong_state(@states[number])
  }
}

// Both lists are in order, so where they first differ, the lesser state isn't in the other list.
fn check_same_states<S: Ordered + Copy + Owned>(wanted: States<S>, found: States<S>)
    fails SolutionError<S> {
  claim succeeds == are_same(wanted, found)
  claim if fails :missing_state(state) { wanted.has(state) and not found.has(state) }
  claim if fails :extra_state(state) { found.has(state) and not wanted.has(state) }
  claim never fails :wrong_state(_)

  for at, state in wanted {
    invariant at <= found.size and every done in 0..at { wanted[done] == found[done] }

    if at == found.size or state < found[at] { fail :missing_state(state) }
    if found[at] < state { fail :extra_state(found[at]) }
  }

  if found.size > wanted.size { fail :extra_state(found[wanted.size]) }
}

pub type SolutionError<S> =
  // The game has this state, and the solution doesn't.
  | missing_state(S)
  // The solution has this state, and the game doesn't.
  | extra_state(S)
  // The state's outcome, distance or move isn't right for this game.
  | wrong_state(S)

SolutionError<S: Shown> is Shown {
  fn text(self) -> Text {
    match self {
      :missing_state(state) => "the solution has no outcome for {state}"
      :extra_state(state) => "{state} isn't one of the game's states"
      :wrong_state(state) => "the solution has the wrong outcome, distance or move for {state}"
    }
  }
}

pub type DrawSolution<S: Ordered + Copy + Owned> {
  states: Frozen<States<S>>,
  numbered: numbered.DrawSolution,
} where states.size == numbered.outcomes.size, are_states(numbered.choices, states.size)

// It's none only if the state isn't in the arena.
pub fn DrawSolution.outcome(self, state: S) -> Outcome? {
  claim result == @outcome_of(state)
  claim never panics

  @numbered.outcomes[try number_of(@states, state)]
}

// Where a state's owner should move: to their quickest win, or else a draw, or else their slowest
// loss. A tie goes to the move that was listed first. It's none if the play ends at this state, or
// if the state isn't in the arena.
pub fn DrawSolution.best_move(self, state: S) -> S? {
  claim result == move_from(@states, @numbered.choices, state)
  claim never panics

  chosen_move(@states, @numbered.choices, state)
}

// The states from which a player can force a win, in increasing order.
pub fn DrawSolution.region(self, player: Player) -> List<S> {
  claim lists_just(result, @states, state => @is_won_by(player, state))
  claim never panics

  states_where(@states, @numbered.outcomes, found => found is :win(winner, _) and winner == player)
}

// The states from which neither player can force a win, in increasing order.
pub fn DrawSolution.draws(self) -> List<S> {
  claim lists_just(result, @states, state => @is_won_by(none, state))
  claim never panics

  states_where(@states, @numbered.outcomes, found => found is :draw)
}
