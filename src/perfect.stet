// What perfect play means in a game with draws. The claims are written in these terms, which are
// never compiled. They read the game for themselves, and don't use `DrawGame.result_at`.

part proofs/perfect

import ./numbered { DrawGame, DrawSolution, Outcome, Player }

// Every outcome, distance and move is right.
pub spec fn is_solved(game: DrawGame, solution: DrawSolution) -> Bool {
  are_outcomes(game, solution.outcomes)
    and every state, choice in solution.choices { is_best_move(game, state, choice) }
}

pub spec fn is_wrong_at(game: DrawGame, solution: DrawSolution, state: Int) -> Bool {
  0 <= state < solution.outcomes.size
    and not (is_outcome(game, state, solution.outcomes[state])
      and is_best_move(game, state, solution.choices[state]))
}

pub spec fn are_outcomes(game: DrawGame, outcomes: [Outcome]) -> Bool {
  outcomes.size == game.arena.owners.size
    and every state, outcome in outcomes { is_outcome(game, state, outcome) }
}

// The outcome says just who can force a win, and how soon. So it's a draw if nobody ever can.
pub spec fn is_outcome(game: DrawGame, state: Int, outcome: Outcome) -> Bool {
  is_right_about(game, :hero, state, outcome) and is_right_about(game, :rival, state, outcome)
}

pub spec fn is_right_about(game: DrawGame, player: Player, state: Int, outcome: Outcome) -> Bool {
  every limit: Int {
    is_win_within(outcome, player, limit) == can_win_within(game, player, state, limit)
  }
}

pub spec fn is_win_within(outcome: Outcome, player: Player, limit: Int) -> Bool {
  outcome is :win(winner, distance) and winner == player and distance <= limit
}

// However the opponent moves, the player can have won after at most `limit` moves, counting both
// players'.
pub spec fn can_win_within(game: DrawGame, player: Player, state: Int, limit: Int) -> Bool {
  decreases limit + 1

  moves = moves_from(game, state)
  if limit < 0 { return false }
  if moves.size == 0 { return has_won(game, player, state) }

  if game.arena.owners.get(state) == player {
    any to in moves { can_win_within(game, player, to, limit - 1) }
  } else {
    every to in moves { can_win_within(game, player, to, limit - 1) }
  }
}

// There's a move just if play goes on. It's legal, and it gives nothing away: whoever could win
// still can, in just one move fewer, and nobody else can.
pub spec fn is_best_move(game: DrawGame, state: Int, choice: u32?) -> Bool {
  to = choice else return moves_from(game, state).size == 0
  moves_from(game, state).has(to)
    and keeps_chances(game, :hero, state, to)
    and keeps_chances(game, :rival, state, to)
}

// The choice is the first of the state's best moves, if it has any.
pub spec fn is_first_best(game: DrawGame, state: Int, choice: u32?) -> Bool {
  moves = moves_from(game, state)
  moves.size == 0 or any at, to in moves {
    choice == to and every earlier in 0..at { not is_best_move(game, state, moves[earlier]) }
  }
}

pub spec fn keeps_chances(game: DrawGame, player: Player, from: Int, to: Int) -> Bool {
  every limit: Int {
    can_win_within(game, player, from, limit) == can_win_within(game, player, to, limit - 1)
  }
}

// Both are draws, or both are wins for one player and `later` is one move nearer.
pub spec fn is_one_move_before(earlier: Outcome, later: Outcome) -> Bool {
  match earlier {
    :win(winner, distance) => later is :win(same, less) and same == winner and less == distance - 1
    :draw => later is :draw
  }
}

// The moves that can be played from a state. There are none just if play is over.
pub spec fn moves_from(game: DrawGame, from: Int) -> [u32] {
  claim every to in result { is_state(game, to) }

  if is_state(game, from) and game.results[from] is none {
    game.arena.moves.successors(from)
  } else {
    []
  }
}

// The state's result is a win for the player, or it has none and their opponent is stuck.
pub spec fn has_won(game: DrawGame, player: Player, state: Int) -> Bool {
  if not is_state(game, state) { return false }
  if game.results[state] is some(given) { return given == :won_by(player) }

  game.arena.moves.successors(state).size == 0 and game.arena.owners[state] != player
}

pub spec fn is_state(game: DrawGame, state: Int) -> Bool { 0 <= state < game.arena.owners.size }
