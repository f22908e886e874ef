// Why outcomes that agree with their successors' are right.

part of audit

spec fn is_within(distance: Int?, limit: Int) -> Bool { distance is some(moves) and moves <= limit }

// A state and its successors agree on whether the player wins within this many moves.
spec fn agrees(
  game: DrawGame,
  player: Player,
  outcomes: [Outcome],
  state: Int,
  limit: Int,
) -> Bool {
  outcomes.size == game.state_count()
    and perfect.is_state(game, state)
    and is_win_within(outcomes[state], player, limit)
      == perfect.imply_win_within(game, outcomes, player, state, limit)
}

spec fn all_agree_below(game: DrawGame, player: Player, outcomes: [Outcome], bound: Int) -> Bool {
  outcomes.size == game.state_count() and every state in 0..outcomes.size {
    every limit: Int {
      if limit < bound { agrees(game, player, outcomes, state, limit) }
    }
  }
}

// If no shorter distance is disputed, what a state's successors imply is true.
proof fn successors_are_right(
  game: DrawGame,
  player: Player,
  outcomes: [Outcome],
  state: Int,
  limit: Int,
) {
  require all_agree_below(game, player, outcomes, limit), limit <= Int.max_value()
  claim perfect.imply_win_within(game, outcomes, player, state, limit)
    == can_win_within(game, player, state, limit)
  decreases limit

  prove every to in perfect.moves_from(game, state) {
    is_win_within(outcomes[to], player, limit - 1) == can_win_within(game, player, to, limit - 1)
  } by {
    if limit > 0 { successors_are_right(game, player, outcomes, to, limit - 1) }
  }
}

proof fn shortest_dispute_is_real(
  game: DrawGame,
  player: Player,
  outcomes: [Outcome],
  state: Int,
  distance: Int,
) {
  require all_agree_below(game, player, outcomes, distance), 0 <= distance <= Int.max_value()
  require perfect.is_state(game, state), not agrees(game, player, outcomes, state, distance)
  claim not perfect.is_right_about(game, player, state, outcomes[state])

  successors_are_right(game, player, outcomes, state, distance)
}

// By induction on the distance, outcomes that nothing disputes are the true ones.
proof fn undisputed_outcomes_are_right(game: DrawGame, player: Player, outcomes: [Outcome]) {
  require all_agree_below(game, player, outcomes, Int.max_value() + 1)
  claim every state, outcome in outcomes { perfect.is_right_about(game, player, state, outcome) }

  prove every state, outcome in outcomes {
    every limit: Int {
      is_win_within(outcome, player, limit) == can_win_within(game, player, state, limit)
    }
  } by {
    successors_are_right(game, player, outcomes, state, limit)
  }
}
