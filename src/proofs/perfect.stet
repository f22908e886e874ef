// Facts about perfect play that several proofs use.

part of perfect

pub proof fn more_moves_do_no_harm(
  game: DrawGame,
  player: Player,
  state: Int,
  fewer: Int,
  more: Int,
) {
  require fewer <= more
  claim if can_win_within(game, player, state, fewer) { can_win_within(game, player, state, more) }
  decreases fewer + 1

  if fewer >= 0 {
    prove every to in moves_from(game, state) {
      if can_win_within(game, player, to, fewer - 1) { can_win_within(game, player, to, more - 1) }
    } by {
      more_moves_do_no_harm(game, player, to, fewer - 1, more - 1)
    }
  }
}

pub proof fn only_one_can_win(game: DrawGame, state: Int, heros: Int, rivals: Int) {
  claim not (can_win_within(game, :hero, state, heros)
    and can_win_within(game, :rival, state, rivals))
  decreases heros + 1

  if heros >= 0 {
    prove every to in moves_from(game, state) {
      not (can_win_within(game, :hero, to, heros - 1)
        and can_win_within(game, :rival, to, rivals - 1))
    } by {
      only_one_can_win(game, to, heros - 1, rivals - 1)
    }
  }
}

// The right outcomes are enough to tell which moves are best.
pub proof fn outcomes_show_best_moves(game: DrawGame, outcomes: [Outcome], state: Int, to: u32) {
  require are_outcomes(game, outcomes), is_state(game, state), moves_from(game, state).has(to)
  claim is_best_move(game, state, to) == is_one_move_before(outcomes[state], outcomes[to])

  if is_best_move(game, state, to) {
    if outcomes[state] is :win(winner, distance) {
      chance_is_kept(game, outcomes, winner, state, to, distance)
    } else if outcomes[to] is :win(winner, distance) {
      chance_is_kept(game, outcomes, winner, state, to, distance + 1)
    }
  }
}

proof fn chance_is_kept(
  game: DrawGame,
  outcomes: [Outcome],
  player: Player,
  from: Int,
  to: Int,
  limit: Int,
) {
  require are_outcomes(game, outcomes), is_state(game, from), is_state(game, to)
  require keeps_chances(game, player, from, to), -1 <= limit <= Int.max_value()
  claim is_win_within(outcomes[from], player, limit)
    == is_win_within(outcomes[to], player, limit - 1)
}

// The right outcomes follow from each other, as `can_win_within` does.
pub proof fn outcomes_agree(
  game: DrawGame,
  outcomes: [Outcome],
  player: Player,
  state: Int,
  limit: Int,
) {
  require are_outcomes(game, outcomes), is_state(game, state), -1 <= limit <= Int.max_value()
  claim is_win_within(outcomes[state], player, limit)
    == imply_win_within(game, outcomes, player, state, limit)

  prove is_win_within(outcomes[state], player, limit) == can_win_within(game, player, state, limit)
}

// What `can_win_within` would be, if the successors' outcomes were right.
pub spec fn imply_win_within(
  game: DrawGame,
  outcomes: [Outcome],
  player: Player,
  state: Int,
  limit: Int,
) -> Bool {
  require outcomes.size == game.arena.owners.size

  moves = moves_from(game, state)
  if moves.size == 0 { return limit >= 0 and has_won(game, player, state) }

  if game.arena.owners.get(state) == player {
    any to in moves { is_win_within(outcomes[to], player, limit - 1) }
  } else {
    every to in moves { is_win_within(outcomes[to], player, limit - 1) }
  }
}

// Wherever play goes on, some move keeps the outcome.
pub proof fn some_move_is_best(game: DrawGame, outcomes: [Outcome], state: Int) {
  require are_outcomes(game, outcomes), is_state(game, state), moves_from(game, state).size > 0
  claim any to in moves_from(game, state) { is_one_move_before(outcomes[state], outcomes[to]) }

  if outcomes[state] is :win(winner, distance) {
    outcomes_agree(game, outcomes, winner, state, distance)
    outcomes_agree(game, outcomes, winner, state, distance - 1)
  } else {
    // The owner has no winning move, and not all of their moves lose.
    outcomes_agree(game, outcomes, :hero, state, Int.max_value())

    // The owner may be either player.
    outcomes_agree(game, outcomes, :rival, state, Int.max_value())
  }
}

// If the player makes a best move, or their opponent makes any, the player is no worse off.
pub proof fn move_loses_no_ground(
  game: DrawGame,
  outcomes: [Outcome],
  player: Player,
  from: Int,
  to: u32,
) {
  require are_outcomes(game, outcomes), is_state(game, from), moves_from(game, from).has(to)
  require game.arena.owners[from] != player or is_best_move(game, from, to)
  claim is_no_worse(player, outcomes[from], outcomes[to], 1)

  outcomes_show_best_moves(game, outcomes, from, to)
}

// Over this many moves, the player's win has come as much nearer, and their opponent's no more.
pub spec fn is_no_worse(player: Player, earlier: Outcome, later: Outcome, moves: Int) -> Bool {
  (if earlier is :win(winner, distance) and winner == player {
    is_win_within(later, winner, distance - moves)
  })
    and if later is :win(winner, distance) and winner != player {
      is_win_within(earlier, winner, distance + moves)
    }
}

// Where play is over, the outcome says who has won.
pub proof fn ending_is_outcome(game: DrawGame, outcomes: [Outcome], player: Player, state: Int) {
  require are_outcomes(game, outcomes), is_state(game, state), moves_from(game, state).size == 0
  claim if has_won(game, player, state) {
    outcomes[state] == :win(player, 0)
  } else {
    not is_win_within(outcomes[state], player, Int.max_value())
  }
}
