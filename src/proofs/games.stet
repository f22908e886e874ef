// Why what's proved of the numbered game holds for the user's states.

part of games

// `States` only compares neighbors, which takes linear time. The claims need every pair in order.
proof fn all_are_in_order<S: Ordered>(states: [S]) {
  about is_increasing(states)
  spec is_checked = states.size <= plays.max_list_size and are_neighbors_in_order(states)
  claim if is_checked { is_increasing(states) }

  if is_checked {
    prove every later in 0..states.size {
      every earlier in 0..later { states[earlier] < states[later] }
    } by {
      pair_is_in_order(states, earlier, later)
    }
  }
}

proof fn pair_is_in_order<S: Ordered>(states: [S], earlier: Int, later: Int) {
  require 0 <= earlier < later < states.size <= plays.max_list_size, are_neighbors_in_order(states)
  claim states[earlier] < states[later]
  decreases later

  if earlier < later - 1 {
    pair_is_in_order(states, earlier, later - 1)
    prove states[later - 1] < states[later]
  }
}

proof fn states_have_their_numbers<S: Ordered>(states: [S]) {
  require is_increasing(states)
  claim every number, state in states { states.find(state) == number }
}

// Equal states needn't be identical, as 0.0 and -0.0 aren't.
proof fn equal_states_share_a_number<S: Ordered>(states: [S], these: [S], those: [S]) {
  claim every a in these {
    every b in those {
      if a == b { states.find(a) == states.find(b) }
    }
  }
}

proof fn answers_carry_over<S: Ordered + Copy + Owned>(game: Game<S>, solution: Solution<S>) {
  require plays.is_solved(game.numbered, solution.numbered), identical(solution.states, game.states)
  claim game.is_solved_by(solution)

  states_have_their_numbers(game.states)

  // Turning a choice into a state, and that back into a number, gives the same choice.
  prove every number, winner in solution.numbered.winners {
    plays.wins_from(game.numbered, winner, game.choices_in(solution), number)
  }
}

// A play that follows a solution in the described game is one of the numbered game's, and goes
// well.
internal proof fn described_play_goes_well<S: Ordered + Copy + Owned>(
  arena: Arena<S>,
  owner: fn(S) -> Player,
  moves: fn(S) -> List<S>,
  game: Game<S>,
  solution: Solution<S>,
  player: Player,
  play: [S],
) {
  require arena.is_described_by(owner, moves), arena.consists_of(game.states, game.numbered.arena)
  require plays.is_solved(game.numbered, solution.numbered), identical(solution.states, game.states)
  require 0 < play.size <= plays.max_list_size, solution.winner_of(play[0]) == player
  require every step in 1..play.size {
    from = play[step - 1]
    moves(from).has(play[step])
      and not game.goal_stops_at(from)
      and (owner(from) != player or solution.winning_move(from) == play[step])
  }

  spec numbers = numbers_of(game.states, play)
  claim every at, number in numbers {
    0 <= number < game.states.size and game.states[number] == play[at]
  }

  claim plays.goes_well(game.numbered, player, solution.numbered.choices, numbers)

  spec last = play[play.size - 1]
  claim if owner(last) == player and not game.goal_stops_at(last) {
    solution.winning_move(last) is some(next) and moves(last).has(next)
  }

  prove every step in 1..play.size {
    if game.states.has(play[step - 1]) {
      plays.allows(
        game.numbered,
        player,
        solution.numbered.choices,
        numbers[step - 1],
        numbers[step],
      ) and game.states.has(play[step])
    }
  } by {
    described_move_is_allowed(
      arena,
      owner,
      moves,
      game,
      solution,
      player,
      play[step - 1],
      play[step],
    )
  }

  prove every at in 0..play.size { game.states.has(play[at]) }

  prove plays.is_play(game.numbered, player, solution.numbered.choices, numbers)
  described_choice_is_legal(arena, owner, moves, game, solution, player, last)
}

proof fn described_choice_is_legal<S: Ordered + Copy + Owned>(
  arena: Arena<S>,
  owner: fn(S) -> Player,
  moves: fn(S) -> List<S>,
  game: Game<S>,
  solution: Solution<S>,
  player: Player,
  state: S,
) {
  require arena.is_described_by(owner, moves), arena.consists_of(game.states, game.numbered.arena)
  require identical(solution.states, game.states)
  require game.states.find(state) is some(number)
    and plays.can_stand_at(game.numbered, player, solution.numbered.choices, number)
  claim if owner(state) == player and not game.goal_stops_at(state) {
    solution.winning_move(state) is some(next) and moves(state).has(next)
  }
}

proof fn described_move_is_allowed<S: Ordered + Copy + Owned>(
  arena: Arena<S>,
  owner: fn(S) -> Player,
  moves: fn(S) -> List<S>,
  game: Game<S>,
  solution: Solution<S>,
  player: Player,
  from: S,
  to: S,
) {
  require arena.is_described_by(owner, moves), arena.consists_of(game.states, game.numbered.arena)
  require identical(solution.states, game.states),
    game.states.has(from),
    not game.goal_stops_at(from)
  require moves(from).has(to), owner(from) != player or solution.winning_move(from) == to
  claim game.states.find(from) is some(source)
    and game.states.find(to) is some(target)
    and plays.allows(game.numbered, player, solution.numbered.choices, source, target)

  states_have_their_numbers(game.states)
}

spec fn Game.goal_stops_at(self, state: S) -> Bool {
  number = @states.find(state) else return false
  match @numbered.goal {
    :reach(targets) => targets[number]
    :stay_safe(safe) => not safe[number]
    :parity(_) => false
    :results(results, _) => results[number] is not none
  }
}

// The loop that begins at `from` is won by the player whom the priority at `top` favors.
internal proof fn highest_priority_decides<S: Ordered + Copy + Owned>(
  game: Game<S>,
  priority: fn(S) -> Int,
  play: [S],
  from: Int,
  top: Int,
) {
  require game.numbered.goal is :parity(priorities) and priorities == game.states.map(priority)
  require has_all(game.states, play), 0 <= from <= top < play.size
  require every at in from..play.size { priority(play[at]) <= priority(play[top]) }
  claim plays.hero_wins_loop(game.numbered, numbers_of(game.states, play)[from..])
    == (priority(play[top]) % 2 == 0)
}
