// Why what's proved of the numbered game holds for the user's states.

part of games

proof fn states_have_their_numbers<S: Ordered>(states: [S]) {
  require is_increasing(states)
  claim every number, state in states { states.find(state) == number }
}

// Equal states needn't be identical, as 0.0 and -0.0 aren't.
proof fn equal_states_share_a_number<S: Ordered>(states: [S], these: [S], those: [S]) {
  claim every a in these {
    every b in those {
      if a == b { states.find(a) == states.find(b) }
    }
  }
}

proof fn answers_carry_over<S: Ordered + Copy + Owned>(game: Game<S>, solution: Solution<S>) {
  require plays.is_solved(game.numbered, solution.numbered), identical(solution.states, game.states)
  claim game.is_solved_by(solution)

  states_have_their_numbers(game.states)
  choices = game.choices_in(solution)
  prove every number, winner in solution.numbered.winners {
    plays.wins_from(game.numbered, winner, choices, number)
  } by {
    plays.only_legal_choices_matter(game.numbered, winner, solution.numbered.choices, choices)
  }
}

// A play that follows a solution in the described game is one of the numbered game's, and goes
// well.
internal proof fn described_play_goes_well<S: Ordered + Copy + Owned>(
  arena: Arena<S>,
  owner: fn(S) -> Player,
  moves: fn(S) -> List<S>,
  game: Game<S>,
  solution: Solution<S>,
  player: Player,
  play: [S],
) {
  require arena.is_described_by(owner, moves), game.is_played_on(arena)
  require plays.is_solved(game.numbered, solution.numbered), identical(solution.states, game.states)
  require play.size > 0, solution.winner_of(play[0]) == player
  require every step in 1..play.size {
    from = play[step - 1]
    moves(from).has(play[step])
      and not game.goal_stops_at(from)
      and (owner(from) != player or solution.move_from(from) == play[step])
  }

  spec numbers = game.numbers_of(play)
  claim every at, number in numbers {
    0 <= number < game.states.size and game.states[number] == play[at]
  }

  claim plays.goes_well(game.numbered, player, solution.numbered.choices, numbers)

  states_have_their_numbers(game.states)
  prove every at in 0..play.size { game.states.has(play[at]) }
  prove every at, number in numbers {
    0 <= number < game.states.size and game.states[number] == play[at]
  }

  prove every step in 1..play.size {
    plays.allows(game.numbered, player, solution.numbered.choices, numbers[step - 1], numbers[step])
  }

  prove plays.wins_from(game.numbered, player, solution.numbered.choices, numbers[0])
  prove plays.is_play(game.numbered, player, solution.numbered.choices, numbers)
}

spec fn Game.goal_stops_at(self, state: S) -> Bool {
  number = @states.find(state) else return false
  match @numbered.goal {
    :reach(targets) => targets[number]
    :stay_safe(safe) => not safe[number]
    :parity(_) => false
  }
}

// The loop that begins at `from` is won by the player whom the priority at `top` favors.
internal proof fn highest_priority_decides<S: Ordered + Copy + Owned>(
  game: Game<S>,
  priority: fn(S) -> Int,
  play: [S],
  from: Int,
  top: Int,
) {
  require game.numbered.goal is :parity(priorities) and priorities == game.states.map(priority)
  require has_all(game.states, play), 0 <= from <= top < play.size
  require every at in from..play.size { priority(play[at]) <= priority(play[top]) }
  claim plays.hero_wins_loop(game.numbered, game.numbers_of(play)[from..])
    == (priority(play[top]) % 2 == 0)

  numbers = game.numbers_of(play)
  prove every at, number in numbers {
    plays.is_state(game.numbered, number) and game.numbered.priority(number) == priority(play[at])
  }

  prove numbers[from..][top - from] == numbers[top]
}
