// Why what's proved of the numbered game holds for the user's states.

part of games

proof fn states_have_their_numbers<S: Ordered>(states: [S]) {
  require is_increasing(states)
  claim every number, state in states { states.find(state) == number }
}

proof fn answers_carry_over<S: Ordered + Copy + Owned>(game: Game<S>, solution: Solution<S>) {
  require plays.is_solved(game.numbered, solution.numbered), identical(solution.states, game.states)
  claim game.is_solved_by(solution)

  states_have_their_numbers(game.states)
  choices = game.choices_of(from => solution.move_from(from))
  prove every number, winner in solution.numbered.winners {
    plays.wins_from(game.numbered, winner, choices, number)
  } by {
    plays.only_legal_choices_matter(game.numbered, winner, solution.numbered.choices, choices)
  }
}
