// Why a player can switch to the strategy of a narrowed game, wherever that wins.

part of preferences

// If the player can win from a state while making all of their usable preferred moves, the solution
// makes that state's.
pub spec fn is_followed(game: Game, solution: Solution, preferred: [u32?], player: Player) -> Bool {
  every strategy: List<u32?> {
    if every state in 0..game.state_count() {
      if is_usable(game, solution.winners, preferred, player, state) {
        strategy.get(state) == preferred.get(state)
      }
    } {
      every state in 0..game.state_count() {
        if is_usable(game, solution.winners, preferred, player, state)
            and plays.wins_from(game, player, strategy, state) {
          solution.choices.get(state) == preferred.get(state)
        }
      }
    }
  }
}

// The player owns and wins the state, and prefers a legal move from it to a state that they win.
pub spec fn is_usable(
  game: Game,
  winners: [Player],
  preferred: [u32?],
  player: Player,
  state: Int,
) -> Bool {
  plays.is_turn_of(game, player, state)
    and winners.get(state) == player
    and preferred.get(state) is some(some(to))
    and plays.has_move(game, state, to)
    and winners.get(to) == player
}

// `usable` has just the player's usable preferred moves.
spec fn are_usable(
  game: Game,
  winners: [Player],
  preferred: [u32?],
  player: Player,
  usable: [u32?],
) -> Bool {
  usable.size == game.state_count() and every state, move in usable {
    if is_usable(game, winners, preferred, player, state) {
      preferred.get(state) == some(move)
    } else {
      move is none
    }
  }
}

// The solution makes each preferred move that's feasible, which means that the player can win from
// its state while making all of them.
spec fn makes_feasible(game: Game, player: Player, solution: Solution, preferred: [u32?]) -> Bool {
  every state, move in preferred {
    if move is not none and can_win_with(game, player, preferred, state) {
      solution.choices.get(state) == some(move)
    }
  }
}

spec fn can_win_with(game: Game, player: Player, preferred: [u32?], start: Int) -> Bool {
  opaque

  any strategy: List<u32?> {
    makes_all(strategy, preferred) and plays.wins_from(game, player, strategy, start)
  }
}

spec fn makes_all(strategy: [u32?], preferred: [u32?]) -> Bool {
  every state, move in preferred { move is none or strategy.get(state) == some(move) }
}

// Every winner is the same, and so is every move of the opponent's.
spec fn changes_only_moves_of(
  game: Game,
  player: Player,
  before: Solution,
  after: Solution,
) -> Bool {
  after.winners == before.winners and every state, owner in game.arena.owners {
    owner == player or after.choices.get(state) == before.choices.get(state)
  }
}

// All that `solve` promises of a solution.
spec fn is_sound(game: Game, solution: Solution) -> Bool {
  plays.is_solved(game, solution)
    and plays.are_below(solution.choices, game.state_count())
    and plays.has_no_stray_choices(game, solution)
}

// Each is a move that can be played from its state.
pub spec fn are_legal(game: Game, preferred: [u32?]) -> Bool {
  preferred.size == game.state_count() and every state, move in preferred {
    if move is some(to) {
      plays.has_move(game, state, to) and not plays.is_over(game, state)
    }
  }
}

// Each is legal, and is from one of the player's own states.
spec fn are_moves_of(game: Game, player: Player, preferred: [u32?]) -> Bool {
  are_legal(game, preferred)
    and every state, move in preferred { move is none or game.arena.owners[state] == player }
}

spec fn moves_left(game: Game, preferred: [u32?], state: Int) -> [u32] {
  if preferred.get(state) is some(some(to)) { return [to] }
  if plays.is_state(game, state) { game.arena.moves.successors(state) } else { [] }
}

spec fn is_narrowed(narrow: Game, game: Game, preferred: [u32?]) -> Bool {
  narrow.arena.owners == game.arena.owners
    and identical(narrow.goal, game.goal)
    and every state in 0..game.state_count() {
      narrow.arena.moves.successors(state) == moves_left(game, preferred, state)
    }
}

// `narrow` has only the `tried` moves where there are any. `choices` are those of `narrow_solution`
// where the player wins that game, and else those of `before`.
spec data Switch {
  game: Game,
  narrow: Game,
  player: Player,
  tried: List<u32?>,
  before: Solution,
  narrow_solution: Solution,
  choices: List<u32?>,
}

spec fn Switch.is_won(self, state: Int) -> Bool { @narrow_solution.winners.get(state) == @player }

spec fn Switch.is_valid(self) -> Bool {
  are_moves_of(@game, @player, @tried)
    and is_narrowed(@narrow, @game, @tried)
    and is_sound(@game, @before)
    and is_sound(@narrow, @narrow_solution)
    and plays.keeps_winners(@narrow, @narrow_solution)
    and @choices.size == @game.state_count()
    and every state, choice in @choices {
      if @game.arena.owners[state] == @player and @is_won(state) {
        choice == @narrow_solution.choices[state]
      } else {
        choice == @before.choices[state]
      }
    }
}

proof fn switch_is_sound(switch: Switch, after: Solution) {
  require switch.is_valid(), after.winners == switch.before.winners, after.choices == switch.choices
  claim is_sound(switch.game, after)

  prove every state, winner in after.winners {
    plays.wins_from(switch.game, winner, switch.choices, state)
  } by {
    switch.wins(winner, state)
  }

  prove every state, winner in after.winners {
    if switch.is_won(state) { winner == switch.player }
  } by {
    // The player wins the real game from there too, so the state can't be the opponent's.
    switch.wins(switch.player, state)
    plays.never_both_win(switch.game, switch.player, switch.choices, switch.choices, state)
  }
}

proof fn Switch.wins(self, winner: Player, start: Int) {
  require @is_valid(),
    @before.winners.get(start) == winner or (winner == @player and @is_won(start))
  claim plays.wins_from(@game, winner, @choices, start)

  prove every play: List<Int> {
    if plays.is_play(@game, winner, @choices, play) and play[0] == start {
      plays.goes_well(@game, winner, @choices, play)
    }
  } by {
    if winner == @player and play.find_where(state => @is_won(state)) is some(entry) {
      @switched_play_goes_well(play, entry)
    } else {
      @plain_play_goes_well(winner, play)
    }
  }
}

// A play that meets no switched choice is one of the earlier solution's.
proof fn Switch.plain_play_goes_well(self, winner: Player, play: [Int]) {
  require @is_valid(),
    plays.is_play(@game, winner, @choices, play),
    @before.winners.get(play[0]) == winner
  require winner != @player or every state in play { not @is_won(state) }
  require play.size <= plays.max_list_size
  claim plays.goes_well(@game, winner, @choices, play)

  prove plays.is_play(@game, winner, @before.choices, play)
}

// Once a play gets to where the player wins the narrow game, it stays there, and so do its loops.
proof fn Switch.switched_play_goes_well(self, play: [Int], entry: Int) {
  require @is_valid(), plays.is_play(@game, @player, @choices, play), 0 <= entry < play.size
  require @is_won(play[entry]), every at in 0..entry { not @is_won(play[at]) }
  require play.size <= plays.max_list_size
  claim plays.goes_well(@game, @player, @choices, play)

  rest = play[entry..]
  prove every step in 1..rest.size {
    if @is_won(rest[step - 1]) {
      @is_won(rest[step])
        and plays.allows(@narrow, @player, @narrow_solution.choices, rest[step - 1], rest[step])
    }
  } by {
    @holds_on(rest[step - 1], rest[step])
  }

  prove every step in 0..rest.size { @is_won(rest[step]) }
  prove plays.is_play(@narrow, @player, @narrow_solution.choices, rest)
  prove plays.wins_from(@narrow, @player, @narrow_solution.choices, rest[0])
  prove plays.goes_well(@narrow, @player, @narrow_solution.choices, rest)
}

proof fn Switch.holds_on(self, from: Int, to: Int) {
  require @is_valid(), @is_won(from)
  claim plays.can_stand_at(@game, @player, @choices, from)
  claim if plays.allows(@game, @player, @choices, from, to) {
    @is_won(to) and plays.allows(@narrow, @player, @narrow_solution.choices, from, to)
  }

  prove plays.is_play(@narrow, @player, @narrow_solution.choices, [from])
}

// A strategy that makes every tried move wins the narrow game too, so the player switches there.
proof fn switch_makes_feasible(switch: Switch, after: Solution) {
  require switch.is_valid(), after.choices == switch.choices
  claim makes_feasible(switch.game, switch.player, after, switch.tried)
  claim every state, move in switch.tried {
    if move is not none and switch.is_won(state) { after.choices[state] == move }
  }

  prove every state, move in switch.tried {
    if move is not none and switch.is_won(state) { after.choices[state] == move }
  } by {
    prove plays.is_play(switch.narrow, switch.player, switch.narrow_solution.choices, [state])
  }

  prove every state in 0..switch.tried.size {
    if can_win_with(switch.game, switch.player, switch.tried, state) { switch.is_won(state) }
  } by {
    prove every strategy: List<u32?> {
      if makes_all(strategy, switch.tried)
          and plays.wins_from(switch.game, switch.player, strategy, state) {
        switch.is_won(state)
      }
    } by {
      switch.wins_narrow(strategy, state)
      plays.never_both_win(
        switch.narrow, switch.player, strategy, switch.narrow_solution.choices, state,
      )
    }
  }
}

proof fn Switch.wins_narrow(self, strategy: [u32?], start: Int) {
  require are_moves_of(@game, @player, @tried), is_narrowed(@narrow, @game, @tried)
  require makes_all(strategy, @tried), plays.wins_from(@game, @player, strategy, start)
  claim plays.wins_from(@narrow, @player, strategy, start)

  prove every play: List<Int> {
    if plays.is_play(@narrow, @player, strategy, play) and play[0] == start {
      plays.goes_well(@narrow, @player, strategy, play)
    }
  } by {
    prove every state in play { plays.is_over(@narrow, state) == plays.is_over(@game, state) }
    prove plays.is_play(@game, @player, strategy, play)
    prove plays.goes_well(@game, @player, strategy, play)
    prove plays.can_stand_at(@narrow, @player, strategy, play[play.size - 1])
  }
}

proof fn usable_ones_are_followed(
  game: Game,
  solution: Solution,
  preferred: [u32?],
  player: Player,
  usable: [u32?],
) {
  require are_usable(game, solution.winners, preferred, player, usable),
    makes_feasible(game, player, solution, usable)
  claim is_followed(game, solution, preferred, player)
}

// A preference that isn't legal, or is for a state that has no winning move, can't be used.
pub proof fn only_usable_ones_matter(
  game: Game,
  plain: Solution,
  solution: Solution,
  asked: [u32?],
  preferred: [u32?],
) {
  require plays.is_solved(game, plain), solution.winners == plain.winners
  require asked.size == game.state_count(), preferred.size == game.state_count()
  require every state, move in asked {
    move
      == if plain.choices[state] is none { none } else { if_legal(game, state, preferred[state]) }
  }

  require every player: Player { is_followed(game, solution, asked, player) }
  claim every player: Player { is_followed(game, solution, preferred, player) } by {
    prove every state, winner in plain.winners {
      if plays.is_turn_of(game, winner, state) { plain.choices[state] is not none }
    } by {
      prove plays.is_play(game, winner, plain.choices, [state])
    }

    prove every state in 0..game.state_count() {
      if is_usable(game, solution.winners, asked, player, state)
          or is_usable(game, solution.winners, preferred, player, state) {
        asked.get(state) == preferred.get(state)
      }
    }
  }
}

pub spec fn if_legal(game: Game, from: Int, move: u32?) -> u32? {
  if move is some(to) and plays.has_move(game, from, to) { move } else { none }
}
