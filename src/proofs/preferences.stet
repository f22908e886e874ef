// Why a player can switch to the strategy of a narrowed game, wherever that wins.

part of preferences

// If the player can win from a state while making all of their usable preferred moves, the solution
// makes that state's.
pub spec fn is_followed(game: Game, solution: Solution, preferred: [u32?], player: Player) -> Bool {
  every strategy: List<u32?> {
    if every state in 0..game.state_count() {
      if is_usable(game, solution.winners, preferred, player, state) {
        strategy.get(state) == preferred.get(state)
      }
    } {
      every state in 0..game.state_count() {
        if is_usable(game, solution.winners, preferred, player, state)
            and plays.wins_from(game, player, strategy, state) {
          solution.choices.get(state) == preferred.get(state)
        }
      }
    }
  }
}

// The player owns and wins the state, and prefers a legal move from it to a state that they win.
pub spec fn is_usable(
  game: Game,
  winners: [Player],
  preferred: [u32?],
  player: Player,
  state: Int,
) -> Bool {
  plays.is_turn_of(game, player, state)
    and winners.get(state) == player
    and preferred.get(state) is some(some(to))
    and plays.has_move(game, state, to)
    and winners.get(to) == player
}

// The wishes are just the player's usable preferred moves.
spec fn are_usable(
  game: Game,
  winners: [Player],
  preferred: [u32?],
  player: Player,
  wishes: [u32?],
) -> Bool {
  wishes.size == game.state_count() and every state, wish in wishes {
    if is_usable(game, winners, preferred, player, state) {
      preferred.get(state) == some(wish)
    } else {
      wish is none
    }
  }
}

// Each wish is made if the player can win from its state while making all of them.
spec fn is_granted(game: Game, player: Player, solution: Solution, wishes: [u32?]) -> Bool {
  every state, wish in wishes {
    if wish is not none and can_win_with(game, player, wishes, state) {
      solution.choices.get(state) == some(wish)
    }
  }
}

spec fn can_win_with(game: Game, player: Player, wishes: [u32?], start: Int) -> Bool {
  opaque

  any strategy: List<u32?> {
    makes_all(strategy, wishes) and plays.wins_from(game, player, strategy, start)
  }
}

spec fn makes_all(strategy: [u32?], wishes: [u32?]) -> Bool {
  every state, wish in wishes { wish is none or strategy.get(state) == some(wish) }
}

spec fn leaves_opponent(game: Game, player: Player, before: Solution, after: Solution) -> Bool {
  every state, owner in game.arena.owners {
    owner == player or after.choices.get(state) == before.choices.get(state)
  }
}

// All that `solve` promises of a solution.
spec fn is_sound(game: Game, solution: Solution) -> Bool {
  plays.is_solved(game, solution)
    and plays.are_below(solution.choices, game.state_count())
    and plays.has_no_stray_choices(game, solution)
}

// Each is a move that can be played from its state.
pub spec fn are_legal(game: Game, wishes: [u32?]) -> Bool {
  wishes.size == game.state_count() and every state, wish in wishes {
    if wish is some(to) {
      plays.has_move(game, state, to) and not plays.is_over(game, state)
    }
  }
}

spec fn are_wishes_of(game: Game, player: Player, wishes: [u32?]) -> Bool {
  are_legal(game, wishes)
    and every state, wish in wishes { wish is none or game.arena.owners[state] == player }
}

spec fn moves_left(game: Game, wishes: [u32?], state: Int) -> [u32] {
  if wishes.get(state) is some(some(to)) { return [to] }
  if plays.is_state(game, state) { game.arena.moves.successors(state) } else { [] }
}

spec fn is_narrowed(narrow: Game, game: Game, wishes: [u32?]) -> Bool {
  narrow.arena.owners == game.arena.owners
    and identical(narrow.goal, game.goal)
    and every state in 0..game.state_count() {
      narrow.arena.moves.successors(state) == moves_left(game, wishes, state)
    }
}

// `choices` are those of `wishful` where the player wins the narrow game, and else those of
// `before`.
spec data Switch {
  game: Game,
  narrow: Game,
  player: Player,
  wishes: List<u32?>,
  before: Solution,
  wishful: Solution,
  choices: List<u32?>,
}

spec fn Switch.is_won(self, state: Int) -> Bool { @wishful.winners.get(state) == @player }

spec fn Switch.is_valid(self) -> Bool {
  are_wishes_of(@game, @player, @wishes)
    and is_narrowed(@narrow, @game, @wishes)
    and is_sound(@game, @before)
    and is_sound(@narrow, @wishful)
    and plays.keeps_winners(@narrow, @wishful)
    and @choices.size == @game.state_count()
    and every state, choice in @choices {
      if @game.arena.owners[state] == @player and @is_won(state) {
        choice == @wishful.choices[state]
      } else {
        choice == @before.choices[state]
      }
    }
}

proof fn switch_is_sound(switch: Switch, after: Solution) {
  require switch.is_valid(), after.winners == switch.before.winners, after.choices == switch.choices
  claim is_sound(switch.game, after)

  prove every state, winner in after.winners {
    plays.wins_from(switch.game, winner, switch.choices, state)
  } by {
    switch.wins(winner, state)
  }

  prove every state, winner in after.winners {
    if switch.is_won(state) { winner == switch.player }
  } by {
    // The player wins the real game from there too, so the state can't be the opponent's.
    switch.wins(switch.player, state)
    one_player_wins(switch.game, switch.player, switch.choices, switch.choices, state)
  }
}

proof fn one_player_wins(game: Game, player: Player, theirs: [u32?], others: [u32?], start: Int) {
  require plays.is_state(game, start), plays.wins_from(game, player, theirs, start)
  claim not plays.wins_from(game, player.opponent(), others, start)

  plays.play_out(game, theirs, others, [start])
  plays.play_out(game, others, theirs, [start])
}

proof fn Switch.wins(self, winner: Player, start: Int) {
  require @is_valid(),
    @before.winners.get(start) == winner or (winner == @player and @is_won(start))
  claim plays.wins_from(@game, winner, @choices, start)

  prove every play: List<Int> {
    if plays.is_play(@game, winner, @choices, play) and play[0] == start {
      plays.goes_well(@game, winner, @choices, play)
    }
  } by {
    if winner == @player and play.find_where(state => @is_won(state)) is some(entry) {
      @wishful_play_goes_well(play, entry)
    } else {
      @plain_play_goes_well(winner, play)
    }
  }
}

// A play that meets no switched choice is one of the earlier solution's.
proof fn Switch.plain_play_goes_well(self, winner: Player, play: [Int]) {
  require @is_valid(),
    plays.is_play(@game, winner, @choices, play),
    @before.winners.get(play[0]) == winner
  require winner != @player or every state in play { not @is_won(state) }
  require play.size <= plays.max_list_size
  claim plays.goes_well(@game, winner, @choices, play)

  prove plays.is_play(@game, winner, @before.choices, play)
}

// Once a play gets to where the player wins the narrow game, it stays there, and so do its loops.
proof fn Switch.wishful_play_goes_well(self, play: [Int], entry: Int) {
  require @is_valid(), plays.is_play(@game, @player, @choices, play), 0 <= entry < play.size
  require @is_won(play[entry]), every at in 0..entry { not @is_won(play[at]) }
  require play.size <= plays.max_list_size
  claim plays.goes_well(@game, @player, @choices, play)

  rest = play[entry..]
  prove every step in 1..rest.size {
    if @is_won(rest[step - 1]) {
      @is_won(rest[step])
        and plays.allows(@narrow, @player, @wishful.choices, rest[step - 1], rest[step])
    }
  } by {
    @holds_on(rest[step - 1], rest[step])
  }

  prove every step in 0..rest.size { @is_won(rest[step]) }
  prove plays.is_play(@narrow, @player, @wishful.choices, rest)
  prove plays.wins_from(@narrow, @player, @wishful.choices, rest[0])
  prove plays.goes_well(@narrow, @player, @wishful.choices, rest)
}

proof fn Switch.holds_on(self, from: Int, to: Int) {
  require @is_valid(), @is_won(from)
  claim plays.can_stand_at(@game, @player, @choices, from)
  claim if plays.allows(@game, @player, @choices, from, to) {
    @is_won(to) and plays.allows(@narrow, @player, @wishful.choices, from, to)
  }

  prove plays.is_play(@narrow, @player, @wishful.choices, [from])
}

// A strategy that makes every wish wins the narrow game too, so the player switches there.
proof fn switch_grants(switch: Switch, after: Solution) {
  require switch.is_valid(), after.choices == switch.choices
  claim is_granted(switch.game, switch.player, after, switch.wishes)
  claim every state, wish in switch.wishes {
    if wish is not none and switch.is_won(state) { after.choices[state] == wish }
  }

  prove every state, wish in switch.wishes {
    if wish is not none and switch.is_won(state) { after.choices[state] == wish }
  } by {
    prove plays.is_play(switch.narrow, switch.player, switch.wishful.choices, [state])
  }

  prove every state in 0..switch.wishes.size {
    if can_win_with(switch.game, switch.player, switch.wishes, state) { switch.is_won(state) }
  } by {
    prove every strategy: List<u32?> {
      if makes_all(strategy, switch.wishes)
          and plays.wins_from(switch.game, switch.player, strategy, state) {
        switch.is_won(state)
      }
    } by {
      switch.wins_narrow(strategy, state)
      one_player_wins(switch.narrow, switch.player, strategy, switch.wishful.choices, state)
    }
  }
}

proof fn Switch.wins_narrow(self, strategy: [u32?], start: Int) {
  require are_wishes_of(@game, @player, @wishes), is_narrowed(@narrow, @game, @wishes)
  require makes_all(strategy, @wishes), plays.wins_from(@game, @player, strategy, start)
  claim plays.wins_from(@narrow, @player, strategy, start)

  prove every play: List<Int> {
    if plays.is_play(@narrow, @player, strategy, play) and play[0] == start {
      plays.goes_well(@narrow, @player, strategy, play)
    }
  } by {
    prove every state in play { plays.is_over(@narrow, state) == plays.is_over(@game, state) }
    prove plays.is_play(@game, @player, strategy, play)
    prove plays.goes_well(@game, @player, strategy, play)
    prove plays.can_stand_at(@narrow, @player, strategy, play[play.size - 1])
  }
}

proof fn granted_is_followed(
  game: Game,
  solution: Solution,
  preferred: [u32?],
  player: Player,
  wishes: [u32?],
) {
  require are_usable(game, solution.winners, preferred, player, wishes),
    is_granted(game, player, solution, wishes)
  claim is_followed(game, solution, preferred, player)
}

// A preference that isn't legal, or is for a state that has no winning move, can't be used.
pub proof fn only_usable_ones_matter(
  game: Game,
  plain: Solution,
  solution: Solution,
  asked: [u32?],
  preferred: [u32?],
) {
  require plays.is_solved(game, plain), solution.winners == plain.winners
  require asked.size == game.state_count(), preferred.size == game.state_count()
  require every state, move in asked {
    move
      == if plain.choices[state] is none { none } else { if_legal(game, state, preferred[state]) }
  }

  require every player: Player { is_followed(game, solution, asked, player) }
  claim every player: Player { is_followed(game, solution, preferred, player) } by {
    prove every state, winner in plain.winners {
      if plays.is_turn_of(game, winner, state) { plain.choices[state] is not none }
    } by {
      prove plays.is_play(game, winner, plain.choices, [state])
    }

    prove every state in 0..game.state_count() {
      if is_usable(game, solution.winners, asked, player, state)
          or is_usable(game, solution.winners, preferred, player, state) {
        asked.get(state) == preferred.get(state)
      }
    }
  }
}

pub spec fn if_legal(game: Game, from: Int, move: u32?) -> u32? {
  if move is some(to) and plays.has_move(game, from, to) { move } else { none }
}
