// Why a player can switch to the strategy of a narrowed game, wherever that wins.

part of preferences

// All that `solve` promises of a solution.
spec fn is_sound(game: Game, solution: Solution) -> Bool {
  plays.is_solved(game, solution)
    and plays.are_below(solution.choices, game.state_count())
    and plays.has_no_stray_choices(game, solution)
}

// Each is a move that can be played from its state.
pub spec fn are_legal(game: Game, wishes: [u32?]) -> Bool {
  wishes.size == game.state_count() and every state, wish in wishes {
    if wish is some(to) {
      plays.has_move(game, state, to) and not plays.is_over(game, state)
    }
  }
}

spec fn are_wishes_of(game: Game, player: Player, wishes: [u32?]) -> Bool {
  are_legal(game, wishes)
    and every state, wish in wishes { wish is none or game.arena.owners[state] == player }
}

spec fn moves_left(game: Game, wishes: [u32?], state: Int) -> [u32] {
  if wishes.get(state) is some(some(to)) { return [to] }
  if plays.is_state(game, state) { game.arena.moves.successors(state) } else { [] }
}

spec fn is_narrowed(narrow: Game, game: Game, wishes: [u32?]) -> Bool {
  narrow.arena.owners == game.arena.owners
    and identical(narrow.goal, game.goal)
    and every state in 0..game.state_count() {
      narrow.arena.moves.successors(state) == moves_left(game, wishes, state)
    }
}

// `choices` are those of `wishful` where the player wins the narrow game, and else those of
// `before`.
spec data Switch {
  game: Game,
  narrow: Game,
  player: Player,
  wishes: List<u32?>,
  before: Solution,
  wishful: Solution,
  choices: List<u32?>,
}

spec fn Switch.is_won(self, state: Int) -> Bool { @wishful.winners.get(state) == @player }

spec fn Switch.is_valid(self) -> Bool {
  are_wishes_of(@game, @player, @wishes)
    and is_narrowed(@narrow, @game, @wishes)
    and is_sound(@game, @before)
    and is_sound(@narrow, @wishful)
    and plays.keeps_winners(@narrow, @wishful)
    and @choices.size == @game.state_count()
    and every state, choice in @choices {
      if @game.arena.owners[state] == @player and @is_won(state) {
        choice == @wishful.choices[state]
      } else {
        choice == @before.choices[state]
      }
    }
}

proof fn switch_is_sound(switch: Switch, after: Solution) {
  require switch.is_valid(), after.winners == switch.before.winners, after.choices == switch.choices
  claim is_sound(switch.game, after)

  prove every state, winner in after.winners {
    plays.wins_from(switch.game, winner, switch.choices, state)
  } by {
    switch.wins(winner, state)
  }

  prove every state, winner in after.winners {
    if switch.is_won(state) { winner == switch.player }
  } by {
    switch.wins(switch.player, state)
    one_player_wins(switch.game, switch.player, switch.choices, switch.choices, state)
  }
}

proof fn one_player_wins(game: Game, player: Player, theirs: [u32?], others: [u32?], start: Int) {
  require plays.is_state(game, start), plays.wins_from(game, player, theirs, start)
  claim not plays.wins_from(game, player.opponent(), others, start)

  plays.play_out(game, theirs, others, [start])
  plays.play_out(game, others, theirs, [start])
}

proof fn Switch.wins(self, winner: Player, start: Int) {
  require @is_valid(),
    @before.winners.get(start) == winner or (winner == @player and @is_won(start))
  claim plays.wins_from(@game, winner, @choices, start)

  prove every play: List<Int> {
    if plays.is_play(@game, winner, @choices, play) and play[0] == start {
      plays.goes_well(@game, winner, @choices, play)
    }
  } by {
    if winner == @player and play.find_where(state => @is_won(state)) is some(entry) {
      @wishful_play_goes_well(play, entry)
    } else {
      @plain_play_goes_well(winner, play)
    }
  }
}

// A play that meets no switched choice is one of the earlier solution's.
proof fn Switch.plain_play_goes_well(self, winner: Player, play: [Int]) {
  require @is_valid(),
    plays.is_play(@game, winner, @choices, play),
    @before.winners.get(play[0]) == winner
  require winner != @player or every state in play { not @is_won(state) }
  claim plays.goes_well(@game, winner, @choices, play)

  prove plays.is_play(@game, winner, @before.choices, play)
  prove plays.wins_from(@game, winner, @before.choices, play[0])
  prove plays.goes_well(@game, winner, @before.choices, play)
}

// Once a play gets to where the player wins the narrow game, it stays there, and so do its loops.
proof fn Switch.wishful_play_goes_well(self, play: [Int], entry: Int) {
  require @is_valid(), plays.is_play(@game, @player, @choices, play), 0 <= entry < play.size
  require @is_won(play[entry]), every at in 0..entry { not @is_won(play[at]) }
  claim plays.goes_well(@game, @player, @choices, play)

  rest = play[entry..]
  last = play[play.size - 1]
  prove every step in 1..rest.size {
    if @is_won(rest[step - 1]) {
      @is_won(rest[step])
        and plays.allows(@narrow, @player, @wishful.choices, rest[step - 1], rest[step])
    }
  } by {
    @holds_on(rest[step - 1], rest[step])
  }

  prove every step in 0..rest.size { @is_won(rest[step]) }
  prove plays.is_play(@narrow, @player, @wishful.choices, rest)
  prove plays.wins_from(@narrow, @player, @wishful.choices, rest[0])
  prove plays.goes_well(@narrow, @player, @wishful.choices, rest)
  @holds_on(last, last)
  prove every at in 0..play.size - 1 {
    if play[at] == last {
      plays.hero_wins_loop(@game, play[at..]) == (@player == :hero)
    }
  } by {
    prove at >= entry
    prove rest[at - entry..] == play[at..]
    prove plays.hero_wins_loop(@narrow, rest[at - entry..]) == (@player == :hero)
  }
}

proof fn Switch.holds_on(self, from: Int, to: Int) {
  require @is_valid(), @is_won(from)
  claim plays.can_stand_at(@game, @player, @choices, from)
  claim if plays.allows(@game, @player, @choices, from, to) {
    @is_won(to) and plays.allows(@narrow, @player, @wishful.choices, from, to)
  }

  prove plays.wins_from(@narrow, @player, @wishful.choices, from)
  prove plays.is_play(@narrow, @player, @wishful.choices, [from])
  prove plays.goes_well(@narrow, @player, @wishful.choices, [from])
  prove plays.is_over(@narrow, from) == plays.is_over(@game, from)

  unfold plays.keeps_winners(@narrow, @wishful)
}
