// What an arena, a game and a solution say about the user's own states. The claims in games.stet,
// src/draws.stet and src/numbering.stet are written in these terms, which are never compiled.
//
// The terms that every kind of game shares come first, then those for `Game` and `Solution`, and
// last those for games with draws.

part of games

// So no state is there twice, none holds a NaN, and each has one number.
spec fn is_increasing<S: Ordered>(states: [S]) -> Bool {
  every later in 0..states.size {
    states[later] == states[later] and every earlier in 0..later { states[earlier] < states[later] }
  }
}

spec fn has_all<S: Ordered>(states: [S], wanted: [S]) -> Bool {
  every state in wanted { states.has(state) }
}

spec fn are_same<S: Ordered>(these: [S], those: [S]) -> Bool {
  these.size == those.size and every at, state in these { state == those[at] }
}

// Whether these numbers stand for the states in `wanted`, one for one.
spec fn are_numbers_of<S: Ordered>(states: [S], numbers: [u32], wanted: [S]) -> Bool {
  numbers.size == wanted.size
    and every at, number in numbers { number < states.size and states[number] == wanted[at] }
}

// Each state has the owner and the moves that these functions give it.
spec fn Arena.is_described_by(self, owner: fn(S) -> Player, moves: fn(S) -> List<S>) -> Bool {
  every number, state in @states {
    @numbered.owners[number] == owner(state)
      and are_numbers_of(@states, @numbered.moves.successors(number), moves(state))
  }
}

// No move leads out of the region.
spec fn is_closed<S: Ordered>(region: [S], moves: fn(S) -> List<S>) -> Bool {
  every state in region {
    every target in moves(state) { region.has(target) }
  }
}

// A game that has these states and this numbered arena is played on the arena.
spec fn Arena.consists_of(self, states: [S], numbered: numbered.Arena) -> Bool {
  identical(states, @states) and identical(numbered, @numbered)
}

// A strategy, in numbers. A move to a state that isn't in the game counts as no move.
spec fn choices_of<S: Ordered>(states: [S], strategy: fn(S) -> S?) -> [u32?] {
  states.map(state => choice_of(states, strategy(state)))
}

spec fn choice_of<S: Ordered>(states: [S], move: S?) -> u32? {
  if move is some(target) and states.find(target) is some(number) { u32.of(number) } else { none }
}

// The move that these choices make from a state.
spec fn move_from<S: Ordered + Copy + Owned>(states: [S], choices: [u32?], state: S) -> S? {
  states.get(try try choices.get(try states.find(state)))
}

// A play or a region, in numbers. A state that isn't in the game has -1.
spec fn numbers_of<S: Ordered>(states: [S], listed: [S]) -> [Int] {
  listed.map(state => states.find(state) else -1)
}

// The list has, in increasing order, just the states that pass the test.
spec fn lists_just<S: Ordered>(listed: [S], states: [S], is_wanted: fn(S) -> Bool) -> Bool {
  is_increasing(listed) and (every state in listed { is_wanted(state) }) and every state in states {
    if is_wanted(state) { listed.has(state) }
  }
}

// Nobody can beat a player who makes these choices from `start`.
spec fn Game.wins_from(self, player: Player, choices: [u32?], start: S) -> Bool {
  @states.find(start) is some(number) and plays.wins_from(@numbered, player, choices, number)
}

spec fn Game.choices_in(self, solution: Solution<S>) -> [u32?] {
  choices_of(@states, state => move_from(solution.states, solution.numbered.choices, state))
}

// The defeat's loser follows the strategy throughout its play, and loses in the way that it says.
spec fn Game.is_beaten_by(self, strategy: fn(S) -> S?, defeat: Defeat<S>) -> Bool {
  defeats.is_real(
    @numbered,
    defeat.loser,
    choices_of(@states, strategy),
    numbers_of(@states, defeat.play),
    defeat.ending,
  )
}

// Every state has a winner, who wins from there by making the solution's moves.
spec fn Game.is_solved_by(self, solution: Solution<S>) -> Bool {
  every state in @states {
    solution.winner_of(state) is some(winner) and @wins_from(winner, @choices_in(solution), state)
  }
}

spec fn Solution.winner_of(self, state: S) -> Player? {
  @numbered.winners.get(try @states.find(state))
}

// No play from `start` breaks the claim while the player follows the strategy.
spec fn DrawGame.keeps_claim(
  self,
  player: Player,
  claimed: Claim,
  strategy: fn(S) -> S?,
  start: S,
) -> Bool {
  @states.find(start) is some(number)
    and is_unbroken(@numbered, player, claimed, choices_of(@states, strategy), number)
}

// Its player follows the strategy throughout its play, which breaks the claim as it says.
spec fn DrawGame.is_counterexample(
  self,
  claimed: Claim,
  strategy: fn(S) -> S?,
  found: Counterexample<S>,
) -> Bool {
  (choices, play) = (choices_of(@states, strategy), numbers_of(@states, found.play))
  is_play(@numbered, found.player, choices, play)
    and breaks(@numbered, found.player, claimed, choices, play, found.ending)
}

// This and the next two read the game for themselves, and don't give its draws to either player.
spec fn is_unbroken(
  game: numbered.DrawGame,
  player: Player,
  claimed: Claim,
  choices: [u32?],
  start: Int,
) -> Bool {
  every play: List<Int> {
    if is_play(game, player, choices, play) and play[0] == start {
      every ending: DrawEnding { not breaks(game, player, claimed, choices, play, ending) }
    }
  }
}

// The states that the token has visited so far, while the player followed `choices`.
spec fn is_play(game: numbered.DrawGame, player: Player, choices: [u32?], play: [Int]) -> Bool {
  play.size > 0
    and (every state in play { perfect.is_state(game, state) })
    and every step in 1..play.size {
      from = play[step - 1]
      any to in perfect.moves_from(game, from) {
        to == play[step] and (game.arena.owners[from] != player or choices.get(from) == some(to))
      }
    }
}

spec fn breaks(
  game: numbered.DrawGame,
  player: Player,
  claimed: Claim,
  choices: [u32?],
  play: [Int],
  ending: DrawEnding,
) -> Bool {
  last = play.last() else return false
  moves = perfect.moves_from(game, last)
  match ending {
    :lost => perfect.has_won(game, player.opponent(), last)
    :no_legal_move => moves.size > 0
      and game.arena.owners[last] == player
      and every to in moves { choices.get(last) != some(to) }
    :drawn => claimed == :wins and game.results.get(last) is some(some(:drawn))
    :loops_from(at) => claimed == :wins and at < play.size - 1 and play[at] == last
  }
}

spec fn DrawSolution.outcome_of(self, state: S) -> Outcome? {
  @numbered.outcomes.get(try @states.find(state))
}

// With no winner, that's whether the state is a draw.
spec fn DrawSolution.is_won_by(self, winner: Player?, state: S) -> Bool {
  match @outcome_of(state) {
    some(:win(player, _)) => winner == player
    some(:draw) => winner is none
    none => false
  }
}
