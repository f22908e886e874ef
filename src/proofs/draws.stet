// Why what's proved of a numbered game with draws holds for the user's states.

part of games

// The solution is right for the game that these functions describe.
internal spec fn DrawSolution.solves(
  self,
  arena: Arena<S>,
  game: DrawGame<S>,
  owner: fn(S) -> Player,
  moves: fn(S) -> List<S>,
  result_of: fn(S) -> GameResult?,
) -> Bool {
  arena.is_described_by(owner, moves)
    and arena.consists_of(game.states, game.numbered.arena)
    and game.numbered.results == game.states.map(result_of)
    and identical(@states, game.states)
    and perfect.is_solved(game.numbered, @numbered)
}

// A player who makes the best moves ends a play no worse off than they began it.
internal proof fn described_play_loses_no_ground<S: Ordered + Copy + Owned>(
  arena: Arena<S>,
  game: DrawGame<S>,
  solution: DrawSolution<S>,
  owner: fn(S) -> Player,
  moves: fn(S) -> List<S>,
  result_of: fn(S) -> GameResult?,
  player: Player,
  play: [S],
  length: Int,
) {
  require solution.solves(arena, game, owner, moves, result_of)
  require 0 <= length < play.size, solution.outcome_of(play[0]) is not none
  require every step in 1..play.size {
    from = play[step - 1]
    result_of(from) is none
      and moves(from).has(play[step])
      and (owner(from) != player or solution.best_move(from) == play[step])
  }

  claim solution.outcome_of(play[0]) is some(first)
    and solution.outcome_of(play[length]) is some(last)
    and perfect.is_no_worse(player, first, last, length)
  decreases length

  if length > 0 {
    described_play_loses_no_ground(
      arena,
      game,
      solution,
      owner,
      moves,
      result_of,
      player,
      play,
      length - 1,
    )
    described_move_loses_no_ground(
      arena,
      game,
      solution,
      owner,
      moves,
      result_of,
      player,
      play[length - 1],
      play[length],
    )
  }
}

proof fn described_move_loses_no_ground<S: Ordered + Copy + Owned>(
  arena: Arena<S>,
  game: DrawGame<S>,
  solution: DrawSolution<S>,
  owner: fn(S) -> Player,
  moves: fn(S) -> List<S>,
  result_of: fn(S) -> GameResult?,
  player: Player,
  from: S,
  to: S,
) {
  require solution.solves(arena, game, owner, moves, result_of)
  require solution.outcome_of(from) is not none, result_of(from) is none, moves(from).has(to)
  require owner(from) != player or solution.best_move(from) == to
  claim solution.outcome_of(from) is some(earlier)
    and solution.outcome_of(to) is some(later)
    and perfect.is_no_worse(player, earlier, later, 1)

  states_have_their_numbers(game.states)
  if game.states.find(from) is some(source) and moves(from).find(to) is some(at) {
    target = game.numbered.arena.moves.successors(source)[at]
    perfect.move_loses_no_ground(game.numbered, solution.numbered.outcomes, player, source, target)
  }
}

// Where play goes on there's a legal best move, and where it's over the outcome is its result.
internal proof fn described_state_is_solved<S: Ordered + Copy + Owned>(
  arena: Arena<S>,
  game: DrawGame<S>,
  solution: DrawSolution<S>,
  owner: fn(S) -> Player,
  moves: fn(S) -> List<S>,
  result_of: fn(S) -> GameResult?,
  state: S,
) {
  require solution.solves(arena, game, owner, moves, result_of)
  require solution.outcome_of(state) is not none
  claim match result_of(state) {
    some(:won_by(winner)) => solution.outcome_of(state) == :win(winner, 0)
    some(:drawn) => solution.outcome_of(state) == :draw
    none if moves(state).size == 0 => solution.outcome_of(state) == :win(owner(state).opponent(), 0)
    none => solution.best_move(state) is some(next)
      and moves(state).has(next)
      and solution.outcome_of(state) is not some(:win(_, 0))
  }

  if game.states.find(state) is some(number) {
    if perfect.moves_from(game.numbered, number).size == 0 {
      // It's a draw just if neither player has won.
      perfect.ending_is_outcome(game.numbered, solution.numbered.outcomes, :hero, number)
      perfect.ending_is_outcome(game.numbered, solution.numbered.outcomes, :rival, number)
    }
  }
}

// `decided` is the same game, but its draws go to the player just if they claim only not to lose.
spec fn stands_in_for(
  game: numbered.DrawGame,
  decided: numbered.Game,
  player: Player,
  claimed: Claim,
) -> Bool {
  identical(decided.arena, game.arena)
    and decided.goal is :results(results, draw_winner)
    and results == game.results
    and (draw_winner == player) == (claimed == :never_loses)
}

proof fn plays_are_shared(
  game: numbered.DrawGame,
  decided: numbered.Game,
  player: Player,
  claimed: Claim,
  choices: [u32?],
  play: [Int],
) {
  require stands_in_for(game, decided, player, claimed)
  claim is_play(game, player, choices, play) == plays.is_play(decided, player, choices, play)
}

proof fn broken_plays_go_badly(
  game: numbered.DrawGame,
  decided: numbered.Game,
  player: Player,
  claimed: Claim,
  choices: [u32?],
  play: List<Int>,
) {
  require stands_in_for(game, decided, player, claimed), is_play(game, player, choices, play)
  require play.size <= plays.max_list_size
  claim plays.goes_well(decided, player, choices, play)
    == every ending: DrawEnding { not breaks(game, player, claimed, choices, play, ending) }

  // These are the endings to try.
  if not plays.goes_well(decided, player, choices, play) {
    prove breaks(game, player, claimed, choices, play, :lost)
      or breaks(game, player, claimed, choices, play, :no_legal_move)
      or breaks(game, player, claimed, choices, play, :drawn)
      or any at in 0..play.size - 1 {
        breaks(game, player, claimed, choices, play, :loops_from(at))
      }
  }
}

proof fn kept_claims_are_wins(
  game: numbered.DrawGame,
  decided: numbered.Game,
  player: Player,
  claimed: Claim,
  choices: [u32?],
) {
  require stands_in_for(game, decided, player, claimed)
  claim every start: Int {
    is_unbroken(game, player, claimed, choices, start)
      == plays.wins_from(decided, player, choices, start)
  }

  prove every play: List<Int> {
    is_play(game, player, choices, play) == plays.is_play(decided, player, choices, play)
      and if is_play(game, player, choices, play) {
        plays.goes_well(decided, player, choices, play)
          == every ending: DrawEnding { not breaks(game, player, claimed, choices, play, ending) }
      }
  } by {
    if is_play(game, player, choices, play) {
      broken_plays_go_badly(game, decided, player, claimed, choices, play)
    }
  }
}
