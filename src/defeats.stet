// The last word on whether a strategy loses. The search for a defeat isn't trusted, so this module
// replays each one that it finds.

import ./numbered { Game, Player, favored_by }
import ./plays
import ./proofs/loops { priority_of }

// How a strategy loses at the last state of a play.
pub type Ending =
  // The rules end the play there, and the opponent wins.
  | lost
  // The player has to move, and the strategy gives no move, or one that isn't allowed.
  | no_legal_move
  // The last state is also at this position in the play, and the opponent wins by repeating that
  // loop.
  | loops_from(Size)

pub data Defeat { play: List<Int>, ending: Ending }

// The player follows `choices` throughout the play, and loses it in the way that its ending says.
pub spec fn is_real(
  game: Game,
  player: Player,
  choices: [u32?],
  play: [Int],
  ending: Ending,
) -> Bool {
  if not plays.is_play(game, player, choices, play) { return false }

  last = play[play.size - 1]
  match ending {
    :lost => plays.is_over(game, last) and not plays.can_stand_at(game, player, choices, last)
    :no_legal_move =>
      not plays.is_over(game, last) and not plays.can_stand_at(game, player, choices, last)
    :loops_from(at) => at < play.size - 1
      and play[at] == last
      and plays.hero_wins_loop(game, play[at..]) != (player == :hero)
  }
}

pub fn confirms(game: Game, player: Player, choices: [u32?], defeat: Defeat) -> Bool {
  require choices.size == game.state_count()
  claim result == is_real(game, player, choices, defeat.play, defeat.ending)

  play = defeat.play
  last = play.last() else return false
  if not play.all(state => 0 <= state < game.state_count()) { return false }
  for step in 1..play.size {
    invariant every done in 1..step {
      plays.allows(game, player, choices, play[done - 1], play[done])
    }

    if not allows(game, player, choices, play[step - 1], u32(play[step])) { return false }
  }

  match defeat.ending {
    :lost => game.winner_at(last) == player.opponent()
    :no_legal_move => game.winner_at(last) is none
      and game.arena.owners[last] == player
      and not (choices[last] is some(choice) and allows(game, player, choices, last, choice))
    :loops_from(at) =>
      at < play.size - 1 and play[at] == last and loop_winner(game, play[at..]) != player
  }
}

fn allows(game: Game, player: Player, choices: [u32?], from: Size, to: u32) -> Bool {
  require from < game.state_count(), choices.size == game.state_count()
  claim result == plays.allows(game, player, choices, from, to)

  game.winner_at(from) is none
    and game.arena.moves.successors(from).has(to)
    and (game.arena.owners[from] != player or choices[from] == to)
}

fn loop_winner(game: Game, states: [Int]) -> Player {
  proved require states.size > 0, every state in states { plays.is_state(game, state) }
  claim (result == :hero) == plays.hero_wins_loop(game, states)

  top = states.max_by(state => game.priority(state)) else panic("a loop has a state")
  favored_by(game.priority(top))
}

// So a strategy that has a real defeat doesn't win.
pub proof fn disproves_a_win(game: Game, player: Player, choices: [u32?], defeat: Defeat) {
  require is_real(game, player, choices, defeat.play, defeat.ending)
  claim not plays.wins_from(game, player, choices, defeat.play[0])
}
