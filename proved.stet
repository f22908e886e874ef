// Laws about winning. This file is only here for its proofs, and users can't import it.

import ./src/numbered { Game }
import ./src/plays { has_move, is_over, is_play, is_state, wins_from }

// No state is won by both players, whatever their strategies. So a state's winner is a fact about
// the game, and `wins_from` isn't so weak that anything meets it.
pub proof fn only_one_player_wins(game: Game, heros: [u32?], rivals: [u32?], start: Int) {
  require is_state(game, start)
  claim not (wins_from(game, :hero, heros, start) and wins_from(game, :rival, rivals, start))

  play_out(game, heros, rivals, [start])
}

// Plays the strategies against each other until the play ends or repeats a state. One loses there.
proof fn play_out(game: Game, heros: [u32?], rivals: [u32?], play: [Int]) {
  require is_play(game, :hero, heros, play), is_play(game, :rival, rivals, play)
  require play[..play.size - 1].all_distinct(state => state)
  claim not (wins_from(game, :hero, heros, play[0]) and wins_from(game, :rival, rivals, play[0]))
  decreases game.state_count() + 1 - play.size

  pigeonhole_in_range(play[..play.size - 1], state => state, 0, game.state_count())
  if wins_from(game, :hero, heros, play[0]) and wins_from(game, :rival, rivals, play[0]) {
    prove plays.goes_well(game, :hero, heros, play) and plays.goes_well(game, :rival, rivals, play)

    // Both can't have won an ending or a loop, so the play goes on from a new state.
    last = play[play.size - 1]
    choices = if game.arena.owners[last] == :hero { heros } else { rivals }
    if choices.get(last) is some(some(next)) { play_out(game, heros, rivals, play + [Int(next)]) }
  }
}
