// Why putting the states in a suitable order shows who wins every loop. The checker's rankings and
// the solver's own order are both like that.

import ../numbered { Game, Player }
import ../plays

pub spec fn priority_of(game: Game, state: Int) -> Int {
  if plays.is_state(game, state) { game.priority(state) } else { 0 }
}

pub spec fn favors(game: Game, player: Player, state: Int) -> Bool {
  (priority_of(game, state) % 2 == 0) == (player == :hero)
}

// Whether a move can't bring play back up to `top`, if that's a loop's highest priority and favors
// the opponent.
pub spec fn cannot_climb(
  game: Game,
  player: Player,
  positions: [u32],
  from: Int,
  to: Int,
  top: Int,
) -> Bool {
  not (position(positions, from) <= position(positions, top) <= position(positions, to))
    or favors(game, player, top)
    or priority_of(game, top) < max(priority_of(game, from), priority_of(game, to))
}

spec fn position(positions: [u32], state: Int) -> Int { positions.get(state) else 0 }

pub spec fn is_sound_path(game: Game, player: Player, positions: [u32], path: [Int]) -> Bool {
  every step in 1..path.size {
    every top in path {
      cannot_climb(game, player, positions, path[step - 1], path[step], top)
    }
  }
}

// The position of a path's highest priority.
spec fn peak(game: Game, path: [Int]) -> Int {
  require path.size > 0
  claim 0 <= result < path.size
  claim every state in path { priority_of(game, state) <= priority_of(game, path[result]) }

  last = path.size - 1
  if last == 0 { return 0 }
  earlier = peak(game, path[..last])
  if priority_of(game, path[earlier]) < priority_of(game, path[last]) { last } else { earlier }
}

// If a path's highest priority favors the opponent, no move on it can climb back to that state.
proof fn stays_below(
  game: Game,
  player: Player,
  positions: [u32],
  path: [Int],
  top: Int,
  from: Int,
  to: Int,
) {
  require is_sound_path(game, player, positions, path), 0 <= from < to < path.size
  require path.has(top), not favors(game, player, top)
  require every state in path { priority_of(game, state) <= priority_of(game, top) }
  require position(positions, path[from]) <= position(positions, top)
  claim position(positions, path[to]) < position(positions, top)
  decreases to

  if from < to - 1 {
    stays_below(game, player, positions, path, top, from, to - 1)
  }
}

// A loop does come back to every state on it, so its highest priority favors the player.
proof fn loop_is_won(game: Game, player: Player, positions: [u32], path: [Int]) {
  require is_sound_path(game, player, positions, path), path.size > 1
  require path[0] == path[path.size - 1], every state in path { plays.is_state(game, state) }
  claim plays.hero_wins_loop(game, path) == (player == :hero)

  at = peak(game, path)
  prove favors(game, player, path[at]) by {
    if not favors(game, player, path[at]) {
      // Otherwise the path would be below the peak at its end, which is also its start.
      if at < path.size - 1 {
        stays_below(game, player, positions, path, path[at], at, path.size - 1)
      }

      // From there it could never reach the peak.
      if at > 0 { stays_below(game, player, positions, path, path[at], 0, at) }
    }
  }
}

// So the player wins each loop that a sound play has just closed.
pub proof fn are_won(game: Game, player: Player, positions: [u32], play: [Int]) {
  require is_sound_path(game, player, positions, play)
  require every state in play { plays.is_state(game, state) }
  claim every at in 0..play.size - 1 {
    if play[at] == play[play.size - 1] {
      plays.hero_wins_loop(game, play[at..]) == (player == :hero)
    }
  } by {
    loop_is_won(game, player, positions, play[at..])
  }
}
