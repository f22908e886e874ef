// Why a ranking shows that a strategy wins.

part of certificate

spec fn priority_of(game: Game, state: Int) -> Int {
  if plays.is_state(game, state) { game.priority(state) } else { 0 }
}

spec fn is_ranked(game: Game, ranking: Ranking, state: Int) -> Bool {
  plays.is_state(game, state)
    and state < ranking.positions.size
    and ranking.positions[state] < ranking.order.size
    and ranking.order[ranking.positions[state]] == state
}

spec fn position_of(ranking: Ranking, state: Int) -> Int { ranking.positions.get(state) else 0 }

spec fn are_floors(game: Game, ranking: Ranking, floors: [Size]) -> Bool {
  floors.size == ranking.order.size and every top in 0..floors.size {
    every at in floors[top]..top {
      priority_of(game, ranking.order[at]) <= priority_of(game, ranking.order[top])
    }
  }
}

spec fn is_sound_move(game: Game, player: Player, ranking: Ranking, from: Int, to: Int) -> Bool {
  is_ranked(game, ranking, from)
    and is_ranked(game, ranking, to)
    and (position_of(ranking, to) < position_of(ranking, from)
      or (favors(game, player, to)
        and every at in position_of(ranking, from)..position_of(ranking, to) {
          priority_of(game, ranking.order[at]) <= priority_of(game, to)
        }))
}

spec fn favors(game: Game, player: Player, state: Int) -> Bool {
  (priority_of(game, state) % 2 == 0) == (player == :hero)
}

spec fn is_sound_at(
  game: Game,
  player: Player,
  choices: [u32?],
  ranking: Ranking,
  state: Int,
) -> Bool {
  plays.can_stand_at(game, player, choices, state) and every to: Int {
    if plays.allows(game, player, choices, state, to) {
      is_sound_move(game, player, ranking, state, to)
    }
  }
}

spec fn is_sound_path(game: Game, player: Player, ranking: Ranking, path: [Int]) -> Bool {
  every step in 1..path.size {
    is_sound_move(game, player, ranking, path[step - 1], path[step])
  }
}

// The position of a path's highest priority.
spec fn peak(game: Game, path: [Int]) -> Int {
  require path.size > 0
  claim 0 <= result < path.size
  claim every state in path { priority_of(game, state) <= priority_of(game, path[result]) }

  last = path.size - 1
  if last == 0 { return 0 }
  earlier = peak(game, path[..last])
  if priority_of(game, path[earlier]) < priority_of(game, path[last]) { last } else { earlier }
}

// If a path's highest priority favors the opponent, no move on it can climb back to that state.
proof fn stays_below(
  game: Game,
  player: Player,
  ranking: Ranking,
  path: [Int],
  top: Int,
  from: Int,
  to: Int,
) {
  require is_sound_path(game, player, ranking, path), 0 <= from < to < path.size
  require is_ranked(game, ranking, top), not favors(game, player, top)
  require every state in path { priority_of(game, state) <= priority_of(game, top) }
  require position_of(ranking, path[from]) <= position_of(ranking, top)
  claim position_of(ranking, path[to]) < position_of(ranking, top)
  decreases to

  if from < to - 1 { stays_below(game, player, ranking, path, top, from, to - 1) }
}

// A loop does come back to every state on it, so its highest priority favors the player.
proof fn loops_are_won(game: Game, player: Player, ranking: Ranking, path: [Int]) {
  require is_sound_path(game, player, ranking, path), path.size > 1, path[0] == path[path.size - 1]
  require every state in path { is_ranked(game, ranking, state) }
  claim plays.hero_wins_loop(game, path) == (player == :hero)

  at = peak(game, path)
  prove favors(game, player, path[at]) by {
    if not favors(game, player, path[at]) {
      // Otherwise the path would be below the peak at its end, which is also its start.
      if at < path.size - 1 {
        stays_below(game, player, ranking, path, path[at], at, path.size - 1)
      }

      // From there it could never reach the peak.
      if at > 0 { stays_below(game, player, ranking, path, path[at], 0, at) }
    }
  }
}

proof fn play_goes_well(
  game: Game,
  player: Player,
  choices: [u32?],
  ranking: Ranking,
  play: [Int],
) {
  require every state in ranking.order { is_sound_at(game, player, choices, ranking, state) }
  require plays.is_play(game, player, choices, play), is_ranked(game, ranking, play[0])
  claim plays.goes_well(game, player, choices, play)

  prove every step in 0..play.size { is_ranked(game, ranking, play[step]) }
  prove every at in 0..play.size - 1 {
    if play[at] == play[play.size - 1] {
      plays.hero_wins_loop(game, play[at..]) == (player == :hero)
    }
  } by {
    loops_are_won(game, player, ranking, play[at..])
  }
}

proof fn sound_rankings_win(game: Game, player: Player, choices: [u32?], ranking: Ranking) {
  require every state in ranking.order { is_sound_at(game, player, choices, ranking, state) }
  claim every start: Int {
    if is_ranked(game, ranking, start) { plays.wins_from(game, player, choices, start) }
  }

  prove every play: List<Int> {
    if plays.is_play(game, player, choices, play) and is_ranked(game, ranking, play[0]) {
      plays.goes_well(game, player, choices, play)
    }
  } by {
    play_goes_well(game, player, choices, ranking, play)
  }
}
