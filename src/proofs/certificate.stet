// Why a ranking shows that a strategy wins.

part of certificate

spec fn is_ranked(game: Game, ranking: Ranking, state: Int) -> Bool {
  plays.is_state(game, state)
    and state < ranking.positions.size
    and ranking.positions[state] < ranking.order.size
    and ranking.order[ranking.positions[state]] == state
}

spec fn position_of(ranking: Ranking, state: Int) -> Int { ranking.positions.get(state) else 0 }

spec fn are_floors(game: Game, ranking: Ranking, floors: [Size]) -> Bool {
  floors.size == ranking.order.size and every top in 0..floors.size {
    every at in floors[top]..top {
      priority_of(game, ranking.order[at]) <= priority_of(game, ranking.order[top])
    }
  }
}

spec fn is_sound_move(game: Game, player: Player, ranking: Ranking, from: Int, to: Int) -> Bool {
  is_ranked(game, ranking, from)
    and is_ranked(game, ranking, to)
    and (position_of(ranking, to) < position_of(ranking, from)
      or (favors(game, player, to)
        and every at in position_of(ranking, from)..position_of(ranking, to) {
          priority_of(game, ranking.order[at]) <= priority_of(game, to)
        }))
}

spec fn is_sound_at(
  game: Game,
  player: Player,
  choices: [u32?],
  ranking: Ranking,
  state: Int,
) -> Bool {
  plays.can_stand_at(game, player, choices, state) and every to: Int {
    if plays.allows(game, player, choices, state, to) {
      is_sound_move(game, player, ranking, state, to)
    }
  }
}

proof fn play_goes_well(
  game: Game,
  player: Player,
  choices: [u32?],
  ranking: Ranking,
  play: [Int],
) {
  require every state in ranking.order { is_sound_at(game, player, choices, ranking, state) }
  require plays.is_play(game, player, choices, play), is_ranked(game, ranking, play[0])
  claim plays.goes_well(game, player, choices, play)

  // The play never leaves the ranked states, so all its moves are sound.
  prove every step in 0..play.size { is_ranked(game, ranking, play[step]) }
  prove every step in 1..play.size {
    is_sound_move(game, player, ranking, play[step - 1], play[step])
  }

  loops.are_won(game, player, ranking.positions, play)
}

proof fn sound_rankings_win(game: Game, player: Player, choices: [u32?], ranking: Ranking) {
  require every state in ranking.order { is_sound_at(game, player, choices, ranking, state) }
  claim every start: Int {
    if is_ranked(game, ranking, start) { plays.wins_from(game, player, choices, start) }
  }

  prove every play: List<Int> {
    if plays.is_play(game, player, choices, play) and is_ranked(game, ranking, play[0]) {
      plays.goes_well(game, player, choices, play)
    }
  } by {
    play_goes_well(game, player, choices, ranking, play)
  }
}
