// Facts about winning that several proofs use.

part of plays

// The most items that a `List` can hold. AGENTS.md says when a lemma has to state this limit.
pub const max_list_size = 1 << 48

// Two strategies make the same choice wherever it's the player's turn among these states.
spec fn agree_among(game: Game, player: Player, a: [u32?], b: [u32?], states: [u32]) -> Bool {
  every state in states {
    if is_turn_of(game, player, state) { a.get(state) == b.get(state) }
  }
}

// Two strategies that agree wherever one of them leads have the same plays, and win alike.
pub proof fn only_reached_choices_matter(
  game: Game,
  player: Player,
  a: [u32?],
  b: [u32?],
  reached: [u32],
) {
  require stays_among(game, player, a, reached), agree_among(game, player, a, b, reached)
  claim every start: Int {
    if is_among(reached, start) {
      wins_from(game, player, a, start) == wins_from(game, player, b, start)
    }
  }

  prove every play: List<Int> {
    if play.size > 0 and is_among(reached, play[0]) {
      is_play(game, player, a, play) == is_play(game, player, b, play)
        and if is_play(game, player, a, play) {
          goes_well(game, player, a, play) == goes_well(game, player, b, play)
        }
    }
  } by {
    play_is_shared(game, player, a, b, reached, play)
  }
}

pub proof fn play_is_shared(
  game: Game,
  player: Player,
  a: [u32?],
  b: [u32?],
  reached: [u32],
  play: [Int],
) {
  require stays_among(game, player, a, reached), agree_among(game, player, a, b, reached)
  require play.size > 0, is_among(reached, play[0])

  spec last = play[play.size - 1]
  claim is_play(game, player, a, play) == is_play(game, player, b, play)
  claim if is_play(game, player, a, play) {
    can_stand_at(game, player, a, last) == can_stand_at(game, player, b, last)
  }

  if is_play(game, player, a, play) or is_play(game, player, b, play) {
    prove every step in 0..play.size { is_among(reached, play[step]) }
  }
}

proof fn route_reaches(
  game: Game,
  player: Player,
  choices: [u32?],
  starts: [Int],
  route: Route,
  last: Int,
) {
  require is_play_to(game, player, choices, starts, route.states, last)
  claim is_reached(game, player, choices, starts, last)
}

pub proof fn starts_are_reached(game: Game, player: Player, choices: [u32?], starts: [Int]) {
  claim every start in starts {
    if is_state(game, start) { is_reached(game, player, choices, starts, start) }
  } by {
    route_reaches(game, player, choices, starts, Route { states: [start] }, start)
  }
}

pub proof fn next_states_are_reached(
  game: Game,
  player: Player,
  choices: [u32?],
  starts: [Int],
  from: Int,
) {
  require is_reached(game, player, choices, starts, from)
  claim every to: Int {
    if allows(game, player, choices, from, to) { is_reached(game, player, choices, starts, to) }
  } by {
    prove every route: Route {
      if is_play_to(game, player, choices, starts, route.states, from) {
        is_reached(game, player, choices, starts, to)
      }
    } by {
      route_reaches(game, player, choices, starts, Route { states: route.states + [to] }, to)
    }
  }
}

// Filling in a missing choice takes no play away.
pub proof fn more_choices_reach_more(
  game: Game,
  player: Player,
  fewer: [u32?],
  starts: [Int],
  at: Int,
) {
  require 0 <= at < fewer.size, fewer[at] is none
  claim every choice: u32? {
    every state: Int {
      if is_reached(game, player, fewer, starts, state) {
        is_reached(game, player, fewer.with_item_at(at, choice), starts, state)
      }
    }
  }
}

// A player and their opponent can't both win from one state, whatever their strategies.
pub proof fn never_both_win(
  game: Game,
  player: Player,
  theirs: [u32?],
  others: [u32?],
  start: Int,
) {
  require is_state(game, start)
  claim not (wins_from(game, player, theirs, start)
    and wins_from(game, player.opponent(), others, start))

  if player == :hero {
    play_out(game, theirs, others, [start])
  } else {
    play_out(game, others, theirs, [start])
  }
}

// Plays the strategies against each other until the play ends or repeats a state. One loses there.
proof fn play_out(game: Game, heros: [u32?], rivals: [u32?], play: [Int]) {
  require is_play(game, :hero, heros, play), is_play(game, :rival, rivals, play)
  require play[..play.size - 1].all_distinct(state => state)
  claim not (wins_from(game, :hero, heros, play[0]) and wins_from(game, :rival, rivals, play[0]))
  decreases game.state_count() + 1 - play.size

  pigeonhole_in_range(play[..play.size - 1], state => state, 0, game.state_count())
  if wins_from(game, :hero, heros, play[0]) and wins_from(game, :rival, rivals, play[0]) {
    prove goes_well(game, :hero, heros, play) and goes_well(game, :rival, rivals, play)

    // Both can't have won an ending or a loop, so the play goes on from a new state.
    last = play[play.size - 1]
    choices = if game.arena.owners[last] == :hero { heros } else { rivals }
    if choices.get(last) is some(some(next)) { play_out(game, heros, rivals, play + [Int(next)]) }
  }
}
