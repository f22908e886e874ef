// What it means for a strategy to win. The claims are written in these terms, which are never
// compiled. They read each goal for themselves, and don't use `Game.winner_at` or `Game.priority`.

part proofs/plays

import ./numbered { Game, Player, Solution }

// Every state has a winner, who wins from there by following the solution's choices.
pub spec fn is_solved(game: Game, solution: Solution) -> Bool {
  solution.winners.size == game.arena.owners.size
    and every state, winner in solution.winners { wins_from(game, winner, solution.choices, state) }
}

// A state has a choice only if its owner is its winner, and play goes on from it.
pub spec fn has_no_stray_choices(game: Game, solution: Solution) -> Bool {
  every state, choice in solution.choices {
    if choice is not none {
      solution.winners.get(state) == game.arena.owners.get(state) and not is_over(game, state)
    }
  }
}

// No play leaves a winner's states while they follow the solution's choices.
pub spec fn keeps_winners(game: Game, solution: Solution) -> Bool {
  opaque

  every from, winner in solution.winners {
    every to: Int {
      if allows(game, winner, solution.choices, from, to) { solution.winners.get(to) == winner }
    }
  }
}

// However the opponent moves, no play from `start` goes wrong for a player who follows `choices`.
// That covers endless plays too: the highest priority that recurs in one is the highest on some
// loop.
pub spec fn wins_from(game: Game, player: Player, choices: [u32?], start: Int) -> Bool {
  every play: List<Int> {
    if is_play(game, player, choices, play) and play[0] == start {
      goes_well(game, player, choices, play)
    }
  }
}

// The states that the token has visited so far, while the player followed `choices`.
pub spec fn is_play(game: Game, player: Player, choices: [u32?], play: [Int]) -> Bool {
  play.size > 0
    and (every state in play { is_state(game, state) })
    and every step in 1..play.size { allows(game, player, choices, play[step - 1], play[step]) }
}

// If the play is over, the player has won. Otherwise they have a legal move if it's their turn, and
// they would win if the opponent kept repeating any loop that has just closed.
pub spec fn goes_well(game: Game, player: Player, choices: [u32?], play: [Int]) -> Bool {
  last = play.last() else return false
  can_stand_at(game, player, choices, last) and every at in 0..play.size - 1 {
    if play[at] == last { hero_wins_loop(game, play[at..]) == (player == :hero) }
  }
}

pub spec fn can_stand_at(game: Game, player: Player, choices: [u32?], state: Int) -> Bool {
  if not is_state(game, state) { return false }
  if is_over(game, state) { return hero_wins_at(game, state) == (player == :hero) }

  game.arena.owners[state] != player
    or (choices.get(state) is some(some(choice))
      and is_state(game, choice)
      and has_move(game, state, choice))
}

pub spec fn allows(game: Game, player: Player, choices: [u32?], from: Int, to: Int) -> Bool {
  has_move(game, from, to)
    and not is_over(game, from)
    and (game.arena.owners[from] != player
      or (choices.get(from) is some(some(choice)) and choice == to))
}

// A player who follows `choices` from one of the starts may find that they have to move here.
pub spec fn has_to_move(
  game: Game,
  player: Player,
  choices: [u32?],
  starts: [Int],
  state: Int,
) -> Bool {
  is_turn_of(game, player, state) and is_reached(game, player, choices, starts, state)
}

pub spec fn is_reached(
  game: Game,
  player: Player,
  choices: [u32?],
  starts: [Int],
  state: Int,
) -> Bool {
  opaque

  any route: Route {
    is_play_to(game, player, choices, starts, route.states, state)
  }
}

// A list in a spec type has no limit on its size, so a play can always go one move further.
spec data Route { states: List<Int> }

spec fn is_play_to(
  game: Game,
  player: Player,
  choices: [u32?],
  starts: [Int],
  play: [Int],
  state: Int,
) -> Bool {
  is_play(game, player, choices, play) and starts.has(play[0]) and play[play.size - 1] == state
}

// The player owns the state, and play goes on from it.
pub spec fn is_turn_of(game: Game, player: Player, state: Int) -> Bool {
  game.arena.owners.get(state) == player and not is_over(game, state)
}

pub spec fn is_among(states: [u32], state: Int) -> Bool {
  any other in states { other == state }
}

// No play leaves these states while the player follows `choices`.
pub spec fn stays_among(game: Game, player: Player, choices: [u32?], states: [u32]) -> Bool {
  every from in states {
    every to: Int {
      if allows(game, player, choices, from, to) { is_among(states, to) }
    }
  }
}

pub spec fn is_state(game: Game, state: Int) -> Bool { 0 <= state < game.arena.owners.size }

// Each choice, legal or not, is one of the first `count` states.
pub spec fn are_below(choices: [u32?], count: Int) -> Bool {
  every choice in choices {
    if choice is some(state) { state < count }
  }
}

pub spec fn has_move(game: Game, from: Int, to: Int) -> Bool {
  is_state(game, from) and any target in game.arena.moves.successors(from) { target == to }
}

// The moves that can be played from a state. An ending has none, even if the arena gives it some.
pub spec fn moves_from(game: Game, from: Int) -> [u32] {
  claim every to in result { is_state(game, to) }

  if is_state(game, from) and not is_over(game, from) {
    game.arena.moves.successors(from)
  } else {
    []
  }
}

// Play ends at a target, an unsafe state, a result or a dead end.
pub spec fn is_over(game: Game, state: Int) -> Bool {
  is_target(game, state)
    or is_unsafe(game, state)
    or (game.goal is :results(results, _) and results.get(state) is some(some(_)))
    or (is_state(game, state) and game.arena.moves.successors(state).size == 0)
}

spec fn hero_wins_at(game: Game, state: Int) -> Bool {
  if game.goal is :results(results, draw_winner) and results.get(state) is some(some(given)) {
    return given == :won_by(:hero) or (given == :drawn and draw_winner == :hero)
  }

  is_target(game, state) or (not is_unsafe(game, state) and game.arena.owners.get(state) == :rival)
}

spec fn is_target(game: Game, state: Int) -> Bool {
  game.goal is :reach(targets) and targets.get(state) == true
}

spec fn is_unsafe(game: Game, state: Int) -> Bool {
  game.goal is :stay_safe(safe) and safe.get(state) == false
}

// Whether the hero wins if these states, none of which ends the play, are repeated forever.
pub spec fn hero_wins_loop(game: Game, states: [Int]) -> Bool {
  match game.goal {
    :reach(_) => false
    :stay_safe(_) => true
    :results(_, draw_winner) => draw_winner == :hero
    :parity(priorities) => any top in states {
      priorities.get(top) is some(highest) and highest % 2 == 0 and every state in states {
        priorities.get(state) is some(priority) and priority <= highest
      }
    }
  }
}
