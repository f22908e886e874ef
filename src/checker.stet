// Decides whether a strategy can be beaten. It uses nothing of the solver's, not even attractors:
// once one player's moves are fixed, it's enough to search the graph that's left.

import graph { Graph }
import ./certificate
import ./defeats { Defeat, Ending }
import ./numbered { Game, Player }
import ./plays
import ./ranking

// Returns a play from one of the starts in which the player follows `choices` and loses, if there
// is one. `reached` lists the states that such plays get to, and the first to lose is the one
// shown.
pub fn find_defeat(
  game: Game,
  player: Player,
  starts: [Int],
  choices: [u32?],
  take reached: List<u32>,
) -> Defeat? {
  // A strategy that can be beaten is never accepted.
  claim if result is none {
    every start in starts { plays.wins_from(game, player, choices, start) }
  }

  // Nor is one that wins ever rejected. This holds because every defeat is replayed.
  claim if result is some(defeat) {
    defeats.is_real(game, player, choices, defeat.play, defeat.ending)
      and starts.has(defeat.play[0])
  }

  defeat = try search(game, player, starts, choices, reached)
  if not defeats.confirms(game, player, choices, defeat) or not starts.has(defeat.play[0]) {
    panic("a defeat is a real play from one of the starts")
  }

  defeat
}

fn search(
  game: Game,
  player: Player,
  starts: [Int],
  choices: [u32?],
  take reached: List<u32>,
) -> Defeat? {
  claim if result is none {
    every start in starts { plays.wins_from(game, player, choices, start) }
  }

  allowed = game.arena.moves.filter_edges((from, edge) => {
    game.winner_at(from) is none
      and (game.arena.owners[from] != player or choices[from] == u32(edge.target))
  })

  for state in reached {
    if allowed.successors(state).is_empty() and game.winner_at(state) != player {
      ending: Ending = if game.winner_at(state) is none { :no_legal_move } else { :lost }
      return Defeat { play: path_to(state, starts, allowed), ending }
    }
  }

  ranks = ranking.rank(game, player, allowed, reached) catch losing {
    lead_in = path_to(losing.states[0], starts, allowed)
    return Defeat { play: lead_in + losing.states[1..], ending: :loops_from(lead_in.size - 1) }
  }

  if not certificate.confirms(game, player, choices, starts, ranks) {
    panic("a strategy with no defeat has a sound ranking")
  }

  none
}

// Returns a shortest path to a state from any of the starts.
fn path_to(state: Size, starts: [Int], moves: Graph) -> List<Int> {
  start_set = Set.of(starts)
  if start_set.has(state) { return [state] }

  back = moves.reversed().shortest_path(state, other => start_set.has(other))
  (back else panic("the state was reached from a start")).reversed()
}
