// Decides whether a strategy can be beaten. It uses nothing of the solver's, not even attractors:
// once one player's moves are fixed, it's enough to search the graph that's left.

import graph { Graph }
import ./certificate
import ./numbered { Game, Player }
import ./plays
import ./ranking

// How a strategy loses at the last state of a play.
pub type Ending =
  // The rules end the play there, and the opponent wins.
  | lost
  // The player has to move, and the strategy gives no move, or one that isn't allowed.
  | no_legal_move
  // The last state is also at this position in the play, and the opponent wins by repeating that
  // loop.
  | loops_from(Size)

pub data Defeat { play: List<Int>, ending: Ending }

// Returns a play from one of the starts in which the player follows `choices` and loses, if there
// is one.
pub fn find_defeat(game: Game, player: Player, starts: [Int], choices: [u32?]) -> Defeat? {
  // A strategy that can be beaten is never accepted.
  claim if result is none {
    every start in starts { plays.wins_from(game, player, choices, start) }
  }

  allowed = game.arena.moves.filter_edges((from, edge) => {
    game.winner_at(from) is none
      and (game.arena.owners[from] != player or choices[from] == u32(edge.target))
  })

  // allow(slow-guard): it's one pass over the starts, which the search makes anyway.
  reached = allowed.reachable(starts)
  for state in reached {
    winner = game.winner_at(state)
    if allowed.successors(state).is_empty() and winner != player {
      ending: Ending = if winner is none { :no_legal_move } else { :lost }
      return Defeat { play: path_to(state, starts, allowed), ending }
    }
  }

  ranks = ranking.rank(game, player, allowed, reached) catch losing {
    lead_in = path_to(losing.states[0], starts, allowed)
    return Defeat { play: lead_in + losing.states[1..], ending: :loops_from(lead_in.size - 1) }
  }

  if not certificate.confirms(game, player, choices, starts, ranks) {
    panic("a strategy with no defeat has a sound ranking")
  }

  none
}

// Returns a shortest path to a state from any of the starts.
fn path_to(state: Size, starts: [Int], moves: Graph) -> List<Int> {
  start_set = Set.of(starts)
  if start_set.has(state) { return [state] }

  back = moves.reversed().shortest_path(state, other => start_set.has(other))
  (back else panic("the state was reached from a start")).reversed()
}
