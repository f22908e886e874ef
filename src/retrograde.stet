// Solves a game with draws, by working back from its endings one move at a time.

import ./numbered { DrawGame, DrawSolution, Outcome, Player }
import ./predecessors { Predecessors }

pub fn solve(game: DrawGame) -> DrawSolution {
  // The moves are the same whoever is given the draws.
  predecessors = Predecessors(game.giving_draws_to(:hero))
  heros = distances_to_win(game, predecessors, :hero)
  rivals = distances_to_win(game, predecessors, :rival)

  outcomes = List.filled_by(game.state_count(), state => outcome_of(heros[state], rivals[state]))
  choices = List.filled_by(game.state_count(), state => best_move(game, outcomes, state))
  DrawSolution { outcomes, choices }
}

// A best move is one that keeps the state's outcome, and brings a win one move nearer.
fn best_move(game: DrawGame, outcomes: [Outcome], state: Size) -> u32? {
  if game.result_at(state) is not none { return none }

  wanted: Outcome = match outcomes[state] {
    :win(winner, distance) => :win(winner, distance - 1)
    :draw => :draw
  }

  moves = game.arena.moves.successors(state)
  moves[moves.find_where(to => outcomes[to] == wanted) else panic("an outcome comes from a move")]
}

fn outcome_of(heros: u32?, rivals: u32?) -> Outcome {
  if heros is some(distance) { return :win(:hero, distance) }
  if rivals is some(distance) { :win(:rival, distance) } else { :draw }
}

// For each state, the fewest moves in which the player can force a win, or none if they can't. It
// looks at each move once at most.
fn distances_to_win(game: DrawGame, predecessors: Predecessors, player: Player) -> List<u32?> {
  count = game.state_count()
  var distances = List<u32?>.filled(count, none)
  var needed = List.filled_by(count, state => wins_needed(game, player, state))

  // The layer has the states that are won at just this distance.
  var distance = u32(0), layer = first_layer(needed)
  while not layer.is_empty() {
    var next_layer = List<u32>()
    for state in layer {
      distances[state] = distance
      count_off(predecessors.of_state(state), edit needed, edit next_layer)
    }

    layer = next_layer
    distance += 1
  }

  distances
}

// How many of a state's moves have to lead to the player's wins before it's one too. No move is
// played from an ending, so one that needs any is never won.
fn wins_needed(game: DrawGame, player: Player, state: Size) -> Size {
  if game.result_at(state) is some(ending) {
    return if ending == :won_by(player) { 0 } else { 1 }
  }

  if game.arena.owners[state] == player { 1 } else { game.arena.moves.successors(state).size }
}

// The states that are won with no move at all.
fn first_layer(needed: [Size]) -> List<u32> {
  var layer = List<u32>()
  for state, wins in needed {
    if wins == 0 { layer.push(u32(state)) }
  }

  layer
}

// Counts a winning move for each source, and adds those that now have enough to the layer.
fn count_off(sources: [u32], edit needed: [Size], edit layer: List<u32>) {
  for from in sources {
    if needed[from] > 0 {
      needed[from] -= 1
      if needed[from] == 0 { layer.push(from) }
    }
  }
}
