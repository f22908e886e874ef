// Solves a game with draws, by working back from its endings one move at a time.

part proofs/retrograde

import ./numbered { DrawGame, DrawSolution, Outcome, Player }
import ./perfect { can_win_within, moves_from }
import ./plays
import ./predecessors { Predecessors }

pub fn solve(game: DrawGame) -> DrawSolution {
  // Every outcome, distance and move is right, and no move that's listed earlier is as good.
  claim perfect.is_solved(game, result), plays.are_below(result.choices, game.state_count())
  claim every state, choice in result.choices { perfect.is_first_best(game, state, choice) }

  // It always gets to an answer.
  claim never panics
  claim terminates

  predecessors = Predecessors(game.playable_moves())
  heros = distances_to_win(game, predecessors, :hero)
  rivals = distances_to_win(game, predecessors, :rival)

  outcomes = List.filled_by(game.state_count(), state => outcome_of(heros[state], rivals[state]))
  prove every state, outcome in outcomes { perfect.is_outcome(game, state, outcome) } by {
    distances_give_outcome(game, state, heros[state], rivals[state])
  }

  choices = List.filled_by(game.state_count(), state => best_move(game, outcomes, state))
  DrawSolution { outcomes, choices }
}

// A best move is one that keeps the state's outcome, and brings a win one move nearer.
fn best_move(game: DrawGame, outcomes: [Outcome], state: Size) -> u32? {
  proved require perfect.are_outcomes(game, outcomes), state < game.state_count()
  claim perfect.is_best_move(game, state, result), perfect.is_first_best(game, state, result)

  if game.result_at(state) is not none { return none }

  proof perfect.some_move_is_best(game, outcomes, state)
  prove every to in moves_from(game, state) {
    perfect.is_best_move(game, state, to)
      == perfect.is_one_move_before(outcomes[state], outcomes[to])
  } by {
    perfect.outcomes_show_best_moves(game, outcomes, state, to)
  }

  wanted: Outcome = match outcomes[state] {
    :win(winner, distance) => :win(winner, distance - 1)
    :draw => :draw
  }

  moves = game.arena.moves.successors(state)
  moves[moves.find_where(to => outcomes[to] == wanted) else panic("an outcome comes from a move")]
}

fn outcome_of(heros: u32?, rivals: u32?) -> Outcome {
  if heros is some(distance) { return :win(:hero, distance) }
  if rivals is some(distance) { :win(:rival, distance) } else { :draw }
}

// For each state, the fewest moves in which the player can force a win, or none if they can't. It
// looks at each move once at most.
fn distances_to_win(game: DrawGame, predecessors: Predecessors, player: Player) -> List<u32?> {
  proved require predecessors.are_of(game.playable_moves())
  claim result.size == game.state_count()
  claim every state, distance in result { is_distance(game, player, state, distance) }

  var search = Search(game, predecessors, player)

  // The layer has the states that are won at just this distance.
  var distance = u32(0), layer = first_layer(search.needed)
  while not layer.is_empty() {
    invariant identical(search.game, game), search.player == player

    // Every shorter win is known, and has been counted by the states that move to it.
    invariant search.has_found_below(distance), search.has_counted(), search.has_queued(layer)
    decreases search.distances.count_of(none)

    spec before = search
    layer = search.settle(layer, distance)
    proof search.layer_is_found(before, distance)
    distance += 1
  }

  proof search.all_are_found(distance)
  search.distances
}

// The search for one player's wins.
type Search {
  game: read DrawGame,
  predecessors: read Predecessors,
  player: Player,
  distances: List<u32?>,
  // How many more of each state's moves have to turn out to win before it does.
  needed: List<Size>,
}
  claim @predecessors.are_of(@game.playable_moves())
  claim @distances.size == @game.state_count(), @needed.size == @game.state_count()

fn Search.new(game: DrawGame, predecessors: Predecessors, player: Player) -> Search {
  proved require predecessors.are_of(game.playable_moves())
  claim result.has_counted(), result.has_found_below(0)

  count = game.state_count()
  needed = List.filled_by(count, state => wins_needed(game, player, state))
  Search { game, predecessors, player, distances: List.filled(count, none), needed }
}

// Gives a layer's states their distance, and returns the next layer.
fn Search.settle(edit self, layer: [u32], distance: u32) -> List<u32> {
  proved require @has_counted(), @has_queued(layer)
  claim @has_counted(), @has_queued(result), @has_settled(old self, distance)
  claim @distances.count_of(none) == (old @distances).count_of(none) - layer.size

  var next_layer = List<u32>()
  for done, state in layer {
    invariant @has_counted(), @has_queued(layer[done..] + next_layer)
    invariant every other, was in old @distances {
      @distances[other] == if layer[..done].has(u32(other)) { distance } else { was }
    }

    spec before = self
    proof {
      prove layer[done..] + next_layer == [state] + layer[done + 1..] + next_layer
      @first_is_waiting(state, layer[done + 1..], next_layer)
      predecessors_match(@game, @predecessors, state)
    }

    @distances[state] = distance
    count_off(@predecessors.of_state(state), edit @needed, edit next_layer)
    proof { @moves_are_counted(before, state, distance) }
  }

  next_layer
}

// How many of a state's moves have to lead to the player's wins before it's one too. No move is
// played from an ending, so one that needs any is never won.
fn wins_needed(game: DrawGame, player: Player, state: Size) -> Size {
  if game.result_at(state) is some(ending) {
    return if ending == :won_by(player) { 0 } else { 1 }
  }

  if game.arena.owners[state] == player { 1 } else { game.arena.moves.successors(state).size }
}

// The states that are won with no move at all.
fn first_layer(needed: [Size]) -> List<u32> {
  proved require needed.size <= 1 << 30
  claim every state: u32 { result.count_of(state) == Int(needed.get(state) == 0) }

  var layer = List<u32>()
  for state, wins in needed {
    if wins == 0 { layer.push(u32(state)) }
  }

  layer
}

// Counts a winning move for each source, and adds those that now have enough to the layer.
fn count_off(sources: [u32], edit needed: [Size], edit layer: List<u32>) {
  proved require every from in sources { from < needed.size }
  claim are_counted_off(old needed, needed, sources),
    are_added(old needed, needed, old layer, layer)

  for from in sources {
    if needed[from] > 0 {
      needed[from] -= 1
      if needed[from] == 0 { layer.push(from) }
    }
  }
}
