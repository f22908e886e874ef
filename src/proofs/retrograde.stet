// Why working back a layer at a time finds just how soon a player can force a win.

part of retrograde

spec fn is_within(distance: u32?, limit: Int) -> Bool { distance is some(moves) and moves <= limit }

spec fn is_distance(game: DrawGame, player: Player, state: Int, distance: u32?) -> Bool {
  every limit: Int {
    is_within(distance, limit) == can_win_within(game, player, state, limit)
  }
}

// Just the distances below `bound` have been found.
spec fn Search.has_found_below(self, bound: Int) -> Bool {
  opaque

  every state, distance in @distances {
    (distance is none or is_within(distance, bound - 1)) and every limit: Int {
      if limit < bound { is_within(distance, limit) == @can_win(state, limit) }
    }
  }
}

spec fn Search.can_win(self, state: Int, limit: Int) -> Bool {
  can_win_within(@game, @player, state, limit)
}

spec fn Search.continues(self, before: Search) -> Bool {
  identical(@game, before.game) and @player == before.player
}

spec fn is_found(distances: [u32?], state: Int) -> Bool { distances.get(state) is some(some(_)) }

spec fn count_found(distances: [u32?], moves: [u32]) -> Int {
  moves.count(to => is_found(distances, to))
}

// Each move to a state whose distance has been found is counted off.
spec fn Search.has_counted(self) -> Bool {
  opaque

  every state, wins in @needed {
    found = count_found(@distances, moves_from(@game, state))
    wins == max(wins_needed(@game, @player, state) - found, 0)
  }
}

// The queue has, once each, the states that need no more wins and have no distance yet. Those that
// have a distance need none.
spec fn Search.has_queued(self, queue: [u32]) -> Bool {
  opaque

  every state: u32 {
    queue.count_of(state) == Int(@needed.get(state) == 0 and not is_found(@distances, state))
      and (@needed.get(state) == 0 or not is_found(@distances, state))
  }
}

// The states that were queued now have this distance, and nothing else has changed.
spec fn Search.has_settled(self, before: Search, distance: u32) -> Bool {
  @continues(before) and every state, was in before.distances {
    @distances.get(state) is some(now)
      and now == if was is none and before.needed[state] == 0 { distance } else { was }
  }
}

spec fn are_counted_off(before: [Size], after: [Size], sources: [u32]) -> Bool {
  after.size == before.size and every state: u32 {
    if state < before.size {
      after[state] == max(before[state] - sources.count_of(state), 0)
    }
  }
}

// The layer has gained the states that have just come to need no more wins.
spec fn are_added(before: [Size], after: [Size], was: [u32], layer: [u32]) -> Bool {
  every state: u32 {
    layer.count_of(state)
      == was.count_of(state) + Int(before.get(state) != 0 and after.get(state) == 0)
  }
}

proof fn predecessors_match(game: DrawGame, predecessors: Predecessors, to: u32) {
  require predecessors.are_of(game.playable_moves()), to < game.state_count()
  claim every from: u32 {
    predecessors.of_state(to).count_of(from) == moves_from(game, from).count_of(to)
  }

  claim every from in predecessors.of_state(to) { from < game.state_count() }

  predecessors.match_moves(game.playable_moves(), to)

  prove every from in predecessors.of_state(to) { moves_from(game, from).count_of(to) > 0 } by {
    prove predecessors.of_state(to).count_of(from) > 0
  }
}

proof fn one_more_is_found(distances: [u32?], moves: [u32], state: u32, distance: u32) {
  require state < distances.size, distances[state] is none
  claim count_found(distances.with_item_at(state, distance), moves)
    == count_found(distances, moves) + moves.count_of(state)
  decreases moves.size

  if moves.size > 0 {
    one_more_is_found(distances, moves[..moves.size - 1], state, distance)
  }
}

proof fn Search.moves_are_counted(self, before: Search, state: u32, distance: u32) {
  require @continues(before), before.has_counted()
  require state < before.distances.size, before.distances[state] is none
  require @distances == before.distances.with_item_at(state, distance)
  require are_counted_off(before.needed, @needed, @predecessors.of_state(state))
  claim @has_counted()

  predecessors_match(@game, @predecessors, state)
  sources = @predecessors.of_state(state)
  prove every from in 0..@game.state_count() {
    count_found(@distances, moves_from(@game, from))
      == count_found(before.distances, moves_from(@game, from)) + sources.count_of(u32(from))
  } by {
    one_more_is_found(before.distances, moves_from(@game, from), state, distance)
  }
}

proof fn Search.first_is_waiting(self, state: u32, rest: [u32], next: [u32]) {
  require @has_queued([state] + rest + next)
  claim state < @distances.size and @distances[state] is none
}

// Once all the shorter distances are found, a state needs no more wins just if it's won by now.
proof fn Search.counts_show_wins(self, distance: u32, state: Int) {
  require @has_found_below(distance), @has_counted(), perfect.is_state(@game, state)
  claim (@needed[state] == 0) == @can_win(state, distance)

  moves = moves_from(@game, state)
  prove every to in moves { is_found(@distances, to) == @can_win(to, distance - 1) }
}

proof fn Search.layer_is_found(self, before: Search, distance: u32) {
  require before.has_found_below(distance), before.has_counted(), @has_settled(before, distance)
  claim @has_found_below(distance + 1)

  prove every state, found in @distances {
    is_within(found, distance) == @can_win(state, distance)
  } by {
    before.counts_show_wins(distance, state)
    perfect.more_moves_do_no_harm(@game, @player, state, distance - 1, distance)
  }
}

// If one more move wins no more states, nor does any number of them.
proof fn no_later_wins(game: DrawGame, player: Player, distance: Int, state: Int, limit: Int) {
  require 0 <= distance <= limit, perfect.is_state(game, state)
  require every other in 0..game.state_count() {
    can_win_within(game, player, other, distance)
      == can_win_within(game, player, other, distance - 1)
  }

  claim can_win_within(game, player, state, limit) == can_win_within(game, player, state, distance)
  decreases limit

  if distance < limit {
    prove every to in moves_from(game, state) {
      can_win_within(game, player, to, limit - 1) == can_win_within(game, player, to, distance - 1)
    } by {
      no_later_wins(game, player, distance, to, limit - 1)
    }
  }
}

proof fn Search.all_are_found(self, distance: u32) {
  require @has_found_below(distance), @has_counted(), @has_queued([])
  claim every state, found in @distances { is_distance(@game, @player, state, found) }

  prove every state in 0..@game.state_count() {
    @can_win(state, distance) == @can_win(state, distance - 1)
  } by {
    @counts_show_wins(distance, state)
  }

  prove every state, found in @distances {
    every limit: Int { is_within(found, limit) == @can_win(state, limit) }
  } by {
    if distance <= limit { no_later_wins(@game, @player, distance, state, limit) }
  }
}

proof fn distances_give_outcome(game: DrawGame, state: Int, heros: u32?, rivals: u32?) {
  require is_distance(game, :hero, state, heros), is_distance(game, :rival, state, rivals)
  claim perfect.is_outcome(game, state, outcome_of(heros, rivals))

  perfect.only_one_can_win(game, state, heros else 0, rivals else 0)
}
