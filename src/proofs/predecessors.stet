// Why the counting sort lists each move exactly once.

part of predecessors

// The sources of the moves to a state, among the first `count` states.
spec fn sources_of(game: Game, to: Int, count: Int) -> [u32] {
  decreases count

  if not plays.is_state(game, count - 1) or not plays.is_state(game, to) { return [] }
  sources_of(game, to, count - 1)
    + repeated(u32(count - 1), moves_from(game, count - 1).count_of(u32(to)))
}

spec fn repeated(state: u32, times: Int) -> [u32] {
  decreases times
  claim result.size == max(times, 0)
  claim every item in result { item == state }

  if times <= 0 { [] } else { repeated(state, times - 1) + [state] }
}

proof fn sources_grow(game: Game, to: Int, fewer: Int, more: Int) {
  require 0 <= fewer <= more <= game.state_count()
  claim sources_of(game, to, fewer).size <= sources_of(game, to, more).size
  decreases more

  if fewer < more { sources_grow(game, to, fewer, more - 1) }
}

proof fn sources_match_moves(game: Game, from: u32, to: u32, count: Int) {
  require 0 <= count <= game.state_count(), to < game.state_count()
  claim sources_of(game, to, count).count_of(from)
    == if from < count { moves_from(game, from).count_of(to) } else { 0 }
  decreases count

  if count > 0 { sources_match_moves(game, from, to, count - 1) }
}

// A state is listed as often as it has the move.
pub proof fn Predecessors.match_moves(self, game: Game, to: u32) {
  require @are_of(game), to < game.state_count()
  claim every from: u32 {
    @of_state(to).count_of(from) == moves_from(game, from).count_of(to)
  }

  prove every from: u32 {
    @of_state(to).count_of(from) == moves_from(game, from).count_of(to)
  } by {
    sources_match_moves(game, from, to, game.state_count())
  }
}
