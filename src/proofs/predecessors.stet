// Why the counting sort lists each move exactly once.

part of predecessors

// How many of a state's playable moves go to another.
pub spec fn times_listed(playable: PlayableMoves, from: Int, to: u32) -> Int {
  if 0 <= from < playable.state_count() { playable.moves_from(from).count_of(to) } else { 0 }
}

// The sources of the moves to a state, among the first `count` states.
spec fn sources_of(playable: PlayableMoves, to: Int, count: Int) -> [u32] {
  decreases count

  if not (0 < count <= playable.state_count() and 0 <= to < playable.state_count()) { return [] }
  sources_of(playable, to, count - 1)
    + repeated(u32(count - 1), times_listed(playable, count - 1, u32(to)))
}

spec fn repeated(state: u32, times: Int) -> [u32] {
  decreases times
  claim result.size == max(times, 0)
  claim every item in result { item == state }

  if times <= 0 { [] } else { repeated(state, times - 1) + [state] }
}

proof fn sources_grow(playable: PlayableMoves, to: Int, fewer: Int, more: Int) {
  require 0 <= fewer <= more <= playable.state_count()
  claim sources_of(playable, to, fewer).size <= sources_of(playable, to, more).size
  decreases more

  if fewer < more { sources_grow(playable, to, fewer, more - 1) }
}

proof fn sources_match_moves(playable: PlayableMoves, from: u32, to: u32, count: Int) {
  require 0 <= count <= playable.state_count(), to < playable.state_count()
  claim sources_of(playable, to, count).count_of(from)
    == if from < count { times_listed(playable, from, to) } else { 0 }
  decreases count

  if count > 0 { sources_match_moves(playable, from, to, count - 1) }
}

// A state is listed as often as it has the move.
pub proof fn Predecessors.match_moves(self, playable: PlayableMoves, to: u32) {
  require @are_of(playable), to < playable.state_count()
  claim every from: u32 {
    @of_state(to).count_of(from) == times_listed(playable, from, to)
  }

  prove every from: u32 {
    @of_state(to).count_of(from) == times_listed(playable, from, to)
  } by {
    sources_match_moves(playable, from, to, playable.state_count())
  }
}
