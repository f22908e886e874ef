// A game's playable moves, turned around. `Graph.reversed` does the same, but claims nothing about
// its edges, and the solvers' proofs need to know that each move is there exactly once.

part proofs/predecessors

import ./numbered { PlayableMoves }

// The moves to state n come from `sources[offsets[n]..offsets[n + 1]]`.
pub type Predecessors { offsets: List<Size>, sources: List<u32> }

// The states that can move to this one, in order, and each as often as it lists that move.
pub fn Predecessors.of_state(self, state: Size) -> [u32] {
  @sources[@offsets[state]..@offsets[state + 1]]
}

pub spec fn Predecessors.are_of(self, playable: PlayableMoves) -> Bool {
  opaque
  @offsets.size == playable.state_count() + 1 and every to in 0..playable.state_count() {
    @offsets[to] <= @offsets[to + 1] <= @sources.size
      and @of_state(to) == sources_of(playable, to, playable.state_count())
  }
}

// A counting sort of the moves by their targets.
pub fn Predecessors.new(playable: PlayableMoves) -> Predecessors {
  claim result.are_of(playable)

  count = playable.state_count()
  degrees = in_degrees(playable)
  offsets = running_totals(degrees)

  // Where each state's next source goes. It takes over the memory of `degrees`.
  var sources = List.filled(offsets[count], u32(0)), ends = degrees
  ends.copy_from(offsets[..count])
  for from in 0..count {
    invariant every to in 0..count {
      offsets[to] <= ends[to] <= offsets[to + 1]
        and sources[offsets[to]..ends[to]] == sources_of(playable, to, from)
    }

    moves = playable.moves_from(from)
    for done, target in moves {
      invariant every to in 0..count {
        offsets[to] <= ends[to] <= offsets[to + 1]
          and sources[offsets[to]..ends[to]]
            == sources_of(playable, to, from) + repeated(u32(from), moves[..done].count_of(u32(to)))
      }

      proof sources_grow(playable, target, from + 1, count)
      prove moves[..done].count_of(target) < moves.count_of(target)
      add_source(edit sources, edit ends, offsets, u32(from), target)
    }
  }

  Predecessors { offsets, sources }
}

fn add_source(edit sources: [u32], edit ends: [Size], offsets: [Size], from: u32, target: u32) {
  proved require offsets.size == ends.size + 1,
    target < ends.size,
    ends[target] < offsets[target + 1]
  proved require every to in 0..ends.size {
    offsets[to] <= ends[to] <= offsets[to + 1] <= sources.size
  }

  proved require every later in 0..offsets.size {
    every earlier in 0..later { offsets[earlier] <= offsets[later] }
  }

  claim every to in 0..ends.size {
    ends[to] == (old ends)[to] + Int(to == target)
      and sources[offsets[to]..ends[to]]
        == (old sources)[offsets[to]..(old ends)[to]] + if to == target { [from] } else { [] }
  }

  sources[ends[target]] = from
  ends[target] += 1
}

fn in_degrees(playable: PlayableMoves) -> List<Size> {
  claim result.size == playable.state_count(), result.sum() <= playable.arena.moves.targets.size
  claim every to, degree in result {
    degree == sources_of(playable, to, playable.state_count()).size
  }

  var degrees = List<Size>.filled(playable.state_count(), 0)
  for from in 0..playable.state_count() {
    moves = playable.moves_from(from)
    for done, target in moves {
      invariant every to, degree in degrees {
        degree == sources_of(playable, to, from).size + moves[..done].count_of(u32(to))
      }

      invariant degrees.sum() <= playable.arena.moves.first_edge(from) + done

      degrees[target] += 1
    }
  }

  degrees
}

// Returns 0, and then the total after each item.
fn running_totals(sizes: [Size]) -> List<Size> {
  proved require sizes.sum() <= 1 << 48
  claim result.size == sizes.size + 1, result[0] == 0, result[sizes.size] == sizes.sum()
  claim every at, size in sizes { result[at + 1] == result[at] + size }
  claim every later in 0..result.size {
    every earlier in 0..later { result[earlier] <= result[later] }
  }

  var totals = List<Size>.filled(sizes.size + 1, 0)
  for at, size in sizes {
    invariant totals[at] == sizes[..at].sum()

    totals[at + 1] = totals[at] + size
  }

  totals
}
