// What an arena, a game and a solution say about the user's own states. The claims in games.stet
// are written in these terms, which are never compiled.

part of games

// So no state is there twice, and each has one number.
spec fn is_increasing<S: Ordered>(states: [S]) -> Bool {
  every later in 0..states.size {
    every earlier in 0..later { states[earlier] < states[later] }
  }
}

spec fn has_all<S: Ordered>(states: [S], wanted: [S]) -> Bool {
  every state in wanted { states.has(state) }
}

// Whether these numbers stand for the states in `wanted`, one for one.
spec fn are_numbers_of<S: Ordered>(states: [S], numbers: [u32], wanted: [S]) -> Bool {
  numbers.size == wanted.size
    and every at, number in numbers { number < states.size and states[number] == wanted[at] }
}

// Each state has the owner and the moves that these functions give it.
spec fn Arena.is_described_by(self, owner: fn(S) -> Player, moves: fn(S) -> List<S>) -> Bool {
  every number, state in @states {
    @numbered.owners[number] == owner(state)
      and are_numbers_of(@states, @numbered.moves.successors(number), moves(state))
  }
}

// No move leads out of the region.
spec fn is_closed<S: Ordered>(region: [S], moves: fn(S) -> List<S>) -> Bool {
  every state in region { has_all(region, moves(state)) }
}

spec fn Game.is_played_on(self, arena: Arena<S>) -> Bool {
  identical(@states, arena.states) and identical(@numbered.arena, arena.numbered)
}
