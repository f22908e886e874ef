fn moves_of<S: Ordered + Copy + Owned>(arena: Arena<S>, state: S) -> List<S> {
  number = number_of(arena.states(), state) else panic("the state is in the arena")
  arena.numbered.moves.successors(number).map(target => arena.states()[target])
}

test "an arena has just the states, owners and moves that it was given" (edges: [(i8, i8)]) {
  states = edges.map(edge => edge.0) + edges.map(edge => edge.1)
  arena =
    Arena(states, state => if state < 0 { :hero } else { :rival }, state => targets(edges, state))

  expect Set.of(arena.states()) == Set.of(states) and arena.states().size == Set.of(states).size
  expect arena.states().is_sorted()
  for number, state in arena.states() {
    expect (arena.numbered.owners[number] == :hero) == (state < 0)
    expect moves_of(arena, state) == targets(edges, state)
  }
}

fn targets(edges: [(i8, i8)], state: i8) -> List<i8> {
  edges.filter(edge => edge.0 == state).map(edge => edge.1)
}

test "a move to a state that wasn't listed is refused" {
  stray = each(0, 2, 4)
  expect Arena<Int>.new([1, 3], _ => :hero, _ => [1, stray]) fails :unknown_target(1, _)
}

test "exploring finds what the starts lead to, and no more" {
  arena = Arena<Int>.explore([12, 5], _ => :hero, n => [n / 2])
  expect arena.states() == [0, 1, 2, 3, 5, 6, 12]
  expect moves_of(arena, 3) == [1]
}

data Square { file: Text, rank: Int }
Square is Ordered

test "states can be records or floats" {
  a1 = Square { file: "a", rank: 1 }
  b1 = Square { file: "b", rank: 1 }
  expect moves_of(Arena([b1, a1], _ => :hero, _ => [b1]), a1) == [b1]
  expect Arena([0.5, 0.0, -0.0, -1.5], _ => :hero, x => [x]).states() == [-1.5, 0.0, 0.5]
}

test "a NaN is refused, as a state or as a move" {
  nan = 0.0 / 0.0
  expect Arena([1.0, nan], _ => :hero, _ => []) fails :unordered_state(_)
  expect Arena([1.0], _ => :hero, _ => [nan]) fails :unknown_target(_, _)
}

// The proofs don't cover functions with effects, or count their calls.
test "each function is asked once about each state that it's for" {
  var owners = List<Int>(), moved = List<Int>(), chosen = List<Int>()
  arena = Arena<Int>.new(
    [2, 0, 1, 2, 0],
    state => {
      owners.push(state)
      if state == 1 { :rival } else { :hero }
    },
    state => {
      moved.push(state)
      [state]
    },
  )

  arena.safety(_ => true).check_strategy(:hero, [0], state => {
    chosen.push(state)
    state
  })

  expect owners.sorted() == [0, 1, 2] and moved.sorted() == [0, 1, 2] and chosen == [0]
}
