// Turns the user's states into the numbers that the solvers and checkers work on, and back.

part of games

// The states are kept in order, and a state's position is its number.
type States<S: Ordered + Copy + Owned> = List<S> where are_neighbors_in_order(it)

fn are_neighbors_in_order<S: Ordered>(states: [S]) -> Bool {
  every at, state in states { state == state and (at == 0 or states[at - 1] < state) }
}

fn distinct_in_order<S: Ordered + Copy + Owned>(states: [S]) -> List<S> {
  require every state in states { state == state }
  claim is_increasing(result) and has_all(result, states) and has_all(states, result)

  // So the test that `States` makes never fails.
  claim are_neighbors_in_order(result)

  prove is_strict_weak_order(states, (a, b) => a < b)
  var ordered = states.sorted()
  ordered.dedup()
  prove ordered.sorted((a, b) => a < b)
  ordered
}

fn number_of<S: Ordered>(ordered: [S], state: S) -> Size? {
  claim if result is some(number) { number < ordered.size and ordered[number] == state }
  claim if is_increasing(ordered) { result == ordered.find(state) }

  at = ordered.partition_point(other => other < state)
  if at < ordered.size and ordered[at] == state { at } else { none }
}

// Whether each choice is the number of one of `count` states.
fn are_states(choices: [u32?], count: Size) -> Bool {
  choices.all(choice => if choice is some(state) { state < count } else { true })
}
