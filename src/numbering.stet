// Turns the user's states into the numbers that the solvers and checkers work on, and back.

part of games

// The states are kept in order, and a state's position is its number.
type States<S: Ordered + Copy + Owned> = List<S> where are_neighbors_in_order(it)

fn are_neighbors_in_order<S: Ordered>(states: [S]) -> Bool {
  every at, state in states { state == state and (at == 0 or states[at - 1] < state) }
}

fn distinct_in_order<S: Ordered + Copy + Owned>(states: [S]) -> List<S> {
  require every state in states { state == state }
  claim is_increasing(result) and has_all(result, states) and has_all(states, result)

  // So the test that `States` makes never fails.
  claim are_neighbors_in_order(result)

  prove is_strict_weak_order(states, (a, b) => a < b)
  var ordered = states.sorted()
  ordered.dedup()
  prove ordered.sorted((a, b) => a < b)
  ordered
}

fn number_of<S: Ordered>(ordered: [S], state: S) -> Size? {
  claim if result is some(number) { number < ordered.size and ordered[number] == state }
  claim if is_increasing(ordered) { result == ordered.find(state) }

  at = ordered.partition_point(other => other < state)
  if at < ordered.size and ordered[at] == state { at } else { none }
}

// Whether each choice is the number of one of `count` states.
fn are_states(choices: [u32?], count: Size) -> Bool {
  choices.all(choice => if choice is some(state) { state < count } else { true })
}

// Where a state's choice leads. It's none if it has no choice, or isn't one of the states. Without
// `inline`, looking up a move takes twice as long.
inline fn chosen_move<S: Ordered + Copy + Owned>(states: [S], choices: [u32?], state: S) -> S? {
  states[try choices[try number_of(states, state)]]
}

// The states whose answers pass a test. There's an answer for each state.
fn states_where<S: Ordered + Copy + Owned, Answer>(
  states: States<S>,
  answers: [Answer],
  is_wanted: fn(Answer) -> Bool,
) -> List<S> {
  require answers.size == states.size
  claim lists_just(result, states, state => {
    states.find(state) is some(number) and is_wanted(answers[number])
  })

  proof states_have_their_numbers(states)
  var listed = List<S>()
  for number, answer in answers {
    // The list is in order, and has only states that are wanted.
    invariant is_increasing(listed)
    invariant every state in listed {
      any at in 0..number { identical(states[at], state) and is_wanted(answers[at]) }
    }

    // It has all of those so far.
    invariant every at in 0..number {
      if is_wanted(answers[at]) { listed.has(states[at]) }
    }

    if is_wanted(answer) { listed.push(states[number]) }
  }

  listed
}
