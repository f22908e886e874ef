// Asks a strategy for its moves, by following it from the starts. It may be defined only where play
// can get to, so it's asked nowhere else.

import ./numbered { Game, Player }
import ./plays

pub data Answers {
  // The states that play gets to, each once, in breadth-first order.
  reached: List<u32>,
  // The strategy's answer for each state where it has to move, and none for the rest.
  choices: List<u32?>,
}

pub fn follow(game: Game, player: Player, starts: [Int], strategy: fn(Size) -> u32?) -> Answers {
  require every start in starts { 0 <= start < game.state_count() }

  // The strategy is only asked where it has to move, and never twice about one state.
  claim before ask(state, known, _) {
    plays.has_to_move(game, player, known, starts, state) and were_answered(known)
  } except [strategy]

  claim before ask(state, _, _) { ask(state) never called } except [strategy]

  // No answer that a play needs is left out or changed.
  claim result.choices.size == game.state_count()
  claim every start in starts { plays.is_among(result.reached, start) }
  claim plays.stays_among(game, player, result.choices, result.reached)
  claim every state in result.reached {
    state < game.state_count()
      and if plays.is_turn_of(game, player, state) {
        is_answer(strategy, state, result.choices[state])
      }
  }

  var choices = List<u32?>.filled(game.state_count(), none)
  var is_reached = List.filled(game.state_count(), false), reached = List<u32>()
  reach_all(starts.map(start => u32(start)), edit is_reached, edit reached)
  proof plays.starts_are_reached(game, player, choices, starts)

  var done = 0
  while done < reached.size {
    invariant are_marked(reached, is_reached), are_distinct(reached)
    invariant every state in reached { plays.is_reached(game, player, choices, starts, state) }
    invariant every state in 0..choices.size {
      choices[state] is none or any at in 0..done { reached[at] == state }
    }

    invariant every ask(asked, _, _) returned _ {
      any at in 0..done { reached[at] == asked }
    }

    // Each state that's done has the strategy's answer, if it needs one.
    invariant every at in 0..done {
      if plays.is_turn_of(game, player, reached[at]) {
        is_answer(strategy, reached[at], choices[reached[at]])
      }
    }

    // Wherever play can go from one has been reached.
    invariant every at in 0..done {
      every to: Int {
        if plays.allows(game, player, choices, reached[at], to) { plays.is_among(reached, to) }
      }
    }

    state = reached[done]
    done += 1
    if is_turn_of(game, player, state) {
      proof plays.more_choices_reach_more(game, player, choices, starts, state)
      choices[state] = ask(state, proof_only(choices), strategy)
    }

    proof plays.next_states_are_reached(game, player, choices, starts, state)
    reach_all(allowed_moves(game, player, choices, state), edit is_reached, edit reached)
  }

  Answers { reached, choices }
}

// The strategy is always called through this, so that claims can name its calls. `_known` gives
// them its answers so far.
fn ask(state: Size, _known: ProofOnly<List<u32?>>, strategy: fn(Size) -> u32?) -> u32? {
  answer_of(strategy, state)
}

// A claim can say that a named function returns, but not that a parameter does.
fn answer_of(strategy: fn(Size) -> u32?, state: Size) -> u32? { strategy(state) }

// The strategy gives this answer here, and doesn't panic, though it may at other states.
spec fn is_answer(strategy: fn(Size) -> u32?, state: Size, answer: u32?) -> Bool {
  answer_of(strategy, state) returns _ and answer_of(strategy, state) == answer
}

// Each of these moves is one that the strategy has already given.
pub spec fn were_answered(choices: [u32?]) -> Bool {
  every state in 0..choices.size {
    choices[state] is none
      or any ask(asked, _, _) returned answer { asked == state and answer == choices[state] }
  }
}

fn is_turn_of(game: Game, player: Player, state: Size) -> Bool {
  claim result == plays.is_turn_of(game, player, state)

  game.arena.owners[state] == player and game.winner_at(state) is none
}

// Where play can go from a state. That's nowhere if it's over, or the player has no legal choice.
fn allowed_moves(game: Game, player: Player, choices: [u32?], from: Size) -> [u32] {
  claim every to in result { plays.allows(game, player, choices, from, to) }
  claim every to: Int {
    if plays.allows(game, player, choices, from, to) { plays.is_among(result, to) }
  }

  moves = game.arena.moves.successors(from)
  if game.winner_at(from) is not none { return moves[..0] }
  if game.arena.owners[from] != player { return moves }

  if choices[from] is some(choice) and moves.find(choice) is some(at) {
    moves[at..at + 1]
  } else {
    moves[..0]
  }
}

// Marks the states, and adds those that are new to the end of `reached`.
fn reach_all(states: [u32], edit is_reached: [Bool], edit reached: List<u32>) {
  spec were_marked = are_marked(old reached, old is_reached)
  claim if were_marked { are_marked(reached, is_reached) and are_distinct(reached) }
  claim reached.size >= (old reached).size
    and every at, state in old reached { reached[at] == state }
  claim if were_marked {
    every state in states { plays.is_among(reached, state) }
  }

  claim every at in (old reached).size..reached.size { states.has(reached[at]) }

  for state in states {
    if not is_reached[state] {
      is_reached[state] = true
      reached.push(state)
    }
  }
}

// `reached` lists just the states that are marked, each once.
spec fn are_marked(reached: [u32], is_reached: [Bool]) -> Bool {
  opaque

  are_distinct(reached)
    and (every state in reached { is_reached.get(state) == true })
    and every state in 0..is_reached.size {
      if is_reached[state] { plays.is_among(reached, state) }
    }
}

spec fn are_distinct(states: [u32]) -> Bool {
  every later in 0..states.size {
    every earlier in 0..later { states[earlier] != states[later] }
  }
}
