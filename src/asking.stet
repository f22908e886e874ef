// Asks a strategy for its moves, by following it from the starts. It may be defined only where play
// can get to, so it's asked nowhere else.

import ./numbered { Game, Player }
import ./plays

pub data Answers {
  // The states that play gets to, each once, in breadth-first order.
  reached: List<u32>,
  // The strategy's answer for each state where it has to move, and none for the rest.
  choices: List<u32?>,
}

pub fn follow(game: Game, player: Player, starts: [Int], strategy: fn(Size) -> u32?) -> Answers {
  // No answer that a play needs is left out or changed.
  claim result.choices.size == game.state_count()
  claim every start in starts { plays.is_among(result.reached, start) }
  claim plays.stays_among(game, player, result.choices, result.reached)
  claim every state in result.reached {
    state < game.state_count()
      and if plays.is_turn_of(game, player, state) { result.choices[state] == strategy(state) }
  }

  var choices = List<u32?>.filled(game.state_count(), none)
  var is_reached = List.filled(game.state_count(), false), reached = List<u32>()
  for at, start in starts {
    invariant is_reached.size == game.state_count() and are_marked(reached, is_reached)
    invariant every earlier in starts[..at] { is_reached.get(earlier) == true }

    reach(u32(start), edit is_reached, edit reached)
  }

  var done = 0
  while done < reached.size {
    invariant 0 <= done <= reached.size, choices.size == game.state_count()
    invariant is_reached.size == game.state_count() and are_marked(reached, is_reached)
    invariant every start in starts { is_reached.get(start) == true }
    invariant every at in 0..done {
      if plays.is_turn_of(game, player, reached[at]) {
        choices[reached[at]] == strategy(reached[at])
      }
    }

    invariant every at in 0..done {
      every to: Int {
        if plays.allows(game, player, choices, reached[at], to) { is_reached.get(to) == true }
      }
    }

    state = reached[done]
    done += 1
    if game.winner_at(state) is not none { continue }

    moves = game.arena.moves.successors(state)
    if game.arena.owners[state] != player {
      reach_all(moves, edit is_reached, edit reached)
    } else {
      choices[state] = strategy(state)
      if choices[state] is some(choice) and moves.has(choice) {
        reach(choice, edit is_reached, edit reached)
      }
    }
  }

  Answers { reached, choices }
}

// `reached` lists just the states that are marked, each once.
spec fn are_marked(reached: [u32], is_reached: [Bool]) -> Bool {
  (every state in reached { is_reached.get(state) == true })
    and (every state in 0..is_reached.size {
      if is_reached[state] { plays.is_among(reached, state) }
    })
    and every later in 0..reached.size {
      every earlier in 0..later { reached[earlier] != reached[later] }
    }
}

fn reach(state: u32, edit is_reached: [Bool], edit reached: List<u32>) {
  proved require are_marked(reached, is_reached)
  claim are_marked(reached, is_reached)

  if not is_reached[state] {
    is_reached[state] = true
    reached.push(state)
  }
}

fn reach_all(states: [u32], edit is_reached: [Bool], edit reached: List<u32>) {
  proved require are_marked(reached, is_reached)
  claim are_marked(reached, is_reached)
  claim reached.size >= (old reached).size
    and every at, state in old reached { reached[at] == state }
  claim every state in states { is_reached.get(state) == true }
  claim every state in 0..is_reached.size {
    if (old is_reached)[state] { is_reached[state] }
  }

  claim every at in (old reached).size..reached.size { states.has(reached[at]) }

  for done, state in states {
    invariant are_marked(reached, is_reached)
    invariant reached.size >= (old reached).size
      and every at, other in old reached { reached[at] == other }
    invariant every other in states[..done] { is_reached.get(other) == true }
    invariant every other in 0..is_reached.size {
      if (old is_reached)[other] { is_reached[other] }
    }

    invariant every at in (old reached).size..reached.size { states.has(reached[at]) }

    reach(state, edit is_reached, edit reached)
  }
}
