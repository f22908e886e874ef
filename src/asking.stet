// Asks a strategy for its moves, by following it from the starts. It may be defined only where play
// can get to, so it's asked nowhere else.

import ./numbered { Game, Player }

pub data Answers {
  // The states that play gets to, each once, in breadth-first order.
  reached: List<u32>,
  // The strategy's answer for each state where it has to move, and none for the rest.
  choices: List<u32?>,
}

pub fn follow(game: Game, player: Player, starts: [Int], strategy: fn(Size) -> u32?) -> Answers {
  var choices = List<u32?>.filled(game.state_count(), none)
  var is_reached = List.filled(game.state_count(), false), reached = List<u32>()
  for start in starts { reach(u32(start), edit is_reached, edit reached) }

  var done = 0
  while done < reached.size {
    state = reached[done]
    done += 1
    if game.winner_at(state) is not none { continue }

    moves = game.arena.moves.successors(state)
    if game.arena.owners[state] != player {
      for target in moves { reach(target, edit is_reached, edit reached) }
    } else {
      choices[state] = strategy(state)
      if choices[state] is some(choice) and moves.has(choice) {
        reach(choice, edit is_reached, edit reached)
      }
    }
  }

  Answers { reached, choices }
}

fn reach(state: u32, edit is_reached: [Bool], edit reached: List<u32>) {
  if not is_reached[state] {
    is_reached[state] = true
    reached.push(state)
  }
}
