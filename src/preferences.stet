// Changes a solution to make the moves that its players wish for.
//
// A move to a state that the player wins needn't be a winning move, since such moves can close a
// loop that the player loses. So wishes are tried by solving a game that has no other moves there.

import graph { Graph }
import ./numbered { Arena, Game, Player, Solution }
import ./solver
import ./untangling

// How much work may go into second tries of a player's wishes. To try each one would take quadratic
// time, so a large game gets few tries or none.
const retry_budget = 5_000_000

// `preference` gives a legal move, or none. It's asked only where the solution has a move.
pub fn follow(game: Game, plain: Solution, preference: fn(Size) -> u32?) -> Solution {
  var solution = plain
  for player in Player.all {
    solution = grant_most(game, player, solution, wishes_of(game, player, plain, preference))
  }

  solution
}

// The player's preferred moves from the states that they win to others that they win.
fn wishes_of(
  game: Game,
  player: Player,
  solution: Solution,
  preference: fn(Size) -> u32?,
) -> List<u32?> {
  var wishes = List<u32?>.filled(game.state_count(), none)
  for state, owner in game.arena.owners {
    if owner != player or solution.choices[state] is none { continue }
    if preference(state) is some(to) and solution.winners[to] == player { wishes[state] = to }
  }

  wishes
}

// Makes all the wishes if that wins, and otherwise all but some that are on losing loops.
fn grant_most(game: Game, player: Player, take solution: Solution, wishes: [u32?]) -> Solution {
  if passed_over(solution, wishes).is_empty() { return solution }

  solution = grant(game, player, solution, wishes, _ => true)
  if passed_over(solution, wishes).is_empty() { return solution }

  kept = untangling.untangle(game, player, solution, wishes)
  solution = grant(game, player, solution, wishes, state => kept[state] is not none)

  // That may have given up a wish whose loops were all broken later on.
  for retried in passed_over(solution, wishes).first_items(affordable_tries(game)) {
    solution = grant(game, player, solution, wishes, state => state == retried)
  }

  solution
}

// A try is a solve, which is reckoned as a pass over the game for each distinct priority.
fn affordable_tries(game: Game) -> Size {
  var priorities = Set<Int>()
  for state in 0..game.state_count() { priorities.add(game.priority(state)) }

  retry_budget / (game.state_count() + game.move_count()) / priorities.size
}

// Tries some more wishes, along with those that are made already. It switches to a strategy that
// makes all of those, at each state from which one wins.
fn grant(
  game: Game,
  player: Player,
  take solution: Solution,
  wishes: [u32?],
  is_tried: fn(Size) -> Bool,
) -> Solution {
  tried = List<u32?>.filled_by(wishes.size, state => {
    if is_tried(state) or solution.choices[state] == wishes[state] { wishes[state] } else { none }
  })

  wishful = solver.solve(narrowed(game, tried))
  for state, owner in game.arena.owners {
    if owner == player and wishful.winners[state] == player {
      solution.choices[state] = wishful.choices[state]
    }
  }

  solution
}

// The states that have a wish, and a different move.
fn passed_over(solution: Solution, wishes: [u32?]) -> List<Size> {
  var states = List<Size>()
  for state, wish in wishes {
    if wish is not none and solution.choices[state] != wish { states.push(state) }
  }

  states
}

// The game in which a state that has a wish has no other move.
fn narrowed(game: Game, wishes: [u32?]) -> Game {
  var moves = Graph.new()
  for state, wish in wishes {
    if wish is some(to) {
      moves.add(to)
    } else {
      for to in game.arena.moves.successors(state) { moves.add(to) }
    }

    moves.end_node()
  }

  Game { arena: Frozen.of(Arena { owners: game.arena.owners, moves }), goal: game.goal }
}
