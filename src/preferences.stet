// Changes a solution to make the moves that its players wish for.
//
// A move to a state that the player wins needn't be a winning move, since such moves can close a
// loop that the player loses. So wishes are tried by solving a game that has no other moves there.
//
// Generic code calls this module, so it has no `proved require` (see AGENTS.md).

part proofs/preferences

import graph { Graph }
import ./numbered { Arena, Game, Player, Solution }
import ./plays
import ./solver
import ./untangling

// How much work may go into second tries of a player's wishes. To try each one would take quadratic
// time, so a large game gets few tries or none.
const retry_budget = 5_000_000

// `preferred` has a legal move, or none, for each state.
pub fn follow(game: Game, plain: Solution, preferred: [u32?]) -> Solution {
  spec is_valid = is_sound(game, plain) and are_legal(game, preferred)
  claim if is_valid { is_sound(game, result) and result.winners == plain.winners }
  claim if is_valid and every move in preferred { move is none } { result == plain }
  claim if is_valid {
    is_followed(game, result, preferred, :hero) and is_followed(game, result, preferred, :rival)
  }

  heros = wishes_of(game, :hero, plain, preferred)
  rivals = wishes_of(game, :rival, plain, preferred)
  halfway = grant_most(game, :hero, plain, heros)
  solution = grant_most(game, :rival, halfway, rivals)

  // Granting the rival's wishes changed none of the hero's moves, so both players' stand.
  proof if is_valid {
    granted_is_followed(game, solution, preferred, :hero, heros)
    granted_is_followed(game, solution, preferred, :rival, rivals)
  }

  solution
}

// The player's preferred moves from the states that they win to others that they win.
fn wishes_of(game: Game, player: Player, solution: Solution, preferred: [u32?]) -> List<u32?> {
  spec is_valid = is_sound(game, solution) and are_legal(game, preferred)
  claim if is_valid { are_wishes_of(game, player, result) }
  claim if is_valid {
    are_usable(game, solution.winners, preferred, player, result)
  }

  List<u32?>.filled_by(preferred.size, state => {
    to = try preferred[state]
    is_theirs = game.arena.owners[state] == player and solution.winners[state] == player
    if is_theirs and solution.winners[to] == player { to } else { none }
  })
}

// Makes all the wishes if that wins, and otherwise all but some that are on losing loops.
fn grant_most(game: Game, player: Player, take solution: Solution, wishes: [u32?]) -> Solution {
  spec is_valid = is_sound(game, old solution) and are_wishes_of(game, player, wishes)
  claim if is_valid {
    is_sound(game, result) and result.winners == (old solution).winners
  }

  claim if is_valid and every wish in wishes { wish is none } { result == old solution }
  claim if is_valid {
    is_granted(game, player, result, wishes) and leaves_opponent(game, player, old solution, result)
  }

  if passed_over(solution, wishes).is_empty() { return solution }

  solution = grant(game, player, solution, wishes, _ => true)
  if passed_over(solution, wishes).is_empty() { return solution }

  kept = untangling.untangle(game, player, solution, wishes)
  solution = grant(game, player, solution, wishes, state => kept[state] is not none)

  // That may have given up a wish whose loops were all broken later on.
  for retried in passed_over(solution, wishes).first_items(affordable_tries(game)) {
    solution = grant(game, player, solution, wishes, state => state == retried)
  }

  solution
}

// A try is a solve, which is reckoned as a pass over the game for each distinct priority.
fn affordable_tries(game: Game) -> Size {
  var priorities = Set<Int>()
  for state in 0..game.state_count() { priorities.add(game.priority(state)) }

  retry_budget / (game.state_count() + game.move_count()) / priorities.size
}

// Tries some more wishes, along with those that are made already. It switches to a strategy that
// makes all of those, at each state from which one wins.
fn grant(
  game: Game,
  player: Player,
  solution: Solution,
  wishes: [u32?],
  is_tried: fn(Size) -> Bool,
) -> Solution {
  spec is_valid = is_sound(game, solution) and are_wishes_of(game, player, wishes)
  claim if is_valid {
    is_sound(game, result) and result.winners == solution.winners
  }

  claim if is_valid { leaves_opponent(game, player, solution, result) }
  claim if is_valid and is_granted(game, player, solution, wishes) {
    is_granted(game, player, result, wishes)
  }

  claim if is_valid and every state in 0..wishes.size { is_tried(state) } {
    is_granted(game, player, result, wishes)
  }

  tried = List<u32?>.filled_by(wishes.size, state => {
    if is_tried(state) or solution.choices[state] == wishes[state] { wishes[state] } else { none }
  })

  narrow = narrowed(game, tried)
  wishful = solver.solve(narrow)
  choices = List<u32?>.filled_by(wishes.size, state => {
    is_switched = game.arena.owners[state] == player and wishful.winners[state] == player
    if is_switched { wishful.choices[state] } else { solution.choices[state] }
  })

  after = Solution { winners: copy solution.winners, choices }
  spec switch = Switch {
    game,
    narrow,
    player,
    wishes: tried,
    before: solution,
    wishful,
    choices: after.choices,
  }

  proof if is_valid {
    switch_is_sound(switch, after)
    switch_grants(switch, after)
  }

  after
}

// The states that have a wish, and a different move.
fn passed_over(solution: Solution, wishes: [u32?]) -> List<Size> {
  require wishes.size == solution.choices.size
  claim result.is_empty()
    == every state, wish in wishes { wish is none or solution.choices[state] == wish }

  var states = List<Size>()
  for state, wish in wishes {
    if wish is not none and solution.choices[state] != wish { states.push(state) }
  }

  states
}

// The game in which a state that has a wish has no other move.
fn narrowed(game: Game, wishes: [u32?]) -> Game {
  require wishes.size == game.state_count()
  claim is_narrowed(result, game, wishes)

  var moves = Graph.new()
  for state, wish in wishes {
    invariant moves.node_count == state, moves.first_edge(state) == moves.targets.size
    invariant every from in 0..state { moves.successors(from) == moves_left(game, wishes, from) }

    spec before = moves
    if wish is some(to) {
      moves.add(to)
    } else {
      targets = game.arena.moves.successors(state)
      for done, to in targets {
        invariant moves.targets == before.targets + targets[..done]

        moves.add(to)
      }
    }

    moves.end_node()
  }

  Game { arena: Frozen.of(Arena { owners: game.arena.owners, moves }), goal: game.goal }
}
