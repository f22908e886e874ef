// Changes a solution to make the moves that its players prefer.
//
// A preference is usable if its owner wins the state, and it's a legal move to a state that they
// win. That needn't be a winning move, since such moves can close a loop that the player loses. So
// preferences are tried by solving a game that has no other moves there.
//
// Generic code calls this module, so a claim that needs a sound solution or legal moves says so
// with an `if`, and not a `proved require` (see AGENTS.md).

part proofs/preferences

import graph { Graph }
import ./numbered { Arena, Game, Player, Solution }
import ./plays
import ./solver
import ./untangling

// How much work may go into second tries of a player's preferences. To try each one would take
// quadratic time, so a large game gets few tries or none.
const retry_budget = 5_000_000

// `preferred` has a legal move, or none, for each state.
pub fn apply(game: Game, plain: Solution, preferred: [u32?]) -> Solution {
  // Preferences change no winner, and without any they change nothing.
  claim result.winners == plain.winners
  claim if every move in preferred { move is none } { result == plain }

  // Each winner still can't be beaten, and makes their preferred moves wherever those all win.
  claim if is_sound(game, plain) and are_legal(game, preferred) {
    is_sound(game, result)
      and is_followed(game, result, preferred, :hero)
      and is_followed(game, result, preferred, :rival)
  }

  heros = usable_preferences(game, :hero, plain, preferred)
  rivals = usable_preferences(game, :rival, plain, preferred)
  halfway = make_most(game, :hero, plain, heros)
  solution = make_most(game, :rival, halfway, rivals)

  // Making the rival's preferences changed none of the hero's moves, so both players' stand.
  proof if is_sound(game, plain) and are_legal(game, preferred) {
    usable_ones_are_followed(game, solution, preferred, :hero, heros)
    usable_ones_are_followed(game, solution, preferred, :rival, rivals)
  }

  solution
}

// The player's preferred moves from the states that they win to others that they win.
fn usable_preferences(
  game: Game,
  player: Player,
  solution: Solution,
  preferred: [u32?],
) -> List<u32?> {
  claim if are_legal(game, preferred) {
    are_usable(game, solution.winners, preferred, player, result)
      and are_moves_of(game, player, result)
  }

  List<u32?>.filled_by(preferred.size, state => {
    to = try preferred[state]
    is_theirs = game.arena.owners[state] == player and solution.winners[state] == player
    if is_theirs and solution.winners[to] == player { to } else { none }
  })
}

// Makes all the player's usable preferences if that wins, and otherwise all but some that are on
// losing loops.
fn make_most(game: Game, player: Player, take solution: Solution, usable: [u32?]) -> Solution {
  // Only the player's own moves change, and none does if they have no preference.
  claim changes_only_moves_of(game, player, old solution, result)
  claim if every move in usable { move is none } { result == old solution }

  // They still can't be beaten, and make their preferred moves wherever those all win.
  claim if is_sound(game, old solution) and are_moves_of(game, player, usable) {
    is_sound(game, result) and makes_feasible(game, player, result, usable)
  }

  if passed_over(solution, usable).is_empty() { return solution }

  solution = try_making(game, player, solution, usable, _ => true)
  if passed_over(solution, usable).is_empty() { return solution }

  kept = untangling.untangle(game, player, solution, usable)
  solution = try_making(game, player, solution, usable, state => kept[state] is not none)

  // That may have given up a preference whose loops were all broken later on.
  for retried in passed_over(solution, usable).first_items(affordable_tries(game)) {
    solution = try_making(game, player, solution, usable, state => state == retried)
  }

  solution
}

// A try is a solve, which is reckoned as a pass over the game for each distinct priority.
fn affordable_tries(game: Game) -> Size {
  var priorities = Set<Int>()
  for state in 0..game.state_count() { priorities.add(game.priority(state)) }

  retry_budget / (game.state_count() + game.move_count()) / priorities.size
}

// Tries some more preferences, along with those that are made already. It switches to a strategy
// that makes all of those, at each state from which one wins.
fn try_making(
  game: Game,
  player: Player,
  solution: Solution,
  usable: [u32?],
  is_tried: fn(Size) -> Bool,
) -> Solution {
  claim changes_only_moves_of(game, player, solution, result)

  // The player still can't be beaten. Once every preference has been tried, they make their
  // preferred moves wherever those all win, and no later try undoes that.
  claim if is_sound(game, solution) and are_moves_of(game, player, usable) {
    tries_all = every state in 0..usable.size { is_tried(state) }
    is_sound(game, result)
      and if makes_feasible(game, player, solution, usable) or tries_all {
        makes_feasible(game, player, result, usable)
      }
  }

  tried = List<u32?>.filled_by(usable.size, state => {
    if is_tried(state) or solution.choices[state] == usable[state] { usable[state] } else { none }
  })

  narrow = narrowed(game, tried)
  narrow_solution = solver.solve(narrow)
  choices = List<u32?>.filled_by(usable.size, state => {
    is_switched = game.arena.owners[state] == player and narrow_solution.winners[state] == player
    if is_switched { narrow_solution.choices[state] } else { solution.choices[state] }
  })

  after = Solution { winners: copy solution.winners, choices }
  spec switch = Switch {
    game,
    narrow,
    player,
    tried,
    before: solution,
    narrow_solution,
    choices: after.choices,
  }

  proof if is_sound(game, solution) and are_moves_of(game, player, usable) {
    switch_is_sound(switch, after)
    switch_makes_feasible(switch, after)
  }

  after
}

// The states that have a usable preference, and a different move.
fn passed_over(solution: Solution, usable: [u32?]) -> List<Size> {
  require usable.size == solution.choices.size
  claim result.is_empty()
    == every state, move in usable { move is none or solution.choices[state] == move }

  var states = List<Size>()
  for state, move in usable {
    if move is not none and solution.choices[state] != move { states.push(state) }
  }

  states
}

// The game in which a state that has a preferred move has no other move.
fn narrowed(game: Game, preferred: [u32?]) -> Game {
  require preferred.size == game.state_count()
  claim is_narrowed(result, game, preferred)

  var moves = Graph.new()
  for state, move in preferred {
    invariant moves.node_count == state, moves.first_edge(state) == moves.targets.size
    invariant every from in 0..state { moves.successors(from) == moves_left(game, preferred, from) }

    spec before = moves
    if move is some(to) {
      moves.add(to)
    } else {
      targets = game.arena.moves.successors(state)
      for done, to in targets {
        invariant moves.targets == before.targets + targets[..done]

        moves.add(to)
      }
    }

    moves.end_node()
  }

  Game { arena: Frozen.of(Arena { owners: game.arena.owners, moves }), goal: game.goal }
}
