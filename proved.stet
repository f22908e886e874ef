// Laws about winning. This file is only here for its proofs, and users can't import it.

import ./games { Arena, DrawSolution, GameResult, Player, Solution }
import ./src/numbered { Game }
import ./src/plays { is_state, wins_from }

// No state is won by both players, whatever their strategies. So a state's winner is a fact about
// the game, and `wins_from` isn't so weak that anything meets it.
pub proof fn only_one_player_wins(game: Game, heros: [u32?], rivals: [u32?], start: Int) {
  require is_state(game, start)
  claim not (wins_from(game, :hero, heros, start) and wins_from(game, :rival, rivals, start))

  plays.never_both_win(game, :hero, heros, rivals, start)
}

// The laws from here on make the calls that a user would, with any functions at all. They're worded
// only in terms of those functions, so a slip in the numbering or in `wins_from` would break them.

// The player begins on a state that they win, and makes the solution's moves. The opponent makes
// any.
spec fn follows(
  solution: Solution<Int>,
  player: Player,
  owner: fn(Int) -> Player,
  moves: fn(Int) -> List<Int>,
  play: [Int],
) -> Bool {
  play.size > 0 and solution.winner(play[0]) == player and every step in 1..play.size {
    (from, to) = (play[step - 1], play[step])
    moves(from).has(to) and (owner(from) != player or solution.winning_move(from) == to)
  }
}

// If it's the player's turn, the solution gives them a legal move.
spec fn can_go_on(
  solution: Solution<Int>,
  player: Player,
  owner: fn(Int) -> Player,
  moves: fn(Int) -> List<Int>,
  state: Int,
) -> Bool {
  owner(state) != player or (solution.winning_move(state) is some(next) and moves(state).has(next))
}

// A hero who follows the solution is never on an unsafe state, and is never stuck.
pub fn safety_is_kept(
  states: [Int],
  owner: fn(Int) -> Player,
  moves: fn(Int) -> List<Int>,
  is_safe: fn(Int) -> Bool,
  play: [Int],
) -> Solution<Int> {
  claim if succeeds and follows(result, :hero, owner, moves, play) {
    play.all(is_safe) and can_go_on(result, :hero, owner, moves, play[play.size - 1])
  }

  arena = Arena(states, owner, moves)
  game = arena.safety(is_safe)
  solution = game.solve()
  proof if follows(solution, :hero, owner, moves, play) {
    last = play.find_where(state => not is_safe(state)) else play.size - 1
    games.described_play_goes_well(arena, owner, moves, game, solution, :hero, play[..last + 1])
  }

  solution
}

// Until they reach a target, a hero who follows the solution is never stuck, and never comes back
// to a state. So they can't be kept from it for more moves than there are states.
pub fn a_target_is_reached(
  states: [Int],
  owner: fn(Int) -> Player,
  moves: fn(Int) -> List<Int>,
  is_target: fn(Int) -> Bool,
  play: [Int],
) -> Solution<Int> {
  claim if succeeds and follows(result, :hero, owner, moves, play) and not play.any(is_target) {
    last = play[play.size - 1]
    states.has(last)
      and not play[..play.size - 1].has(last)
      and can_go_on(result, :hero, owner, moves, last)
  }

  arena = Arena(states, owner, moves)
  game = arena.reachability(is_target)
  solution = game.solve()
  proof if follows(solution, :hero, owner, moves, play) and not play.any(is_target) {
    games.described_play_goes_well(arena, owner, moves, game, solution, :hero, play)
  }

  solution
}

// A player who follows the solution is never stuck, and the highest priority on any loop is theirs.
pub fn every_loop_is_won(
  states: [Int],
  owner: fn(Int) -> Player,
  moves: fn(Int) -> List<Int>,
  priority: fn(Int) -> Int,
  player: Player,
  play: [Int],
) -> Solution<Int> {
  claim if succeeds and follows(result, player, owner, moves, play) {
    last = play[play.size - 1]
    can_go_on(result, player, owner, moves, last) and every from in 0..play.size - 1 {
      every top in from..play.size {
        if play[from] == last and is_highest(priority, play[from..], play[top]) {
          (priority(play[top]) % 2 == 0) == (player == :hero)
        }
      }
    }
  }

  arena = Arena(states, owner, moves)
  game = arena.parity(priority)
  solution = game.solve()
  proof if follows(solution, player, owner, moves, play) {
    games.described_play_goes_well(arena, owner, moves, game, solution, player, play)
    prove every from in 0..play.size - 1 {
      every top in from..play.size {
        if play[from] == play[play.size - 1] and is_highest(priority, play[from..], play[top]) {
          (priority(play[top]) % 2 == 0) == (player == :hero)
        }
      }
    } by {
      games.highest_priority_decides(game, priority, play, from, top)
    }
  }

  solution
}

spec fn is_highest(priority: fn(Int) -> Int, states: [Int], top: Int) -> Bool {
  every state in states { priority(state) <= priority(top) }
}

// In a game with draws, a player who makes the best moves does at least as well as the outcome of
// the play's first state says, whatever their opponent does.
pub fn best_moves_keep_their_promise(
  states: [Int],
  owner: fn(Int) -> Player,
  moves: fn(Int) -> List<Int>,
  result_of: fn(Int) -> GameResult?,
  player: Player,
  play: [Int],
) -> DrawSolution<Int> {
  require play.size > 0, states.has(play[0])

  spec length = play.size - 1
  spec last = play[length]
  spec ending = ending_at(owner, moves, result_of, last)

  // There's always a legal move to make.
  claim if succeeds and plays_best(result, player, owner, moves, result_of, play) {
    ending is not none or (result.best_move(last) is some(next) and moves(last).has(next))
  }

  claim if succeeds and plays_best(result, player, owner, moves, result_of, play) {
    match result.outcome(play[0]) {
      // The play can't outlast the distance, or end in any other way than their win.
      some(:win(winner, distance)) if winner == player => if ending is none {
        length < distance
      } else {
        ending == :won_by(player) and length <= distance
      }
      // They aren't beaten early.
      some(:win(winner, distance)) => ending != :won_by(winner) or length >= distance
      // They aren't beaten at all.
      some(:draw) => ending != :won_by(player.opponent())
      // A state of the game always has an outcome.
      none => false
    }
  }

  arena = Arena(states, owner, moves)
  game = arena.with_draws(result_of)
  solution = game.solve()
  proof if plays_best(solution, player, owner, moves, result_of, play) {
    games.described_play_loses_no_ground(
      arena, game, solution, owner, moves, result_of, player, play, length,
    )
    games.described_state_is_solved(arena, game, solution, owner, moves, result_of, last)
  }

  solution
}

// The player makes the best moves, and the opponent makes any.
spec fn plays_best(
  solution: DrawSolution<Int>,
  player: Player,
  owner: fn(Int) -> Player,
  moves: fn(Int) -> List<Int>,
  result_of: fn(Int) -> GameResult?,
  play: [Int],
) -> Bool {
  every step in 1..play.size {
    (from, to) = (play[step - 1], play[step])
    result_of(from) is none
      and moves(from).has(to)
      and (owner(from) != player or solution.best_move(from) == to)
  }
}

// How play has ended once the token is on this state, if it has.
spec fn ending_at(
  owner: fn(Int) -> Player,
  moves: fn(Int) -> List<Int>,
  result_of: fn(Int) -> GameResult?,
  state: Int,
) -> GameResult? {
  if result_of(state) is none and moves(state).size == 0 {
    :won_by(owner(state).opponent())
  } else {
    result_of(state)
  }
}

// The checker never rejects the solver's answer.
pub fn a_solution_is_accepted(game: games.Game<Int>) {
  claim never fails

  game.check(game.solve())
}

pub fn a_preferred_solution_is_accepted(game: games.Game<Int>, preference: fn(Int) -> Int?) {
  claim never fails

  game.check(game.solve_preferring(preference))
}

pub fn a_solution_with_draws_is_accepted(game: games.DrawGame<Int>) {
  claim never fails

  game.check(game.solve())
}

// Generic code is proved only for the types that it's used with, so this uses every call with texts
// and floats. The examples do the same for records.
pub fn use_other_types(
  states: [(Text, F64)],
  owner: fn((Text, F64)) -> Player,
  moves: fn((Text, F64)) -> List<(Text, F64)>,
  is_marked: fn((Text, F64)) -> Bool,
  priority: fn((Text, F64)) -> Int,
  result_of: fn((Text, F64)) -> GameResult?,
  strategy: fn((Text, F64)) -> (Text, F64)?,
) {
  arena = Arena(states, owner, moves)
  for game in [arena.reachability(is_marked), arena.safety(is_marked), arena.parity(priority)] {
    game.check(game.solve())
    game.check(game.solve_preferring(strategy))
    game.check_strategy(:hero, arena.states(), strategy)
  }

  with_draws = arena.with_draws(result_of)
  solution = with_draws.solve()
  with_draws.check(solution)
  with_draws.check_strategy(:hero, :wins, solution.region(:hero), strategy)
  for state in solution.draws() { _ = (solution.outcome(state), solution.best_move(state)) }
}
