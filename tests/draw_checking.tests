// Checking the solution of a game with draws.

import games { Arena, DrawGame, SolutionError }
import random
import ./draw_model { DrawModel }

test "a game accepts its own solution, and one that breaks a tie another way" {
  var model = DrawModel.sample()
  game = model.game()
  expect game.check(game.solve()) succeeds

  model.states[6].moves = [1, 2, 7]
  expect game.check(model.game().solve()) succeeds
}

test "a solution with the right winners and a wrong distance is rejected" {
  var model = DrawModel.sample()
  game = model.game()
  model.states[5].given = :won_by(:hero)
  expect game.check(model.game().solve()) fails :wrong_state(4 | 5)
}

test "a solution with the right outcomes and a wrong move is rejected" {
  var model = DrawModel.sample()
  game = model.game()

  // The move is illegal, missing, or made where play is over.
  state = each(7, 6, 2)
  model.states[state].moves = [2]
  model.states[state].given = if state == 6 { :drawn } else { none }
  expect model.outcomes() == DrawModel.sample().outcomes()
  expect error_of(game, model.game()) == :wrong_state(state)
}

test "a state that's right isn't blamed for a successor that's wrong" {
  // State 0 is won by moving to 1 in both games, though 2 would be better if it were won at once.
  moves: List<List<Int>> = [[1, 2], [3], [2], []]
  real = Arena<Int>.new([0, 1, 2, 3], _ => :hero, state => moves[state])
  other = Arena<Int>.new([0, 1, 2, 3], _ => :hero, state => copy moves[state].first_items(1))
  expect error_of(
    real.with_draws(state => if state == 3 { :won_by(:hero) } else { none }),
    other.with_draws(state => if state >= 2 { :won_by(:hero) } else { none }),
  ) == :wrong_state(2)
}

// Why a game rejects another game's solution, if it does.
fn error_of(game: DrawGame<Int>, solved: DrawGame<Int>) -> SolutionError<Int>? {
  game.check(solved.solve()) catch error { return error }
  none
}

// A game whose states are the bits that are set, and are all draws.
fn all_draws(bits: Int) -> DrawGame<Int> {
  states = [1, 2, 4, 8].filter(bit => bits & bit != 0)
  Arena<Int>.new(states, _ => :hero, _ => []).with_draws(_ => :drawn)
}

test "a solution for other states is rejected, for one that's missing or extra" {
  (wanted, found) = (each(0..16), each(0..16))
  match error_of(all_draws(wanted), all_draws(found)) {
    none => expect wanted == found
    some(:missing_state(bit)) => expect wanted & bit != 0 and found & bit == 0
    some(:extra_state(bit)) => expect wanted & bit == 0 and found & bit != 0
    some(:wrong_state(_)) => panic("every state is a draw")
  }
}

test "a changed game accepts a solution just if it's still right, or names a state that's wrong" {
  var rng = random.new(3), accepted = 0, rejected = 0
  for round in 0..6000 {
    size = 1 + round % 12
    var model = DrawModel.random(edit rng, size)
    original = model.game()
    expect error_of(original, original) is none

    for _ in 0..=round % 2 {
      model.states[rng.below(size)] = DrawModel.random(edit rng, size).states[0]
    }

    for edit state in model.states { rng.shuffle(edit state.moves) }

    (solution, outcomes) = (original.solve(), model.outcomes())
    wrong = model.numbers().filter(state => {
      best = model.best_moves(outcomes, state)
      is_best = if solution.best_move(state) is some(next) {
        best.has(next)
      } else {
        best.is_empty()
      }

      solution.outcome(state) != outcomes[state] or not is_best
    })

    if wrong.is_empty() {
      expect error_of(model.game(), original) is none
      accepted += 1
    } else {
      expect error_of(model.game(), original) is some(:wrong_state(state)) and wrong.has(state)
      rejected += 1
    }
  }

  expect accepted > 300 and rejected > 300
}

test "a rejection says what's wrong with the state" {
  expect "{SolutionError<Int>.missing_state(1)}" == "the solution has no outcome for 1"
  expect "{SolutionError<Int>.extra_state(1)}" == "1 isn't one of the game's states"
  expect "{SolutionError<Int>.wrong_state(1)}"
    == "the solution has the wrong outcome, distance or move for 1"
}
