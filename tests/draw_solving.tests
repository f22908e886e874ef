import games { Arena, GameResult, Outcome, Player }
import random
import ./draw_model { DrawModel, State }

fn expect_solved(model: DrawModel) {
  (solution, outcomes) = (model.game().solve(), model.outcomes())
  for state, outcome in outcomes {
    expect solution.outcome(state) == outcome
    expect solution.best_move(state) == model.best_moves(outcomes, state).first()
  }

  expect solution.draws() == model.numbers().filter(state => outcomes[state] == :draw)
  for player in Player.all {
    expect solution.region(player)
      == model.numbers().filter(state => outcomes[state] is :win(winner, _) and winner == player)
  }
}

test "each state is a win at some distance, or a draw" {
  solution = DrawModel.sample().game().solve()
  expect solution.region(:hero) == [0, 3, 4, 5] and solution.region(:rival) == [1, 8, 9]
  expect solution.draws() == [2, 6, 7]

  for (state, distance) in [(0, 0), (3, 1), (4, 2), (5, 1)] {
    expect solution.outcome(state) == :win(:hero, distance)
  }

  for (state, distance) in [(1, 0), (8, 1), (9, 2)] {
    expect solution.outcome(state) == :win(:rival, distance)
  }

  expect [2, 6, 7].all(state => solution.outcome(state) == :draw)
  expect solution.outcome(10) is none
}

test "the owner has a best move wherever play goes on, even when losing" {
  solution = DrawModel.sample().game().solve()
  expect [3, 4, 5, 6, 7, 8, 9].map(state => solution.best_move(state)) == [0, 5, 0, 7, 6, 1, 8]
  expect [0, 1, 2, 10].all(state => solution.best_move(state) is none)
}

test "a tie goes to the move that was listed first" {
  var model = DrawModel.sample()
  model.states[6].moves = [1, 2, 7]
  expect model.game().solve().best_move(6) == 2
}

test "a dead end is lost by its owner only if it has no result" {
  owner = each(Player.all)
  arena = Arena<Text>.new(["end"], _ => owner, _ => [])
  expect arena.with_draws(_ => none).solve().outcome("end") == :win(owner.opponent(), 0)
  expect arena.with_draws(_ => :won_by(owner)).solve().outcome("end") == :win(owner, 0)
  expect arena.with_draws(_ => :drawn).solve().outcome("end") == :draw
}

test "the solution is the one that minimax finds, in random games" {
  var rng = random.new(1)
  for round in 0..3000 { expect_solved(DrawModel.random(edit rng, round % 30)) }
}

test "the solution is the one that minimax finds, in every game of two states" {
  lists: List<List<Int>> = [[], [0], [1], [0, 1], [1, 0], [0, 0], [1, 1], [1, 0, 1]]
  results: List<GameResult?> = [none, :drawn, :won_by(:hero), :won_by(:rival)]
  kinds = List.filled_by(64, n => State {
    owner: Player.all[n % 2],
    given: results[n / 2 % 4],
    moves: lists[n / 8],
  })

  for a in kinds {
    for b in kinds { expect_solved(DrawModel { states: [a, b] }) }
  }
}

test "no opponent gets more from the best moves than the outcome allows, in random games" {
  player = each(Player.all)
  var rng = random.new(4)
  for round in 0..1000 {
    model = DrawModel.random(edit rng, 1 + round % 10)
    solution = model.game().solve()
    best_moves = model.numbers().map(state => solution.best_move(state))
    for play in model.numbers().flat_map(start => model.plays_after([start], player, best_moves)) {
      length = play.size - 1
      match solution.outcome(play[0]) else panic("every state has an outcome") {
        :win(winner, distance) if winner == player =>
          expect not model.breaks(play, player, :wins) and length <= distance
        :win(_, distance) =>
          expect not model.breaks(play, player, :never_loses) or length >= distance
        :draw => expect not model.breaks(play, player, :never_loses)
      }
    }
  }
}
