import games { Counterexample }
import system { FakeStdout }

test "every position has an outcome, and every unfinished one has a best move" {
  solution = new_game().solve()
  (xs, os, draws) = (solution.region(:hero), solution.region(:rival), solution.draws())
  expect (xs.size, os.size, draws.size) == (2936, 1474, 1068)

  boards = xs + os + draws
  expect boards.size == 5478 and boards.count(board => result_of(board) is none) == 4520
  expect boards.all(board => (solution.best_move(board) is none) != (result_of(board) is none))
}

test "the openings have their known answers" {
  solution = new_game().solve()
  expect solution.outcome(empty_board) == :draw and best_square(solution, empty_board) == 0
  expect best_square(solution, marked(empty_board, 0)) == 4

  puzzle = marked(marked(empty_board, 4), 1)
  expect solution.outcome(puzzle) == :win(:hero, 5) and best_square(solution, puzzle) == 0
}

test "from the empty board, each side's best moves never lose, but may only draw" {
  (game, side) = (new_game(), each(Player.all))
  solution = game.solve()
  expect game.check_strategy(
    side,
    :never_loses,
    [empty_board],
    at => solution.best_move(at),
  ) succeeds
  expect game.check_strategy(
    side,
    :wins,
    [empty_board],
    at => solution.best_move(at),
  ) fails :broken(Counterexample { ending: :drawn, .. })
}

test "the opponent beats a careless player from either side" {
  var stdout = FakeStdout.new()
  code = with Console = edit stdout, Log = system.FakeLog.new() { main() }
  expect code == 0
  expect stdout.out.utf8_lossy() == """
    From the empty board, it's a draw
    After X at 4 and O at 1, X wins in 5
    Playing X: [0, 1, 3, 2, 6], and X has won
    Playing O: [0, 4, 1, 2, 3, 6], and O has won

    """
}
