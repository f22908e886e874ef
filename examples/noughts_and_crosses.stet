// A perfect opponent for either side of noughts and crosses. X is the hero, and starts.

import games { Arena, DrawGame, DrawSolution, GameResult, Player }

// Squares are numbered from 0 by rows, and each holds 'X', 'O' or `blank`.
type Board = List<Char>

const blank: Char = '.'
const empty_board: Board = List.filled(9, blank)

const lines = [
  [0, 1, 2],
  [3, 4, 5],
  [6, 7, 8],
  [0, 3, 6],
  [1, 4, 7],
  [2, 5, 8],
  [0, 4, 8],
  [2, 4, 6],
]

fn owner(board: Board) -> Player {
  if board.count(mark => mark != blank) % 2 == 0 { :hero } else { :rival }
}

fn mark_of(player: Player) -> Char {
  if player == :hero { 'X' } else { 'O' }
}

fn result_of(board: Board) -> GameResult? {
  for player in Player.all {
    if lines.any(line => line.all(square => board[square] == mark_of(player))) {
      return :won_by(player)
    }
  }

  if board.has(blank) { none } else { :drawn }
}

fn marked(take board: Board, square: Int) -> Board {
  board[square] = mark_of(owner(board))
  board
}

fn free_squares(board: Board) -> List<Int> {
  List.filled_by(board.size, square => square).filter(square => board[square] == blank)
}

fn moves(board: Board) -> List<Board> {
  if result_of(board) is not none { return [] }
  free_squares(board).map(square => marked(board, square))
}

fn new_game() -> DrawGame<Board> {
  Arena.explore([empty_board], owner, moves).with_draws(result_of)
}

// The square that a perfect player would mark, whoever's turn it is, or none if the game is over.
fn best_square(solution: DrawSolution<Board>, board: Board) -> Int? {
  next = try solution.best_move(board)
  copy free_squares(board).first_where(square => next[square] != blank)
}

// Plays one side perfectly, against someone who always marks the first free square.
fn play_as(solution: DrawSolution<Board>, side: Player) {
  var board = empty_board, squares = List<Int>()
  while best_square(solution, board) is some(best) {
    square = if owner(board) == side { best } else { free_squares(board)[0] }
    board = marked(board, square)
    squares.push(square)
  }

  Console.print("Playing {mark_of(side)}: {squares}, and {describe(solution, board)}")
}

fn describe(solution: DrawSolution<Board>, board: Board) -> Text {
  match solution.outcome(board) {
    some(:win(winner, 0)) => "{mark_of(winner)} has won"
    some(:win(winner, distance)) => "{mark_of(winner)} wins in {distance}"
    some(:draw) => "it's a draw"
    none => "that board can't come up"
  }
}

fn main() {
  game = new_game()
  solution = game.solve()
  game.check(solution)

  Console.print("From the empty board, {describe(solution, empty_board)}")
  puzzle = marked(marked(empty_board, 4), 1)
  Console.print("After X at 4 and O at 1, {describe(solution, puzzle)}")

  for side in Player.all {
    game.check_strategy(side, :never_loses, [empty_board], board => solution.best_move(board))
    play_as(solution, side)
  }
}
