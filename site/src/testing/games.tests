// Makes pieces and games for tests, with no page.
import ../hints/supply { supply }
import ../play/game { Game }
import ../rules/levels { Level }
import ../rules/notation { read_pieces }
import ../rules/piece { Piece }
import ../rules/records { better_solution }
import ../rules/solutions { par_solution }

pub fn pieces(text: Str) -> List<Piece> { read_pieces(text) else panic("bad notation") }

pub fn best_known(level: Level) -> List<Piece> {
  pieces(better_solution(level) else par_solution(level))
}

// Lays a piece from the tray, after whatever splits and merges a hint would ask for.
pub fn lay_from_tray(edit game: Game, piece: Piece) {
  on_mat = game.board.placed().size
  while supply(game.board, piece.kind) is some(step) {
    game.select(game.top_of(step.pile()))
    game.run(if step is :split(_) { :split } else { :merge })
    expect game.outcome is :split(_) | :merged(_, 0)
  }

  game.lay(game.top_of(piece.kind) else panic("the tray can't supply it"), piece)
  expect game.board.placed().size == on_mat + 1
}

pub fn game_with(level: Level, placed: [Piece]) -> Game {
  var game = Game(level.puzzle())
  for piece in placed { lay_from_tray(edit game, piece) }
  game
}
