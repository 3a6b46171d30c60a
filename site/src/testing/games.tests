// Makes pieces and games for tests, with no page.
import json
import ../hints/supply { supply }
import ../play/command { Command }
import ../play/game { Game }
import ../play/snapshot { Snapshot }
import ../rules/board { Board }
import ../rules/levels { Level }
import ../rules/notation { read_pieces }
import ../rules/piece { Kind, Piece, larger }
import ../rules/records { better_solution }
import ../rules/solutions { par_solution }

pub fn pieces(text: Str) -> List<Piece> { read_pieces(text) else panic("bad notation") }

// The solution with the fewest splits that anyone has found.
pub fn best_known(level: Level) -> List<Piece> {
  pieces(better_solution(level) else par_solution(level))
}

pub fn run_all(edit game: Game, commands: [Command]) {
  for command in commands { game.run(command) }
}

// A new game, after these commands.
pub fn play(level: Level, commands: [Command]) -> Game {
  var game = Game(level.puzzle())
  run_all(edit game, commands)
  game
}

// The piles to split, largest first, so that the tray has a piece of this kind.
pub fn piles_to_split(kind: Kind, is_in_tray: fn(Kind) -> Bool) -> List<Kind> {
  var piles = List<Kind>(), pile = kind
  while not is_in_tray(pile) {
    pile.scale = larger(pile.scale) else panic("there's nothing left to split")
    piles.insert(0, pile)
  }

  piles
}

// Lays a piece from the tray, after whatever splits and merges a hint would ask for.
pub fn lay_from_tray(edit game: Game, piece: Piece) {
  on_mat = game.board.placed().size
  while supply(game.board, piece.kind) is some(step) {
    game.select(game.top_of(step.pile()))
    game.run(if step is :split(_) { :split } else { :merge })
    expect game.outcome is :split(_) | :merged(_, 0)
  }

  game.lay(game.top_of(piece.kind) else panic("the tray can't supply it"), piece)
  expect game.board.placed().size == on_mat + 1
}

// A game that has just these pieces on the mat.
pub fn game_with(level: Level, placed: [Piece]) -> Game {
  var game = Game(level.puzzle())
  for piece in placed { lay_from_tray(edit game, piece) }
  game
}

pub fn won_board(level: Level) -> Board { game_with(level, best_known(level)).board }

// A board as the page saves it.
pub fn saved_text(board: Board) -> Text { json.encode(Snapshot(board)) }
