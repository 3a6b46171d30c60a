// When a command can't be run. The page dims its button, and says why if it's asked for anyway.
import ../rules/board { Board }
import ../rules/piece { Piece }
import ../rules/tile { Tile, is_alike }
import ./command { Command }
import ./game { Game }
import ./merging { has_partners }

pub type Refusal =
  | nothing_selected
  | too_small
  | too_large
  | too_few(count: Int)
  | nothing_to_do
  | already_won

// Why a command can't be run now, if it can't.
pub fn refusal(game: Game, command: Command) -> Refusal? {
  claim if command == :split {
    (result is none) == (game.selected is some(id) and can_split(game.board, id))
  }

  claim if command == :merge {
    (result is none) == (game.selected is some(id) and has_partners(game.board, id))
  }

  claim if command == :undo { (result is none) == (game.history.past.size > 0) }
  claim if command == :redo { (result is none) == (game.history.future.size > 0) }
  claim if command == :start_over { (result is none) == can_start_over(game.board) }
  claim if command == :hint { (result is none) == (game.score() is none) }

  is_possible = match command {
    :hint if game.score() is not none => return :already_won
    :undo => game.history.can_undo()
    :redo => game.history.can_redo()
    :start_over => game.board.tiles.any((_, tile) => not tile.is_as_dealt())
    :select_next | :deselect | :hint => true
    else => return refusal_for_tile(game, command)
  }

  if is_possible { none } else { :nothing_to_do }
}

pub spec fn can_split(board: Board, id: Int) -> Bool {
  board.tiles.get(id) is some(tile) and tile.piece.kind.scale != :small
}

pub spec fn can_start_over(board: Board) -> Bool {
  any _, tile in board.tiles {
    tile.piece.kind.scale != :large
      or not is_alike(tile, Tile { piece: Piece { kind: tile.piece.kind } })
  }
}

fn refusal_for_tile(game: Game, command: Command) -> Refusal? {
  kind = game.selected_tile()?.kind() else return :nothing_selected
  matching = game.board.tiles.count((_, tile) => tile.kind() == kind)
  match command {
    :split if kind.scale == :small => :too_small
    :merge if kind.scale == :large => :too_large
    :merge if matching < 4 => :too_few(matching)
    else => none
  }
}
