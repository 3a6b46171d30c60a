// A hint that's been asked for, and how long it lasts.
import ../rules/board { Board }
import ../rules/footprint { footprint }
import ../rules/piece { Piece }
import ./hint { Hint }
import ./supply { Supply, supply }

// `board` is the one that it was asked on. There's no answer while that's being worked out.
pub data Question { board: Board, answer: Hint? = none }

// An outline stays while one new piece is brought to it. Anything else goes at the first change.
pub fn Question.stands_on(self, board: Board) -> Bool {
  some(:lay(wanted, _)) = @answer else return board == @board
  laid = @laid_since(board)
  @board.tiles.all((id, tile) => not tile.is_placed or board.tiles.get(id) == tile)
    and laid.size <= 1
    and laid.all(piece => footprint(piece) != footprint(wanted))
}

fn Question.laid_since(self, board: Board) -> List<Piece> {
  ids = board
    .ids_where(tile => tile.is_placed)
    .filter(id => @board.tiles.get(id)?.is_placed != true)
  ids.map(id => board.tile(id).piece)
}

// The pile to mark now. There's none once the right kind of piece is on its way to the outline.
pub fn Question.supply_on(self, board: Board) -> Supply? {
  some(:lay(wanted, _)) = @answer else return none
  if @laid_since(board).any(piece => piece.kind == wanted.kind) { return none }
  supply(board, wanted.kind)
}
