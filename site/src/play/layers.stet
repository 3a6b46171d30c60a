// The order that the pieces on the mat are drawn in, which is also the order that a press goes by.
import ../rules/board { Board }
import ./game { Game }

// The placed tiles from the bottom up. Small ones lie on top, so that none can be buried, and so
// does one that a hint says to put back, if it couldn't be tapped otherwise.
pub fn layers(game: Game) -> List<Int> {
  claim every id: Int {
    result.has(id) == (game.board.tiles.get(id)?.is_placed == true)
  }

  ids = game.board
    .ids_where(tile => tile.is_placed)
    .sorted_by(id => -game.board.tile(id).kind().area())
  some(:put_back(marked, _)) = game.hint() else return ids
  if is_hidden(game.board, ids, marked) { ids.sorted_by(id => id == marked) } else { ids }
}

fn is_hidden(board: Board, stack: [Int], id: Int) -> Bool {
  depth = stack.find(id) else return false
  above = Set.of(stack[depth + 1..].flat_map(other => board.tile(other).piece.cells()))
  board.tile(id).piece.cells().all(cell => above.has(cell))
}
