// Choosing the three pieces that a fourth is merged with.
import ../rules/board { Board, can_merge }
import ../rules/coverage { cells_under }
import ../rules/lattice { Cell }
import ../rules/piece { Kind, Piece, larger }
import ../rules/tile { Tile }

pub data Merger { ids: [Int; 4], result: Tile }

// If the piece and three neighbors already have the shape of a bigger one, they join where they
// lie. Otherwise the result goes to the tray, and the partners come from there if they can, and
// then from nearby on the mat.
pub fn plan_merge(board: Board, id: Int) -> Merger? {
  claim (result is not none) == has_partners(board, id)
  claim if result is some(merger) { merger.ids.has(id) and can_merge(board.tiles, merger.ids) }
  claim if result is some(merger) {
    is_next_size(merger.result.piece.kind, board.tiles[id].piece.kind)
  }

  // One that stays on the mat covers just the cells that the four did.
  claim if result is some(merger) and merger.result.is_placed { is_in_place(board, merger) }

  tile = try board.tiles.get(id)
  kind = Kind { ..tile.kind(), scale: try larger(tile.kind().scale) }
  if tile.is_placed and join_in_place(board, id, kind) is some(merger) { return merger }

  others = board.ids_where(other => other.kind() == tile.kind()).filter(other => other != id)
  [b, c, d, ..] = others.sorted_by(other => reluctance(board.tile(other), tile)) else return none
  Merger { ids: [id, b, c, d], result: Tile { piece: Piece { ..tile.piece, kind } } }
}

// The tile isn't large, and the board has at least three more like it.
pub spec fn has_partners(board: Board, id: Int) -> Bool {
  kind = board.tiles.get(id)?.piece.kind else return false
  kind.scale != :large and board.tiles.values().count(tile => tile.piece.kind == kind) >= 4
}

spec fn is_next_size(whole: Kind, part: Kind) -> Bool {
  whole.family == part.family and whole.scale.side == 2 * part.scale.side
}

spec fn is_in_place(board: Board, merger: Merger) -> Bool {
  (every id in merger.ids { board.tiles.get(id)?.is_placed == true }) and every cell: Cell {
    merger.result.piece.cells().has(cell) == any id in merger.ids {
      board.tiles.get(id) is some(tile) and tile.piece.cells().has(cell)
    }
  }
}

fn reluctance(partner: Tile, chosen: Tile) -> (Bool, Int) {
  gap = partner.piece.pivot().minus(chosen.piece.pivot())
  (partner.is_placed, chosen.piece.lattice().squared_length(gap))
}

// Boots and mittens can make a bigger one in more ways than the one that they're split by, so this
// looks for the shape, and not for the cuts.
fn join_in_place(board: Board, id: Int, kind: Kind) -> Merger? {
  proved require board.tiles.get(id) is some(tile) and tile.piece.kind.scale != :large
  claim if result is some(merger) { merger.ids.has(id) and can_merge(board.tiles, merger.ids) }
  claim if result is some(merger) {
    merger.result.piece.kind == kind and is_in_place(board, merger)
  }

  chosen = board.tile(id).piece
  matching = board.ids_where(tile => tile.is_placed and tile.kind() == chosen.kind)
  covered = cells_of(board, matching)
  for whole in pieces_over(chosen.cells()[0], kind, covered) {
    shape = Set.of(whole.cells())
    filling = fill(board, whole.cells(), id, matching) else continue
    parts = matching.filter(other => filling.has(other))
    if parts is [a, b, c, d] and parts.has(id) and cells_of(board, parts) == shape {
      return Merger { ids: [a, b, c, d], result: Tile { piece: whole, is_placed: true } }
    }
  }

  none
}

// Some tiles that fill a room exactly, starting with `first`. Others may be lying on top of them.
fn fill(board: Board, room: [Cell], first: Int, candidates: [Int]) -> List<Int>? {
  cells = board.tile(first).piece.cells()
  rest = room.filter(cell => not cells.has(cell))
  if rest.size + cells.size != room.size { return none }
  gap = rest.first() else return [first]
  for next in candidates {
    if board.tile(next).piece.cells().has(gap)
        and fill(board, rest, next, candidates) is some(ids) {
      return [first] + ids
    }
  }

  none
}

fn cells_of(board: Board, ids: [Int]) -> Set<Cell> {
  claim every cell: Cell {
    result.has(cell) == any id in ids {
      board.tiles.get(id) is some(tile) and tile.piece.cells().has(cell)
    }
  }

  Set.of(cells_under(ids.map(id => board.tile(id).piece)))
}

// Every piece of this kind that covers the anchor, and stays within the region.
fn pieces_over(anchor: Cell, kind: Kind, region: Set<Cell>) -> List<Piece> {
  claim every piece in result { piece.kind == kind }

  var found = List<Piece>()
  for facing in kind.family.lattice.facings() {
    cells = Piece { kind, facing }.cells()
    for own in cells {
      at = own.step_to(anchor) else continue
      if cells.all(cell => region.has(cell.moved(at))) { found.push(Piece { kind, facing, at }) }
    }
  }

  found
}
