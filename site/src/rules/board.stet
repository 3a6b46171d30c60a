// The pieces that a player owns, and the only ways to change them.
import ./coverage { cells_under }
import ./family { Family }
import ./lattice { Cell, Facing }
import ./piece { Kind, Piece, larger }
import ./tile { Tile }

// `stock` has the family of each large piece that the player started with. `splits` goes up with
// each split, and down with each merge.
pub type Board {
  pub readonly stock: List<Family> = [],
  pub readonly tiles: Map<Int, Tile> = Map(),
  pub readonly splits: Int = 0,
  next_id: Int = 0,
}
  // The total area, counted in the smallest cells, is always what it was at the start.
  claim @tiles.values().sum(tile_area) == @stock.sum(large_area)
  // So is the number of small pieces that everything could be cut into.
  claim @tiles.values().sum(tile_parts) == 16 * @stock.size
  // That's true of each family too, so no piece ever turns into another family's.
  claim every family: Family {
    @tiles.values().sum(tile => parts_of(family, tile))
      == 16 * @stock.count(dealt => dealt == family)
  }
  // The score depends only on the pieces that there are, and not on the moves that led to them.
  claim @tiles.size == @stock.size + 3 * @splits
  claim every id, _ in @tiles { id < @next_id }

fn tile_area(tile: Tile) -> Int { tile.kind().area() }
fn tile_parts(tile: Tile) -> Int { tile.kind().scale.parts }
fn large_area(family: Family) -> Int { 16 * family.cell_count }

spec fn parts_of(family: Family, tile: Tile) -> Int {
  if tile.piece.kind.family == family { tile.piece.kind.scale.parts } else { 0 }
}

// One large piece of each of these families, all in the tray.
pub fn Board.new(stock: [Family]) -> Board {
  claim result.stock == stock and result.splits == 0
  claim every _, tile in result.tiles { tile.piece.kind.scale == :large and not tile.is_placed }
  claim every _, tile in result.tiles { tile.piece.facing == Facing {} }

  var board = Board {}
  for family in stock { board.deal(family) }
  board
}

fn Board.deal(edit self, family: Family) {
  @stock.push(family)
  @tiles[@next_id] = Tile { piece: Piece { kind: Kind { family, scale: :large } } }
  @next_id += 1
}

pub fn Board.area(self) -> Int { @tiles.values().sum(tile_area) }

// However a player splits and merges, they can't earn a score below zero.
pub proof fn score_is_never_negative(board: Board) { claim board.splits >= 0 }

// Moves, turns or flips a tile so that it lies as `place` does. It stays the same kind.
pub fn Board.arrange(edit self, id: Int, place: Tile) {
  claim @area() == old @area() and @splits == old @splits and @stock == old @stock

  // That tile lies where it was asked to, and no other comes, goes or shifts.
  claim @tiles.has(id) == old @tiles.has(id)
  claim if old @tiles.get(id) is some(tile) { lies_as(@tiles[id], tile.piece.kind, place) }
  claim every other: Int { other == id or @tiles.get(other) == old @tiles.get(other) }

  kind = @tiles.get(id)?.kind() else return
  @tiles[id] = place.with_kind(kind)
}

// The tile is of this kind, and has the position and facing of `place`, on the mat or off it.
pub spec fn lies_as(tile: Tile, kind: Kind, place: Tile) -> Bool {
  tile.piece.kind == kind
    and tile.piece.at == place.piece.at
    and tile.piece.facing == place.piece.facing
    and tile.is_placed == place.is_placed
}

// The board as it would be with this tile in the tray.
pub fn Board.lifted(take self, id: Int) -> Board {
  @arrange(id, Tile { piece: @tile(id).piece })
  self
}

// Cuts a tile into four where it lies, and returns their ids.
pub fn Board.split(edit self, id: Int) -> [Int; 4]? {
  claim @area() == old @area() and @stock == old @stock
  claim (result is not none) == (old @tiles.get(id) is some(tile) and tile.kind().scale != :small)
  claim if result is none { identical(self, old self) } else { @splits == old @splits + 1 }
  claim every other, tile in old @tiles { other == id or @tiles.get(other) == tile }

  // The tile goes, and the board gains its four quarters and nothing else.
  claim if result is some(ids) {
    whole = (old @tiles)[id]
    whole.piece.quarters() is some(quarters) and every i in 0..4 {
      not old @tiles.has(ids[i])
        and @tiles.get(ids[i]) == Tile { piece: quarters[i], is_placed: whole.is_placed }
        and every j in 0..i { ids[j] != ids[i] }
    }
  }

  claim if result is some(ids) {
    every other: Int {
      @tiles.has(other) == (ids.has(other) or (other != id and old @tiles.has(other)))
    }
  }

  Tile { piece, is_placed } = copy (try @tiles.get(id))
  [a, b, c, d] = try piece.quarters()
  first = @next_id
  _ = @tiles.swap_remove(id)
  @tiles[first] = Tile { piece: a, is_placed }
  @tiles[first + 1] = Tile { piece: b, is_placed }
  @tiles[first + 2] = Tile { piece: c, is_placed }
  @tiles[first + 3] = Tile { piece: d, is_placed }
  @next_id += 4
  @splits += 1
  [first, first + 1, first + 2, first + 3]
}

// Joins four matching tiles into one of the next size, which lies as `place` does. Returns its id.
pub fn Board.merge(edit self, ids: [Int; 4], place: Tile) -> Int? {
  claim @area() == old @area() and @stock == old @stock
  claim (result is not none) == can_merge(old @tiles, ids)
  claim if result is none { identical(self, old self) } else { @splits == old @splits - 1 }
  claim every other, tile in old @tiles { ids.has(other) or @tiles.get(other) == tile }

  // The four go, and the board gains one of the next size and nothing else.
  claim if result is some(id) {
    part = (old @tiles)[ids[0]].piece.kind
    whole = @tiles[id].piece.kind
    not old @tiles.has(id)
      and whole.family == part.family
      and whole.scale.side == 2 * part.scale.side
      and lies_as(@tiles[id], whole, place)
  }

  claim if result is some(id) {
    every other: Int {
      @tiles.has(other) == (other == id or (old @tiles.has(other) and not ids.has(other)))
    }
  }

  [a, b, c, d] = ids
  if a == b or a == c or a == d or b == c or b == d or c == d { return none }
  kind = try @kind_of(a)
  if @kind_of(b) != kind or @kind_of(c) != kind or @kind_of(d) != kind { return none }
  scale = try larger(kind.scale)

  _ = @tiles.swap_remove(a)
  _ = @tiles.swap_remove(b)
  _ = @tiles.swap_remove(c)
  _ = @tiles.swap_remove(d)
  @tiles[@next_id] = place.with_kind(Kind { ..kind, scale })
  @next_id += 1
  @splits -= 1
  @next_id - 1
}

fn Board.kind_of(self, id: Int) -> Kind? { @tiles.get(id)?.kind() }

// Four different tiles can be merged if they're all of one kind, and aren't large.
pub spec fn can_merge(tiles: Map<Int, Tile>, ids: [Int; 4]) -> Bool {
  first = tiles.get(ids[0]) else return false
  first.kind().scale != :large and every i in 0..4 {
    tiles.get(ids[i])?.kind() == first.kind() and every j in 0..i { ids[j] != ids[i] }
  }
}

pub fn Board.tile(self, id: Int) -> Tile { @tiles.get(id) else panic("there's no such tile") }

// Every tile, by kind and then oldest first. That's all that a player can tell about a board.
pub fn Board.listed(self) -> List<Tile> {
  oldest_first = @ids_where(_ => true).map(id => @tile(id))
  oldest_first.sorted_by(tile => (Int(tile.kind().family), Int(tile.kind().scale)))
}

// The pieces that are on the mat.
pub fn Board.placed(self) -> List<Piece> {
  // Each is listed once for every tile that lies just so, and nothing from the tray is.
  claim every piece: Piece {
    result.count(other => other == piece)
      == @tiles.values().count(tile => tile.is_placed and tile.piece == piece)
  }

  @tiles.values().filter(tile => tile.is_placed).map(tile => tile.piece)
}

// How many layers of tiles lie on a cell of the mat.
pub spec fn Board.layers_on(self, cell: Cell) -> Int {
  @tiles.values()
    .sum(tile => if tile.is_placed { tile.piece.cells().count(own => own == cell) } else { 0 })
}

pub spec fn area_in_tray(tile: Tile) -> Int {
  if tile.is_placed { 0 } else { tile.kind().area() }
}

// Every cell under the pieces on the mat, as many times as it's covered.
pub fn Board.covered(self) -> List<Cell> {
  claim every cell: Cell { result.count(other => other == cell) == @layers_on(cell) }
  claim result.size == @area() - @tiles.values().sum(area_in_tray)

  cells_under(@placed())
}

// The ids of the tiles that pass a test, oldest first.
pub fn Board.ids_where(self, is_wanted: fn(Tile) -> Bool) -> List<Int> {
  claim every id: Int {
    result.has(id) == (@tiles.get(id) is some(tile) and is_wanted(tile))
  }

  claim every i in 0..result.size {
    every j in 0..i { result[j] < result[i] }
  }

  claim result.size == @tiles.values().count(tile => is_wanted(tile))

  var ids = List<Int>()
  for id, tile in @tiles {
    invariant every i in 0..ids.size {
      not _rest.has(ids[i]) and every j in 0..i { ids[j] != ids[i] }
    }

    if is_wanted(tile) { ids.push(id) }
  }

  ids.sorted()
}

pub fn Board.in_tray(self, kind: Kind) -> List<Int> {
  @ids_where(tile => tile.kind() == kind and not tile.is_placed)
}
