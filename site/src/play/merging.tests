import ../rules/coverage { Coverage }
import ../rules/family { Family }
import ../rules/lattice { Point }
import ../rules/piece { Scale }
import ../testing/games { pieces }

// Eight medium pieces, with ids 2 to 9, of which the first few are placed.
fn eight_mediums(placed: [Piece]) -> Board {
  var board = Board(List.filled(2, placed[0].kind.family))
  _ = board.split(0)
  _ = board.split(1)
  for i, piece in placed { board.arrange(2 + i, Tile { piece, is_placed: true }) }
  board
}

fn boots(placed: Str) -> Board { eight_mediums(pieces("boot {placed}")) }

test "four that make a bigger one join where they lie, however they make it" {
  board = boots(each("M0@0,2 M1@6,8 M2@4,6 M3@2,12", "M0f@4,2 M1f@2,8 M2f@0,6 M3f@6,12"))
  whole = Tile { piece: pieces("boot L0@0,0")[0], is_placed: true }
  expect plan_merge(board, each(2..6)) == Merger { ids: [2, 3, 4, 5], result: whole }
}

test "if four can't join in place, partners come from the tray first, and then from nearby" {
  merger = plan_merge(boots("M0@0,0 M0@50,0 M0@10,0 M0@40,0 M0@30,0 M0@20,0"), 2)
  expect merger?.ids.sorted() == [2, 4, 8, 9] and merger?.result.is_placed == false
}

test "nearby means as it looks, though the triangular lattice leans" {
  // The fourth is 6 away, and the fifth nearly 7.
  boats = pieces("boat M0@0,0 M0@5,0 M0@-5,0 M0@6,-6 M0@4,4 M0@20,0 M0@30,0 M0@40,0")
  expect plan_merge(eight_mediums(boats), 2)?.ids.sorted() == [2, 3, 4, 5]
}

test "no piece is lifted for a merge while a nearer one is left" (places: [(i8, i8); 8]) {
  piece = Piece { kind: Kind { family: each(Family.all), scale: :medium } }
  board = eight_mediums(places.map(((x, y)) => piece.moved(Point { x, y })))
  merger = plan_merge(board, 2) else panic("eight are enough")
  if merger.result.is_placed { return }
  for taken in merger.ids {
    for left in board.tiles.keys().filter(id => not merger.ids.has(id)) {
      expect drawn_distance(board, 2, taken) < drawn_distance(board, 2, left) + 0.000001
    }
  }
}

fn drawn_distance(board: Board, one: Int, another: Int) -> F64 {
  (from, to) = (board.tile(one).piece, board.tile(another).piece)
  from.lattice().spot(from.pivot()).distance_to(to.lattice().spot(to.pivot()))
}

test "three aren't enough" {
  var board = Board([:boot])
  _ = board.split(0)
  _ = board.split(1)
  expect plan_merge(board, 2) is none
}

// A board that has just these pieces on the mat, and the ids that they got.
fn laid_out(placed: [Piece]) -> (Board, List<Int>) {
  var board = Board(placed.map(piece => piece.kind.family)), ids = List<Int>()
  for i, piece in placed {
    var id = i
    while board.tile(id).kind() != piece.kind { id = (board.split(id) else panic("too small"))[0] }
    board.arrange(id, Tile { piece, is_placed: true })
    ids.push(id)
  }

  (board, ids)
}

fn quarters_of(whole: Piece) -> [Piece; 4] { whole.quarters() else panic("too small") }

// Every piece of the next size down that lies inside this one, found by trying each place.
fn pieces_inside(whole: Piece) -> List<Piece> {
  kind = quarters_of(whole)[0].kind
  shape = Set.of(whole.cells())
  var inside = List<Piece>()
  for facing in whole.lattice().facings() {
    cells = Piece { kind, facing }.cells()
    for y in -24..=24 {
      for x in -24..=24 {
        at = whole.at.plus(Point { x, y })
        if cells.all(cell => shape.has(cell.moved(at))) { inside.push(Piece { kind, facing, at }) }
      }
    }
  }

  inside
}

// Every way to make a piece from four of the next size down.
fn tilings(whole: Piece) -> List<List<Piece>> {
  inside = pieces_inside(whole)
  var found: List<List<Piece>> = [[]]
  for _ in 0..4 {
    found = found.flat_map(laid => {
      taken = cells_under(laid)
      gap = whole.cells().first_where(cell => not taken.has(cell)) else panic("it's full")
      over_gap = inside.filter(part => part.cells().has(gap))
      over_gap
        .filter(part => not part.cells().any(cell => taken.has(cell)))
        .map(part => laid + [part])
    })
  }

  found
}

// Whether merging this tile gives a piece on the mat that covers just what `whole` does.
fn joins_into(board: Board, id: Int, whole: Piece) -> Bool {
  merger = plan_merge(board, id) else return false
  parts = merger.ids.map(part => board.tile(part).piece)
  merger.result.is_placed
    and merger.ids.has(id)
    and merger.result.kind() == whole.kind
    and Set.of(merger.result.piece.cells()) == Set.of(whole.cells())
    and Set.of(cells_under(parts)) == Set.of(whole.cells())
}

fn any_whole() -> Piece {
  kind = Kind { family: each(Family.all), scale: each(Scale.large, Scale.medium) }
  Piece { kind, facing: each(kind.family.lattice.facings()), at: Point { x: 3, y: -7 } }
}

test "every family joins in place, at both sizes, facing any way, however it's tiled" {
  whole = any_whole()
  ways = tilings(whole)
  expect ways.any(parts => quarters_of(whole).all(quarter => parts.has(quarter)))
  for parts in ways {
    (board, ids) = laid_out(parts)
    for id in ids { expect joins_into(board, id, whole) }
  }
}

test "four still join in place if a fifth like them lies on top" {
  whole = any_whole()
  for stray in pieces_inside(whole) {
    (board, ids) = laid_out([stray] + quarters_of(whole))
    for id in ids[1..] { expect joins_into(board, id, whole) }
  }
}

test "pieces of other kinds are left out of a join, even if they lie on it" {
  others = "boot S0@0,0 L0@0,0 mitten M0@0,2"
  (board, ids) = laid_out(pieces("{others} boot M0@0,2 M1@6,8 M2@4,6 M3@2,12"))
  expect plan_merge(board, each(ids[3..]))?.ids == ids[3..]
}

test "four that overlap, leave a gap or have one in the tray don't join in place" {
  whole = any_whole()
  [a, b, c, d] = quarters_of(whole)
  for last in [c, d.moved(Point { x: 30 })] {
    (board, ids) = laid_out([a, b, c, last])
    expect plan_merge(board, ids[0])?.result.is_placed == false
  }

  (board, ids) = laid_out([a, b, c, d])
  for id in ids {
    expect plan_merge(board.lifted(ids[3]), id)?.result.is_placed == false
  }
}

test "on a full mat, a join takes only the four under the new piece, and covers the same cells" {
  whole = any_whole()
  if whole.kind.scale != :large { return }
  (board, ids) =
    laid_out(quarters_of(whole).flat_map(medium => quarters_of(medium).map(part => part)))
  for id in ids {
    merger = plan_merge(board, id) else panic("sixteen are enough")
    var after = copy board
    expect merger.ids.has(id) and after.merge(merger.ids, merger.result) is not none
    expect Coverage(after.covered(), whole.cells()).is_win()
  }
}
