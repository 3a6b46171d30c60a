import ./lattice { points }

// Every family at every size, facing every way.
fn every_piece() -> List<Piece> {
  var pieces = List<Piece>()
  for family in Family.all {
    for scale in Scale.all {
      for facing in family.lattice.facings() {
        pieces.push(Piece { kind: Kind { family, scale }, facing, at: Point { x: 3, y: -2 } })
      }
    }
  }

  pieces
}

fn in_order(cells: [Cell]) -> List<Cell> { cells.sorted_by(cell => (cell.y, cell.x)) }

// This goes by the outline alone, where `cells` goes by the cuts.
fn cells_inside_outline(piece: Piece) -> List<Cell> {
  pivot = piece.pivot()
  var nearby = List<Cell>()
  for y in -10..10 {
    for x in -10..10 {
      nearby.extend(piece.lattice().cells_at(pivot.plus(Point { x, y })))
    }
  }

  nearby.filter(cell => piece.contains(piece.lattice().center(cell)))
}

expect every_piece().size == 3 * (3 * 8 + 2 * 12)

test "a piece covers just the cells inside its outline, once each" {
  for piece in every_piece() {
    expect in_order(piece.cells()) == in_order(cells_inside_outline(piece))
  }
}

test "the outlines of the four copies fill the outline that they were cut from" {
  for piece in every_piece() {
    parts = piece.quarters() else continue
    expect in_order(parts.flat_map(cells_inside_outline)) == in_order(cells_inside_outline(piece))
  }
}

test "a full circle, a turn and its opposite, or two flips bring a piece back" {
  for piece in every_piece() {
    var spun = piece
    for _ in 0..piece.lattice().turns { spun = spun.turned(1) }
    expect spun == piece
    expect piece.turned(1).turned(-1) == piece
    expect piece.flipped().flipped() == piece
  }
}

test "a turn is clockwise and a flip is left to right, even for a flipped piece" {
  chair = Piece { kind: Kind { family: :chair, scale: :small } }
  expect chair.turned(1).outline() == points([(2, 0), (2, 1), (1, 1), (1, 2), (0, 2), (0, 0)])
  expect chair.flipped().outline() == points([(2, 0), (1, 0), (1, 1), (0, 1), (0, 2), (2, 2)])
  expect chair.flipped().turned(1).outline()[0] == Point { x: 2, y: 2 }
  expect chair.turned(1).flipped().outline()[0] == Point { x: 0, y: 0 }
}
