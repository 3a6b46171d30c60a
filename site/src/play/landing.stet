// Where a piece comes to rest when it's let go.
import ../rules/lattice { Cell, Point, Spot }
import ../rules/piece { Piece }

// A piece slides up to this many cells, if that takes it to a place where it fits.
const pull = 1.1

// `spot` is where the piece's pivot is being held.
pub fn landing(piece: Piece, spot: Spot, free: Set<Cell>) -> Piece {
  lattice = piece.lattice()
  nearest = lattice.point_near(spot)
  var best = nearest, shortest = pull
  for y in -1..=1 {
    for x in -2..=2 {
      point = nearest.plus(Point { x, y })
      distance = lattice.spot(point).distance_to(spot)
      if distance < shortest and fits(piece.centered_on(point), free) {
        best = point
        shortest = distance
      }
    }
  }

  piece.centered_on(best)
}

pub fn fits(piece: Piece, free: Set<Cell>) -> Bool { piece.cells().all(cell => free.has(cell)) }
