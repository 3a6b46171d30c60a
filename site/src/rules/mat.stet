// The square that a silhouette is centered in, and that pieces can be left on.
import ./lattice { Cell, Lattice, Spot }
import ./piece { Piece }

const margin = 2.0

pub data Mat { lattice: Lattice, center: Spot, side: F64 }

pub fn Mat.around(lattice: Lattice, cells: [Cell]) -> Mat {
  Mat.enclosing(lattice, cells.map(cell => lattice.center(cell)), margin)
}

pub fn Mat.enclosing(lattice: Lattice, spots: [Spot], border: F64) -> Mat {
  var low = spots.first() else Spot {}
  var high = low
  for spot in spots {
    low = Spot { x: min(low.x, spot.x), y: min(low.y, spot.y) }
    high = Spot { x: max(high.x, spot.x), y: max(high.y, spot.y) }
  }

  Mat {
    lattice,
    center: Spot { x: (low.x + high.x) / 2.0, y: (low.y + high.y) / 2.0 },
    side: max(high.x - low.x, high.y - low.y) + 2.0 * border,
  }
}

// The spot that's these fractions of the way across and down.
pub fn Mat.spot_at(self, across: F64, down: F64) -> Spot {
  @center.plus(Spot { x: (across - 0.5) * @side, y: (down - 0.5) * @side })
}

pub fn Mat.contains(self, spot: Spot) -> Bool {
  offset = spot.minus(@center)
  max(offset.x.abs(), offset.y.abs()) <= @side / 2.0
}

// A piece may hang over the edge, as long as its middle doesn't.
pub fn Mat.holds(self, piece: Piece) -> Bool { @contains(@lattice.spot(piece.pivot())) }

test "a mat is a square around the middle of its cells" {
  mat = Mat.around(:square, [Cell { x: 3, y: 3 }, Cell { x: 63, y: 15 }])
  expect mat.spot_at(0.0, 0.0) == Spot { x: -1.5, y: -5.5 } and mat.side == 14.0
  expect mat.contains(Spot { x: 12.0, y: 8.0 }) and not mat.contains(Spot { x: 5.0, y: 9.0 })
}
