// One shape, at one size, lying somewhere on its lattice.
import ./family { Family, Quarter }
import ./lattice { Cell, Facing, Lattice, Point, Spot }

// `parts` is how many small pieces one of this size can be cut into.
pub table Scale | side: Int | parts: Int {
  large         | 4         | 16
  medium        | 2         | 4
  small         | 1         | 1
}

pub table smaller(scale: Scale) -> Scale? {
  :large  => :medium
  :medium => :small
  :small  => none
}

pub table larger(scale: Scale) -> Scale? {
  :large  => none
  :medium => :large
  :small  => :medium
}

// Pieces match if they're of the same kind, whichever way they face.
pub data Kind { family: Family, scale: Scale }

// The area, counted in the smallest cells.
pub fn Kind.area(self) -> Int { @family.cell_count * @scale.parts }

pub data Piece { kind: Kind, facing: Facing = Facing {}, at: Point = Point {} }

pub fn Piece.lattice(self) -> Lattice { @kind.family.lattice }

pub fn Piece.moved(self, step: Point) -> Piece { Piece { ..self, at: @at.plus(step) } }

pub fn Piece.outline(self) -> List<Point> {
  @kind.family.outline().map(corner => @locate(corner.times(@kind.scale.side)))
}

// Where a point of the piece's own drawing lies on the lattice.
fn Piece.locate(self, point: Point) -> Point { @at.plus(@lattice().face(point, @facing)) }

// The four copies that this piece splits into, each where it lies. A small piece has none.
pub fn Piece.quarters(self) -> [Piece; 4]? {
  claim (result is none) == (@kind.scale == :small)
  claim if result is some(parts) {
    every part in parts {
      part.kind.family == @kind.family
        and larger(part.kind.scale) == @kind.scale
        and 2 * part.kind.scale.side == @kind.scale.side
    }
  }

  scale = try smaller(@kind.scale)
  [a, b, c, d] = @kind.family.quarters()
  [@cut(a, scale), @cut(b, scale), @cut(c, scale), @cut(d, scale)]
}

fn Piece.cut(self, quarter: Quarter, scale: Scale) -> Piece {
  Piece {
    kind: Kind { ..@kind, scale },
    facing: @lattice().combine(quarter.facing, @facing),
    at: @locate(quarter.at.times(scale.side)),
  }
}

// The cells that the piece covers.
pub fn Piece.cells(self) -> List<Cell> {
  claim result.size == @kind.area()
  decreases @kind.scale.side

  if @quarters() is some([a, b, c, d]) { return a.cells() + b.cells() + c.cells() + d.cells() }
  centers = @kind.family.cell_centers()
  centers.map(((x, y)) => @lattice().face_cell(Cell { x, y }, @facing).moved(@at))
}

// The lattice point nearest to the piece's middle. It stays still as the piece is turned or
// flipped, so a piece that's turned all the way round ends where it began.
pub fn Piece.pivot(self) -> Point { @locate(middle_of(@kind)) }

fn middle_of(kind: Kind) -> Point {
  lattice = kind.family.lattice
  corners = Piece { kind }.outline().map(corner => lattice.spot(corner))
  var total = Spot {}
  for corner in corners { total = total.plus(corner) }
  count = F64(corners.size)
  lattice.point_near(Spot { x: total.x / count, y: total.y / count })
}

pub fn Piece.centered_on(self, point: Point) -> Piece {
  claim result.pivot() == point and result.kind == @kind and result.facing == @facing

  @moved(point.minus(@pivot()))
}

// Turns the piece clockwise by this many of its lattice's steps.
pub fn Piece.turned(self, steps: Int) -> Piece {
  @refaced(Facing { turns: steps.floor_mod(@lattice().turns) })
}

// Mirrors the piece from left to right.
pub fn Piece.flipped(self) -> Piece { @refaced(Facing { is_flipped: true }) }

fn Piece.refaced(self, change: Facing) -> Piece {
  claim result.pivot() == @pivot() and result.kind == @kind

  Piece { ..self, facing: @lattice().combine(@facing, change) }.centered_on(@pivot())
}

// Whether a spot is inside the outline, by counting the edges that a ray from it crosses.
pub fn Piece.contains(self, spot: Spot) -> Bool {
  corners = @outline().map(corner => @lattice().spot(corner))
  var is_inside = false
  for i, from in corners {
    to = corners[(i + 1) % corners.size]
    if (from.y > spot.y) == (to.y > spot.y) { continue }
    crossing = from.x + (spot.y - from.y) * (to.x - from.x) / (to.y - from.y)
    if spot.x < crossing { is_inside = not is_inside }
  }

  is_inside
}
