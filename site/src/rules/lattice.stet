// The two grids that pieces live on. Everything that decides a game is in whole numbers, and only
// a Spot, which is for drawing and pointing, has fractions.

// On the triangular lattice the y axis leans 30 degrees to the right. On both, y grows downward.
pub table Lattice | turns: Int | lean: F64 | row_height: F64 {
  square          | 4          | 0.0       | 1.0
  triangular      | 6          | 0.5       | 0.8660254037844386
}

// A crossing of the lattice's lines, or a step from one to another.
pub data Point { x: Int = 0, y: Int = 0 }

// The smallest square or triangle. It's named by its center, in sixths of a step, so that it can
// be turned and mirrored by the same sums as a Point.
pub data Cell { x: Int, y: Int }

// A place on the screen, where the side of a cell is 1.
pub data Spot { x: F64 = 0.0, y: F64 = 0.0 }

// A shape is first turned clockwise, and then mirrored from left to right if it's flipped.
pub data Facing { turns: Turns = 0, is_flipped: Bool = false }
pub type Turns = Int where 0 <= it < 6

const sixths = 6

pub fn Point.plus(self, step: Point) -> Point { Point { x: @x + step.x, y: @y + step.y } }
pub fn Point.minus(self, step: Point) -> Point { Point { x: @x - step.x, y: @y - step.y } }
pub fn Point.times(self, factor: Int) -> Point { Point { x: @x * factor, y: @y * factor } }

pub fn Spot.plus(self, other: Spot) -> Spot { Spot { x: @x + other.x, y: @y + other.y } }
pub fn Spot.minus(self, other: Spot) -> Spot { Spot { x: @x - other.x, y: @y - other.y } }

pub fn Spot.distance_to(self, other: Spot) -> F64 {
  gap = @minus(other)
  (gap.x * gap.x + gap.y * gap.y).sqrt()
}

pub fn Cell.moved(self, step: Point) -> Cell {
  Cell { x: @x + step.x * sixths, y: @y + step.y * sixths }
}

// The step that moves one cell onto another. There's none between triangles that point different
// ways.
pub fn Cell.step_to(self, other: Cell) -> Point? {
  step = Point { x: (other.x - @x) / sixths, y: (other.y - @y) / sixths }
  if @moved(step) == other { step } else { none }
}

pub fn Lattice.facings(self) -> List<Facing> {
  List.filled_by(@turns * 2, i => Facing { turns: i % @turns, is_flipped: i >= @turns })
}

// The facing of a shape that's given `first`, and then `second`.
pub fn Lattice.combine(self, first: Facing, second: Facing) -> Facing {
  // A mirror reverses any turn that's made after it.
  turns = if first.is_flipped { first.turns - second.turns } else { first.turns + second.turns }
  Facing { turns: turns.floor_mod(@turns), is_flipped: first.is_flipped != second.is_flipped }
}

// Turns and mirrors a point about the origin.
pub fn Lattice.face(self, point: Point, facing: Facing) -> Point {
  slant = if self == :triangular { 1 } else { 0 }
  var faced = point
  for _ in 0..facing.turns { faced = Point { x: -faced.y, y: faced.x + slant * faced.y } }
  if facing.is_flipped { faced.x = -faced.x - slant * faced.y }
  faced
}

pub fn Lattice.squared_length(self, step: Point) -> Int {
  step.x * step.x + step.y * step.y + if self == :triangular { step.x * step.y } else { 0 }
}

pub fn Lattice.face_cell(self, cell: Cell, facing: Facing) -> Cell {
  center = @face(Point { x: cell.x, y: cell.y }, facing)
  Cell { x: center.x, y: center.y }
}

// The square, or the two triangles, below and to the right of a point.
pub fn Lattice.cells_at(self, point: Point) -> List<Cell> {
  match self {
    :square => [Cell { x: 3, y: 3 }.moved(point)]
    :triangular => [Cell { x: 2, y: 2 }.moved(point), Cell { x: 4, y: 4 }.moved(point)]
  }
}

// A cell's corners, clockwise.
pub fn Lattice.corners(self, cell: Cell) -> List<Point> {
  origin = Point { x: cell.x.floor_div(sixths), y: cell.y.floor_div(sixths) }
  steps = match self {
    :square => points([(0, 0), (1, 0), (1, 1), (0, 1)])
    :triangular if cell.x.floor_mod(sixths) == 2 => points([(0, 0), (1, 0), (0, 1)])
    :triangular => points([(1, 0), (1, 1), (0, 1)])
  }

  steps.map(step => origin.plus(step))
}

// The cells that share a side with this one.
pub fn Lattice.neighbors(self, cell: Cell) -> List<Cell> {
  steps = match self {
    :square => points([(6, 0), (0, 6), (-6, 0), (0, -6)])
    :triangular if cell.x.floor_mod(sixths) == 2 => points([(2, 2), (-4, 2), (2, -4)])
    :triangular => points([(-2, -2), (4, -2), (-2, 4)])
  }

  steps.map(step => Cell { x: cell.x + step.x, y: cell.y + step.y })
}

pub fn points(pairs: [(Int, Int)]) -> List<Point> { pairs.map(((x, y)) => Point { x, y }) }

pub fn Lattice.spot(self, point: Point) -> Spot {
  Spot { x: F64(point.x) + F64(point.y) * @lean, y: F64(point.y) * @row_height }
}

pub fn Lattice.center(self, cell: Cell) -> Spot {
  enlarged = @spot(Point { x: cell.x, y: cell.y })
  Spot { x: enlarged.x / F64(sixths), y: enlarged.y / F64(sixths) }
}

// The nearest point of the nearest row.
pub fn Lattice.point_near(self, spot: Spot) -> Point {
  row = (spot.y / @row_height).round()
  Point { x: whole((spot.x - row * @lean).round()), y: whole(row) }
}

fn whole(number: F64) -> Int { number.to_int_clamped(-1_000_000, 1_000_000) }
