// The five shapes, and how each is cut into four copies of itself.
import ./lattice { Facing, Lattice, Point, Turns, points }

// `cell_count` is the area of the family's smallest piece.
pub table Family | lattice: Lattice | cell_count: Int | plural: Str {
  chair          | :square          | 3               | "chairs"
  boat           | :triangular      | 3               | "boats"
  boot           | :square          | 4               | "boots"
  mitten         | :square          | 5               | "mittens"
  sphinx         | :triangular      | 6               | "sphinxes"
}

// The corners of the smallest piece, clockwise.
pub fn Family.outline(self) -> List<Point> {
  match self {
    :chair => points([(0, 0), (1, 0), (1, 1), (2, 1), (2, 2), (0, 2)])
    :boat => points([(0, 0), (2, 0), (1, 1), (0, 1)])
    :boot => points([(0, 0), (1, 0), (1, 2), (2, 2), (2, 3), (0, 3)])
    :mitten => points([(0, 0), (1, 0), (1, 1), (2, 1), (2, 3), (0, 3)])
    :sphinx => points([(2, 0), (2, 1), (3, 1), (3, 2), (0, 2)])
  }
}

// The centers of the cells inside that outline, in sixths of a step.
pub fn Family.cell_centers(self) -> List<(Int, Int)> {
  claim result.size == @cell_count

  match self {
    :chair => [(3, 3), (3, 9), (9, 9)]
    :boat => [(2, 2), (4, 4), (8, 2)]
    :boot => [(3, 3), (3, 9), (3, 15), (9, 15)]
    :mitten => [(3, 3), (3, 9), (9, 9), (3, 15), (9, 15)]
    :sphinx => [(10, 4), (4, 10), (8, 8), (10, 10), (14, 8), (16, 10)]
  }
}

// Where one of the four copies lies, in a piece whose sides are twice as long as its own.
pub data Quarter { at: Point, facing: Facing }

pub fn Family.quarters(self) -> [Quarter; 4] {
  match self {
    :chair => [turned(0, 2, 0), turned(1, 1, 0), turned(2, 0, 1), turned(2, 4, 3)]
    :boat => [turned(1, 0, 0), turned(4, 0, 2), turned(2, 2, 3), turned(0, 2, 4)]
    :boot => [turned(0, 1, 0), turned(3, 4, 1), turned(2, 3, 2), turned(1, 6, 3)]
    :mitten => [turned(0, 3, 0), turned(4, 2, 1), flipped(4, 3, 0), flipped(0, 3, 2)]
    :sphinx => [turned(6, 0, 2), flipped(8, 2, 0), flipped(5, 2, 0), flipped(1, 4, 3)]
  }
}

fn turned(x: Int, y: Int, turns: Turns) -> Quarter {
  Quarter { at: Point { x, y }, facing: Facing { turns } }
}

fn flipped(x: Int, y: Int, turns: Turns) -> Quarter {
  Quarter { at: Point { x, y }, facing: Facing { turns, is_flipped: true } }
}
