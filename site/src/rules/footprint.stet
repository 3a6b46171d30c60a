// When two pieces look the same. A chair or a boat does in two of its facings, so pieces are
// compared by their cells: by `footprint` where they lie, and by `shape_of` if that doesn't matter.
import ./lattice { Cell, Facing }
import ./piece { Kind, Piece }

// The cells that a piece covers, row by row.
pub fn footprint(piece: Piece) -> List<Cell> { in_order(piece.cells()) }

// The footprint, slid so that its first cell is at the origin.
pub fn shape_of(kind: Kind, facing: Facing) -> List<Cell> {
  cells = footprint(Piece { kind, facing })
  cells.map(cell => Cell { x: cell.x - cells[0].x, y: cell.y - cells[0].y })
}

// Each cell once, row by row.
pub fn in_order(cells: [Cell]) -> List<Cell> {
  claim is_in_order(result)
  claim every cell: Cell { result.has(cell) == cells.has(cell) }

  var ordered = cells.sorted_by(cell => (cell.y, cell.x))
  ordered.dedup()
  ordered
}

// The next two claims say what it means for two footprints, or two shapes, to be equal. The rest of
// the file is their proof.
pub fn have_one_footprint(one: Piece, other: Piece) -> Bool {
  claim result == slides_onto(one.cells(), other.cells(), 0, 0)

  is_same = footprint(one) == footprint(other)
  proof slides_in_order(one.cells(), other.cells(), 0, 0)
  is_same
}

pub fn have_one_shape(kind: Kind, one: Facing, other: Facing) -> Bool {
  spec own = Piece { kind, facing: one }.cells()
  spec others = Piece { kind, facing: other }.cells()
  claim result == any x: i128 {
    any y: i128 { slides_onto(own, others, x, y) }
  }

  is_same = shape_of(kind, one) == shape_of(kind, other)
  proof first_cells_line_up(own, others)
  is_same
}

// Sliding by x and y takes `own` onto `others`, with none left over. The gap between two Ints may
// not fit in one, so a claim that's about any slide counts it in i128s.
pub spec fn slides_onto(own: [Cell], others: [Cell], x: Int, y: Int) -> Bool {
  (every from in own {
    any to in others { to.x == from.x + x and to.y == from.y + y }
  })
    and every to in others {
      any from in own { to.x == from.x + x and to.y == from.y + y }
    }
}

spec fn is_in_order(cells: [Cell]) -> Bool {
  every i in 0..cells.size {
    every j in 0..i {
      cells[j].y < cells[i].y or (cells[j].y == cells[i].y and cells[j].x < cells[i].x)
    }
  }
}

spec fn is_slid(own: [Cell], others: [Cell], x: Int, y: Int) -> Bool {
  own.size == others.size
    and every i in 0..own.size { others[i].x == own[i].x + x and others[i].y == own[i].y + y }
}

// If any slide takes one onto the other, it's the one that lines up their first cells.
proof fn first_cells_line_up(own: [Cell], others: [Cell]) {
  require not own.is_empty(), not others.is_empty()

  spec from = in_order(own)
  spec to = in_order(others)
  claim is_slid(from, to, to[0].x - from[0].x, to[0].y - from[0].y) == any x: i128 {
    any y: i128 { slides_onto(own, others, x, y) }
  }

  slides_in_order(own, others, to[0].x - from[0].x, to[0].y - from[0].y)
}

proof fn slides_in_order(own: [Cell], others: [Cell], x: Int, y: Int) {
  claim slides_onto(own, others, x, y) == is_slid(in_order(own), in_order(others), x, y)

  prove slides_onto(own, others, x, y) == slides_onto(in_order(own), in_order(others), x, y)

  slide_keeps_order(in_order(own), in_order(others), x, y)
}

// A slide takes the first cell to the first, the second to the second, and so on.
proof fn slide_keeps_order(own: [Cell], others: [Cell], x: Int, y: Int) {
  require is_in_order(own), is_in_order(others)

  claim slides_onto(own, others, x, y) == is_slid(own, others, x, y)

  if own.size > 0 and slides_onto(own, others, x, y) {
    slide_keeps_order(own[1..], others[1..], x, y)
  }
}
