// How well some pieces cover a target.
import ./lattice { Cell }
import ./piece { Piece }

pub data Coverage {
  // The target's cells that have no piece on them.
  bare: List<Cell>,
  // The cells that are covered more than once, or are covered and outside the target.
  faults: List<Cell>,
}

pub fn Coverage.is_win(self) -> Bool { @bare.is_empty() and @faults.is_empty() }

// Every cell of every piece, as many times as it's covered.
pub fn cells_under(pieces: [Piece]) -> List<Cell> {
  claim every cell: Cell {
    result.count(other => other == cell)
      == pieces.sum(piece => piece.cells().count(own => own == cell))
  }

  claim result.size == pieces.sum(piece => piece.kind.area())

  pieces.flat_map(piece => piece.cells())
}

// The rule for a win: every target cell is covered exactly once, and nothing else is covered.
pub spec fn covers_exactly(covered: [Cell], target: [Cell]) -> Bool {
  (every cell in target { covered.count(other => other == cell) == 1 })
    and (every cell in covered { target.has(cell) })
}

pub fn Coverage.new(covered: [Cell], target: [Cell]) -> Coverage {
  claim result.is_win() == covers_exactly(covered, target)
  claim every cell: Cell {
    result.bare.has(cell) == (target.has(cell) and not covered.has(cell))
  }

  claim every cell: Cell {
    result.faults.has(cell) == (covered.count(other => other == cell) > Int(target.has(cell)))
  }

  layers = count_layers(covered)
  wanted = Set.of(target)
  Coverage {
    bare: target.filter(cell => not layers.has(cell)),
    faults: layers.keys().filter(cell => layers.get(cell) != 1 or not wanted.has(cell)),
  }
}

fn count_layers(covered: [Cell]) -> Map<Cell, Int> {
  claim is_tally(result, covered)

  var layers = Map<Cell, Int>()
  for done, cell in covered {
    invariant is_tally(layers, covered[..done])

    layers.get_or_insert(cell, 0) += 1
  }

  layers
}

spec fn is_tally(layers: Map<Cell, Int>, covered: [Cell]) -> Bool {
  every cell: Cell {
    layers.has(cell) == covered.has(cell)
      and (layers.get(cell) else 0) == covered.count(other => other == cell)
  }
}
