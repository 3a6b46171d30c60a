// Random positions to ask for hints in.
import random
import ../rules/coverage { cells_under }
import ../rules/family { Family }
import ../rules/piece { Kind, Piece, Scale }
import ../rules/puzzle { Puzzle }

pub fn area_in(pieces: [Piece], family: Family) -> Int {
  pieces.filter(piece => piece.kind.family == family).sum(piece => piece.kind.area())
}

// Takes pieces from a solution until no more than so many cells would be bare, nearest first.
pub fn with_hole(edit rng: random.Rng, solution: [Piece], most_bare: Int) -> List<Piece> {
  middle = solution[rng.below(solution.size)].pivot()
  var kept = List<Piece>(), bare = 0
  for piece in solution.sorted_by(piece => {
    piece.lattice().squared_length(piece.pivot().minus(middle))
  }) {
    if bare + piece.kind.area() <= most_bare { bare += piece.kind.area() } else { kept.push(piece) }
  }

  kept
}

// Adds a piece that the tray could supply, anywhere that it fits, if it finds such a place.
pub fn add_stray(edit rng: random.Rng, puzzle: Puzzle, edit placed: List<Piece>) {
  covered = Set.of(cells_under(placed))
  bare = puzzle.target.filter(cell => not covered.has(cell))
  if bare.is_empty() { return }
  facings = puzzle.lattice.facings()
  for _ in 0..100 {
    family = puzzle.solved.stock[rng.below(puzzle.solved.stock.size)]
    kind = Kind { family, scale: Scale.all[rng.below(3)] }
    shape = Piece { kind, facing: facings[rng.below(facings.size)] }
    piece = shape.moved(shape.cells()[0].step_to(bare[rng.below(bare.size)]) else continue)
    if area_in(placed, family) + kind.area() <= area_in(puzzle.solved.placed(), family)
        and piece.cells().all(cell => bare.has(cell)) {
      return placed.push(piece)
    }
  }
}
