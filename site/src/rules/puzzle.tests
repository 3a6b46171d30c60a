import ./lattice { Point }

const chair = Piece { kind: Kind { family: :chair, scale: :large } }

fn cut(piece: Piece) -> List<Piece> { (piece.quarters() else panic("too small")).map(part => part) }

// One whole chair, beside one that's cut into three medium and four small ones.
fn two_chairs() -> List<Piece> {
  mediums = cut(chair.moved(Point { x: 8 }))
  cut(mediums[0]) + [chair] + mediums[1..]
}

test "par is the number of splits that the solution took" {
  puzzle = Puzzle.solved_by(two_chairs()) else panic("it's a solution")
  expect puzzle.par() == 2 and puzzle.target.size == 96
  expect puzzle.start().stock == [:chair, :chair]
  expect puzzle.score(puzzle.start()) is none and puzzle.score(puzzle.solved) == 2
  expect [1, 2, 3].map(splits => puzzle.rate(splits)) == [:under_par, :par, :over_par]
}

test "pieces that overlap, or couldn't be cut from whole ones, are no solution" {
  expect Puzzle.solved_by([]) is none
  expect Puzzle.solved_by([chair, chair.moved(Point { x: 7 })]) is none
  expect Puzzle.solved_by(two_chairs()[1..]) is none
}

test "a puzzle has one lattice" {
  boat = Piece { kind: Kind { family: :boat, scale: :large } }
  expect Puzzle.solved_by([chair, boat]) is none
}
