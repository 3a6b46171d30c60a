import ../rules/levels { Level }

// Reads path data back into its loops.
pub fn loops_of(path: Str) -> List<List<Spot>> {
  loops = path.replace("M", "").split('Z').list().filter(part => part != "")
  loops.map(corners => corners.split(' ').list().map(spot_of))
}

pub fn spot_of(text: Str) -> Spot {
  (x, some(y)) = text.cut(',') else panic("a spot has a comma")
  Spot { x: x.to_float() else panic("no x"), y: y.to_float() else panic("no y") }
}

// The area inside a path, in cells. A hole runs the other way round, and so is taken off.
pub fn area_of(path: Str, lattice: Lattice) -> Int {
  var doubled = 0.0
  for corners in loops_of(path) {
    for i, from in corners {
      to = corners[(i + 1) % corners.size]
      doubled += from.x * to.y - to.x * from.y
    }
  }

  cell = if lattice == :square { 1.0 } else { 0.4330127 }
  (doubled / 2.0 / cell).abs().round().to_int_clamped(0, 10_000)
}

test "each silhouette is drawn with the area of its cells" {
  for level in Level.all {
    puzzle = level.puzzle()
    expect area_of(region(puzzle.lattice, puzzle.target), puzzle.lattice) == puzzle.target.size
  }
}

test "the key has a loop for its edge and one for its hole" {
  expect loops_of(region(:square, Level.door_key.puzzle().target)).size == 2
}

expect region(:triangular, []) == ""
