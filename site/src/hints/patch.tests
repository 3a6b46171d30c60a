import ../rules/family { Family }
import ../rules/footprint { footprint }
import ../rules/lattice { Point }
import ../rules/levels { Level }
import ../rules/piece { Scale }
import ../testing/games { pieces }

fn kinds_of(family: Family) -> List<Kind> { Scale.all.map(scale => Kind { family, scale }) }

test "a cell's neighbors are those that share two of its corners" {
  lattice = each(Lattice.all)
  cell = each(lattice.cells_at(Point { x: -2, y: 1 }))
  var touching = Set<Cell>()
  for y in -4..4 {
    for x in -4..4 {
      for other in lattice.cells_at(Point { x, y }) {
        shared = lattice.corners(other).count(corner => lattice.corners(cell).has(corner))
        if shared == 2 { touching.add(other) }
      }
    }
  }

  expect Set.of(lattice.neighbors(cell)) == touching
}

test "cells that only meet at a corner are in different patches" {
  bare = pieces("chair S0@2,2 S0@2,4 S0@0,0").flat_map(piece => piece.cells())
  expect patches(:square, bare).map(patch => patch.size) == [3, 6]
}

test "each place is listed once, and a separate solver counted as many" {
  (level, count) = each((Level.duck, 408), (Level.star, 882), (Level.swan, 2427))
  puzzle = level.puzzle()
  places = places_in(puzzle.lattice, puzzle.target, kinds_of(puzzle.solved.stock[0]))
  expect places.size == count and Set.of(places.map(place => footprint(place.piece))).size == count
}

test "pruning keeps every piece of a solution, but only a few of the large ones" {
  puzzle = Level.hand.puzzle()
  var places = places_in(:square, puzzle.target, kinds_of(:mitten))
  expect places.count(place => place.piece.kind.scale == :large) == 38
  expect prune(edit places, puzzle.target.size) is none
  expect places.count(place => place.piece.kind.scale == :large) == 10
  kept = Set.of(places.map(place => footprint(place.piece)))
  expect puzzle.solved.placed().all(piece => kept.has(footprint(piece)))
}
