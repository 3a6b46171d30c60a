import ./lattice { Cell }
import ./piece { Kind, Piece, Scale }
import ./records { better_solution }

test "each level has the area and the par that a separate solver found for it" {
  puzzles = Level.all.map(level => level.puzzle())
  expect puzzles.map(puzzle => puzzle.target.size)
    == [96, 144, 192, 192, 192, 240, 192, 256, 256, 240, 240, 400, 384, 384, 288, 528]
  expect puzzles.map(puzzle => puzzle.par()) == [3, 9, 8, 3, 4, 5, 3, 4, 10, 7, 10, 9, 5, 7, 6, 25]
}

fn can_be_beaten(level: Level) -> Bool { level.record < level.puzzle().par() }

test "each level's record is par, or else a better solution's from the same starting pieces" {
  for level in Level.all {
    expect (level.record == level.puzzle().par()) == (better_solution(level) is none)
    pieces = read_pieces(better_solution(level) else continue) else panic("it can't be read")
    better = Puzzle.solved_by(pieces) else panic("it can't be played")
    puzzle = level.puzzle()
    expect better.solved.stock == puzzle.solved.stock
    expect puzzle.score(better.solved).map(splits => puzzle.rate(splits)) == :under_par
    expect puzzle.score(better.solved) == level.record
  }
}

fn in_order(cells: [Cell]) -> List<Cell> { cells.sorted_by(cell => (cell.y, cell.x)) }

// Every different way that a piece can lie in the target, listed under its first cell.
fn places_in(target: [Cell], family: Family) -> Map<Cell, Set<(Scale, List<Cell>)>> {
  room = Set.of(target)
  var places = Map<Cell, Set<(Scale, List<Cell>)>>()
  for scale in Scale.all {
    for facing in family.lattice.facings() {
      shape = in_order(Piece { kind: Kind { family, scale }, facing }.cells())
      for first in target {
        step = shape[0].step_to(first) else continue
        cells = shape.map(cell => cell.moved(step))
        if cells.all(cell => room.has(cell)) {
          places.get_or_insert(first, Set()).add((scale, cells))
        }
      }
    }
  }

  places
}

// Tries every way to cover the first bare cell. `left` counts the pieces of each scale.
fn can_fill(bare: [Cell], places: Map<Cell, Set<(Scale, List<Cell>)>>, left: [Int; 3]) -> Bool {
  gap = bare.first() else return true
  room = Set.of(bare)
  for (scale, cells) in (places.get(gap) else return false) {
    if left[Int(scale)] == 0 or not cells.all(cell => room.has(cell)) { continue }
    var rest = left
    rest[Int(scale)] -= 1
    if can_fill(bare.filter(cell => not cells.has(cell)), places, rest) { return true }
  }

  false
}

test "a search of every way finds none under par, just where the page doesn't promise one" {
  level = each(Level.all.filter(level => not can_be_beaten(level)) + [Level.sailboat])
  puzzle = level.puzzle()
  stock = puzzle.solved.stock
  places = places_in(puzzle.target, stock[0])
  var is_found = false
  for large_splits in 0..=min(stock.size, puzzle.par() - 1) {
    for medium_splits in 0..=min(4 * large_splits, puzzle.par() - 1 - large_splits) {
      counts = [stock.size - large_splits, 4 * large_splits - medium_splits, 4 * medium_splits]
      is_found = is_found or can_fill(in_order(puzzle.target), places, counts)
    }
  }

  expect is_found == can_be_beaten(level)
}

test "a level is dealt its chapter's family, and its solution leaves nothing in the tray" {
  for level in Level.all {
    solved = level.puzzle().solved
    expect level.chapter is none or solved.stock.all(family => family == level.chapter)
    expect solved.placed().size == solved.tiles.size
  }
}
