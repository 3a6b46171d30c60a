import random
import ../rules/levels { Level }
import ../rules/puzzle { Puzzle }
import ../testing/games { best_known }
import ./positions { add_stray, area_in, with_hole }

// The score of what was found, which has to be a real win.
fn score_of(puzzle: Puzzle, placed: [Piece], finding: Finding) -> Int? {
  :finished_by(missing) = finding else return none
  played = Puzzle.solved_by(placed + missing) else panic("it can't be played")
  expect played.solved.stock == puzzle.solved.stock
  puzzle.score(played.solved) else panic("it doesn't win")
}

// The slow model: every piece that the tray has the area for, every way, on the first bare cell.
fn fewest_pieces(puzzle: Puzzle, placed: [Piece], bare: [Cell]) -> Int? {
  gap = bare.min_by(cell => (cell.y, cell.x)) else return placed.size
  var scores = List<Int>(), tried = Set<List<Cell>>()
  for family in Set.of(puzzle.solved.stock) {
    spare = area_in(puzzle.solved.placed(), family) - area_in(placed, family)
    for kind in Scale.all.map(scale => Kind { family, scale }) {
      if kind.area() > spare { continue }
      for facing in puzzle.lattice.facings() {
        shape = Piece { kind, facing }
        first = shape.cells().min_by(cell => (cell.y, cell.x)) else panic("it has cells")
        piece = shape.moved(first.step_to(gap) else continue)
        cells = piece.cells().sorted_by(cell => (cell.y, cell.x))
        if not cells.all(cell => bare.has(cell)) or not tried.add(cells) { continue }
        rest = bare.filter(cell => not cells.has(cell))
        if fewest_pieces(puzzle, placed + [piece], rest) is some(count) { scores.push(count) }
      }
    }
  }

  scores.min()
}

test "the search agrees with trying every way, and if it's cut short it's never wrong" (seed: u32) {
  set_time_limit(120s)
  var rng = random.new(seed)
  level = if rng.below(4) == 0 { Level.hand_of_hands } else { Level.all[rng.below(15)] }
  puzzle = level.puzzle()
  var placed = with_hole(edit rng, best_known(level), 25 + rng.below(16))
  for _ in 0..rng.below(3) { add_stray(edit rng, puzzle, edit placed) }
  covered = cells_under(placed)
  count = fewest_pieces(puzzle, placed, puzzle.target.filter(cell => not covered.has(cell)))
  least = count.map(total => (total - puzzle.solved.stock.size) / 3)

  exact = search(puzzle.solved.placed(), placed, none)
  expect score_of(puzzle, placed, exact) == least and exact is not :stuck(_, false)
  hurried = search(puzzle.solved.placed(), placed, rng.below(12))
  if hurried is :stuck(_, true) { expect least is none }
  if score_of(puzzle, placed, hurried) is some(splits) { expect splits >= (least else 999) }
}

test "a search that's cut short does as well again, once any piece that it found is laid" (
  seed: u32,
) {
  set_time_limit(120s)
  var rng = random.new(seed)
  level = Level.all[rng.below(Level.all.size)]
  puzzle = level.puzzle()
  par = puzzle.solved.placed()
  placed = with_hole(edit rng, best_known(level), 30 + rng.below(90))
  limit = 5 + rng.below(60)
  :finished_by(missing) = search(par, placed, limit) else return
  for piece in missing {
    expect search(par, placed + [piece], limit) is :finished_by(rest) and rest.size < missing.size
  }
}

test "no level has more than the two families that a search can tell apart" {
  expect Set.of(each(Level.all).puzzle().solved.stock).size <= 2
}

test "on Hand, a first large piece is a dead end in all but one of its 38 places" {
  set_time_limit(120s)
  puzzle = Level.hand.puzzle()
  places = places_in(:square, puzzle.target, [Kind { family: :mitten, scale: :large }])
  findings = places.map(place => search(puzzle.solved.placed(), [place.piece], 20_000))
  expect findings.count(finding => finding is :stuck(_, true)) == 37
  expect findings.count(finding => finding is :finished_by(_)) == 1
}
