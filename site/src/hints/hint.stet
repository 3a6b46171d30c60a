// The one step that a stuck player should take next. It depends only on what's on the mat.
import ../play/merging { plan_merge }
import ../rules/board { Board, can_merge }
import ../rules/coverage { Coverage, cells_under }
import ../rules/footprint { footprint }
import ../rules/lattice { Cell, Point }
import ../rules/piece { Piece }
import ../rules/puzzle { Puzzle }
import ./search { Finding, search }

// `splits` is the score of the win that the piece is part of.
pub type Hint = put_back(id: Int, why: Trouble) | merge(ids: [Int; 4]) | lay(Piece, splits: Int)
pub type Trouble = striped | dead_end | unsure

// A search is never cut short with this few cells bare, or in a silhouette that has this few in
// all. Only Duck's is that small.
const few_bare_cells = 60
const small_silhouette_cells = 96

// Otherwise these keep a hint well within two seconds. They count positions and not time, so that
// any device gives the same hint. The second is shared by the pieces that might be put back.
const sweep_limit = 20_000
const trial_limit = 20_000

// Each trial has to list the places for a piece, so there are fewer when more cells are bare.
const trial_cells = 5000

// The board hasn't won yet.
pub fn hint_for(puzzle: Puzzle, board: Board) -> Hint {
  claim (result is :put_back(_, :striped))
    == any cell: Cell { board.layers_on(cell) > Int(puzzle.target.has(cell)) }
  claim if result is :put_back(id, _) { may_go_back(puzzle, board, id) }
  claim if result is :merge(ids) { can_merge_on_mat(board, ids) }

  coverage = puzzle.coverage(board)
  if coverage.faults.first() is some(cell) {
    prove coverage.faults.has(cell)
    return :put_back(striped_piece(puzzle, board, strays(puzzle, board), coverage.faults), :striped)
  }

  if four_to_merge(board) is some(ids) { return :merge(ids) }
  is_small = coverage.bare.size <= few_bare_cells or puzzle.target.size <= small_silhouette_cells
  match finish(puzzle, board.placed(), if is_small { none } else { sweep_limit }) {
    :finished_by(missing) =>
      :lay(next_to_lay(puzzle, missing), score_of(puzzle, board.placed() + missing))
    :stuck(cells, is_certain) => :put_back(
      blocking_piece(puzzle, board, strays(puzzle, board), cells),
      if is_certain { :dead_end } else { :unsure },
    )
  }
}

// The tile is on the mat, and doesn't lie as in par's solution, unless another lies exactly on it.
spec fn may_go_back(puzzle: Puzzle, board: Board, id: Int) -> Bool {
  tile = board.tiles.get(id) else return false
  own = footprint(tile.piece)
  tile.is_placed
    and ((every piece in puzzle.solved.placed() { footprint(piece) != own })
      or board.placed().count(piece => footprint(piece) == own) > 1)
}

spec fn can_merge_on_mat(board: Board, ids: [Int; 4]) -> Bool {
  can_merge(board.tiles, ids) and every id in ids { board.tiles.get(id)?.is_placed == true }
}

// Par's own solution is used wherever it can be, so that hints don't give a better one away.
fn finish(puzzle: Puzzle, placed: [Piece], limit: Int?) -> Finding {
  par = puzzle.solved.placed()
  laid = Set.of(placed.map(footprint))
  missing = par.filter(piece => not laid.has(footprint(piece)))
  if placed.size + missing.size == par.size { return :finished_by(missing) }
  search(par, placed, limit)
}

// The search isn't proved, so what it finds is played from the start before a score is named.
fn score_of(puzzle: Puzzle, solution: [Piece]) -> Int {
  played = Puzzle.solved_by(solution) else panic("a hint's win can't be played")
  if played.solved.stock != puzzle.solved.stock { panic("a hint's win needs other pieces") }
  puzzle.score(played.solved) else panic("a hint's win doesn't win")
}

// Missing pieces are compared by these fields in turn, and the least is laid first.
data Priority {
  // The largest size goes first.
  minus_side: Int,
  // Then one that's no part of a piece of par's, and a win under par always has one. Otherwise a
  // merge could leave only par's pieces, and hints would go back to par.
  is_part_of_par: Bool,
  // Then the family with the bigger pieces, and then the first from the top left.
  minus_area: Int,
  row: Int,
  column: Int,
}

Priority is Ordered

fn next_to_lay(puzzle: Puzzle, missing: [Piece]) -> Piece {
  par = puzzle.solved.placed().map(piece => (piece.kind.family, Set.of(piece.cells())))
  first = missing.min_by(piece => {
    cells = footprint(piece)
    is_part_of_par = par.any(((family, whole)) => {
      family == piece.kind.family and cells.all(cell => whole.has(cell))
    })

    Priority {
      minus_side: -piece.kind.scale.side,
      is_part_of_par,
      minus_area: -piece.kind.area(),
      row: cells[0].y,
      column: cells[0].x,
    }
  })

  first else panic("a bare cell needs a piece")
}

// The tiles on the mat, in an order that doesn't depend on when they were laid. Of two that lie
// exactly alike, the one on top is first.
fn on_mat(board: Board) -> List<Int> {
  claim every id in result { board.tiles.get(id)?.is_placed == true }

  board
    .ids_where(tile => tile.is_placed)
    .sorted_by(id => (footprint(board.tile(id).piece).map(cell => (cell.y, cell.x)), -id))
}

// A piece can be in two such fours, so this prefers four that join whichever of them is selected.
fn four_to_merge(board: Board) -> [Int; 4]? {
  claim if result is some(ids) { can_merge_on_mat(board, ids) }

  mergers = on_mat(board).filter_map(id => plan_merge(board, id))
  fours = mergers.filter(merger => merger.result.is_placed).map(merger => merger.ids)
  fours.first_where(ids => fours.count(other => other == ids) == 4) else try fours.first()
}

// The tiles that may be marked to go back.
fn strays(puzzle: Puzzle, board: Board) -> List<Int> {
  claim every id in result { may_go_back(puzzle, board, id) }

  par = Set.of(puzzle.solved.placed().map(footprint))
  laid = board.placed().map(footprint)
  on_mat(board).filter(id => {
    own = footprint(board.tile(id).piece)
    not par.has(own) or laid.count(other => other == own) > 1
  })
}

fn without(board: Board, id: Int) -> List<Piece> { board.lifted(id).placed() }

// One whose removal clears every stripe, or else the one that has the most.
fn striped_piece(puzzle: Puzzle, board: Board, ids: [Int], faults: [Cell]) -> Int {
  claim ids.has(result)

  striped = Set.of(faults)
  suspects = ids.sorted_by(id => -stripes_on(board.tile(id).piece, striped))
  clearing = suspects.filter(id => {
    stripes_on(board.tile(id).piece, striped) == faults.size
      and Coverage(cells_under(without(board, id)), puzzle.target).faults.is_empty()
  })

  if clearing.is_empty() { suspects[0] } else { best_to_lift(puzzle, board, clearing) }
}

fn stripes_on(piece: Piece, striped: Set<Cell>) -> Int {
  piece.cells().count(cell => striped.has(cell))
}

// The pieces nearest to the trouble are the likeliest to be its cause.
fn blocking_piece(puzzle: Puzzle, board: Board, ids: [Int], trouble: [Cell]) -> Int {
  claim ids.has(result)

  suspects = ids.sorted_by(id => squared_gap(board.tile(id).piece, trouble) else 0)
  best_to_lift(puzzle, board, suspects)
}

fn squared_gap(piece: Piece, cells: [Cell]) -> Int? {
  steps =
    piece.cells().flat_map(own => cells.map(cell => Point { x: cell.x - own.x, y: cell.y - own.y }))
  steps.map(step => piece.lattice().squared_length(step)).min()
}

// A round of trials lifts each of its suspects in turn, and they share its positions equally.
data Round { most_suspects: Int, positions: Int }

// The suspect whose removal leads to the best win, or else the first whose removal might lead to
// one. A quick round rules most of them out, which leaves more time for the others.
fn best_to_lift(puzzle: Puzzle, board: Board, suspects: [Int]) -> Int {
  claim suspects.has(result)

  if suspects is [only] { return only }
  most = trial_cells / max(puzzle.coverage(board).bare.size, 1)
  quick = Round { most_suspects: most, positions: trial_limit / 4 }
  thorough = Round { most_suspects: most / 4, positions: trial_limit }
  var open: List<Int> = suspects
  for round in [quick, thorough] {
    invariant every id in open { suspects.has(id) }

    open.truncate(round.most_suspects)
    trials = open.map(id => (id, finish(puzzle, without(board, id), round.positions / open.size)))
    wins = trials.filter_map(((id, finding)) => {
      if finding is :finished_by(missing) { (id, missing.size) } else { none }
    })

    if wins.min_by(((_, missing)) => missing) is some((id, _)) { return id }
    open = trials.filter(((_, finding)) => finding is :stuck(_, false)).map(((id, _)) => id)
  }

  open.first() else suspects[0]
}
