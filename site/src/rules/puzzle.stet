// A silhouette to fill, with a solution that sets its par.
import ./board { Board, area_in_tray }
import ./coverage { Coverage, cells_under, covers_exactly }
import ./family { Family }
import ./lattice { Cell, Facing, Lattice }
import ./piece { Kind, Piece, larger }
import ./tile { Tile }

pub type Puzzle {
  pub readonly lattice: Lattice,
  pub readonly target: List<Cell>,
  // A Board only changes by legal moves, so this is a game that was really played.
  pub readonly solved: Board,
}
  claim covers_exactly(cells_under(@solved.placed()), @target)
  claim every _, tile in @solved.tiles { tile.is_placed }

// Makes the puzzle whose silhouette is these pieces, by playing it: large pieces are dealt, split
// as they're needed, and placed. It's none unless that wins and uses up every piece.
pub fn Puzzle.solved_by(solution: [Piece]) -> Puzzle? {
  lattice = (try solution.first()).lattice()
  if solution.any(piece => piece.lattice() != lattice) { return none }

  var board = Board(stock_for(solution))
  for piece in solution {
    id = try cut_out(edit board, piece.kind)
    board.arrange(id, Tile { piece, is_placed: true })
  }

  if board.tiles.any((_, tile) => not tile.is_placed) { return none }
  var target = List<Cell>()
  for cell in Set.of(cells_under(solution)) { target.push(cell) }
  if not Coverage(cells_under(board.placed()), target).is_win() { return none }
  Puzzle { lattice, target, solved: board }
}

// The large pieces that a solution is cut from. This rounds down, so none can be left over.
fn stock_for(solution: [Piece]) -> List<Family> {
  Family.all.flat_map(family => {
    area = solution.filter(piece => piece.kind.family == family).sum(piece => piece.kind.area())
    List.filled(area / Kind { family, scale: :large }.area(), family)
  })
}

// Finds a piece of this kind in the tray, and splits a bigger one if there's none.
fn cut_out(edit board: Board, kind: Kind) -> Int? {
  claim board.stock == (old board).stock

  if board.in_tray(kind).first() is some(id) { return id }
  parent = try cut_out(edit board, Kind { ..kind, scale: try larger(kind.scale) })
  (try board.split(parent))[0]
}

pub fn Puzzle.par(self) -> Int { @solved.splits }

// The player is dealt the same large pieces that the par solution was.
pub fn Puzzle.start(self) -> Board {
  claim result.stock == @solved.stock and result.splits == 0
  claim every _, tile in result.tiles { tile.piece.kind.scale == :large and not tile.is_placed }
  claim every _, tile in result.tiles { tile.piece.facing == Facing {} }

  Board(@solved.stock)
}

// Makes a board again from its list of tiles, by splitting the starting pieces. It's none unless
// they can be cut into just those tiles.
pub fn Puzzle.rebuild(self, tiles: [Tile]) -> Board? {
  claim if result is some(board) { board.stock == @solved.stock and board.listed() == tiles }

  var board = @start(), ids = List<Int>()
  for tile in tiles {
    id = try cut_out(edit board, tile.kind())

    // Each waits on the mat, so that it isn't taken from the tray twice.
    board.arrange(id, Tile { ..tile, is_placed: true })
    ids.push(id)
  }

  for i, id in ids { board.arrange(id, tiles[i]) }
  if board.listed() == tiles { board } else { none }
}

pub fn Puzzle.coverage(self, board: Board) -> Coverage {
  claim every cell: Cell {
    result.bare.has(cell) == (@target.has(cell) and board.layers_on(cell) == 0)
  }

  claim every cell: Cell {
    result.faults.has(cell) == (board.layers_on(cell) > Int(@target.has(cell)))
  }

  Coverage(board.covered(), @target)
}

// The splits that a board has spent, if it wins.
pub fn Puzzle.score(self, board: Board) -> Int? {
  claim (result is not none) == covers_exactly(cells_under(board.placed()), @target)

  // The same rule, in terms of the board's own tiles.
  claim (result is not none) == every cell: Cell { board.layers_on(cell) == Int(@target.has(cell)) }
  claim if result is some(splits) { splits == board.splits }

  if @coverage(board).is_win() { board.splits } else { none }
}

// Some board that's made from the starting pieces wins in just this many splits.
pub spec fn Puzzle.can_be_won_in(self, splits: Int) -> Bool {
  any board: Board { board.stock == @solved.stock and @score(board) == splits }
}

pub type Rating = over_par | par | under_par

pub fn Puzzle.rate(self, splits: Int) -> Rating {
  claim (result == :under_par) == (splits < @solved.splits)
  claim (result == :par) == (splits == @solved.splits)

  if splits < @par() { :under_par } else if splits == @par() { :par } else { :over_par }
}

// Nobody is ever asked for a score that can't be had.
pub proof fn par_can_be_reached(puzzle: Puzzle) {
  claim puzzle.score(puzzle.solved) == puzzle.par()
}

// Nobody wins with a piece to spare, so the card for a win never hides one in the tray.
pub proof fn a_win_uses_every_piece(puzzle: Puzzle, board: Board) {
  require board.stock == puzzle.solved.stock

  // No piece is so far away that its cells overflow.
  require board.covered() returns _, puzzle.solved.covered() returns _

  claim if puzzle.score(board) is not none {
    every _, tile in board.tiles { tile.is_placed }
  }

  if puzzle.score(board) is not none {
    covers_are_one_size(board.covered(), puzzle.solved.covered(), puzzle.target)
    prove puzzle.solved.tiles.values().sum(area_in_tray) == 0
    prove board.tiles.values().sum(area_in_tray) == 0
  }
}

proof fn covers_are_one_size(one: [Cell], another: [Cell], target: [Cell]) {
  require covers_exactly(one, target), covers_exactly(another, target)

  claim one.size == another.size

  prove is_permutation(one, another)
}
