import random
import ../play/command { Command }
import ../play/game { Game }
import ../play/layers { layers }
import ../play/snapshot { Snapshot }
import ../rules/levels { Level }
import ../rules/piece { Kind }
import ../rules/solutions { par_solution }
import ../testing/games { best_known, game_with, lay_from_tray, pieces }
import ./positions { add_stray, with_hole }
import ./supply { supply }

fn ask(game: Game) -> Hint { hint_for(game.puzzle, game.board) }

// The piece that a hint says to put back, and why.
fn marked(game: Game) -> (List<Cell>, Trouble)? {
  :put_back(id, why) = ask(game) else return none
  (footprint(game.board.tile(id).piece), why)
}

// The piece of this family and size that covers these cells, by column and row.
fn covering(kind: Kind, cells: [(Int, Int)]) -> Piece {
  wanted = cells.map(((x, y)) => Cell { x: 6 * x + 3, y: 6 * y + 3 }).sorted_by(it => (it.y, it.x))
  for facing in kind.family.lattice.facings() {
    shape = Piece { kind, facing }
    piece = shape.moved(footprint(shape)[0].step_to(wanted[0]) else continue)
    if footprint(piece) == wanted { return piece }
  }

  panic("no piece has that shape")
}

const small_chair = Kind { family: :chair, scale: :small }

// Does just what the hints say until the game is won, and returns the pieces that it put back.
fn follow(edit game: Game) -> List<Piece> {
  par = game.puzzle.solved.placed().map(footprint)
  var promised: Int? = none, put_back = List<Piece>()
  while game.score() is none {
    match ask(game) {
      :put_back(id, why) => {
        own = footprint(game.board.tile(id).piece)
        faults = game.puzzle.coverage(game.board).faults
        expect (why == :striped) == own.any(cell => faults.has(cell))
        expect promised is none
        expect not par.has(own) or game.board.placed().count(other => footprint(other) == own) > 1
        put_back.push(game.board.tile(id).piece)
        game.select(id)
        game.run(:put_back)
      }
      :merge(ids) => {
        game.select(ids[put_back.size % 4])
        game.run(:merge)
        expect game.outcome is :merged(_, 0) and ids.all(id => not game.board.tiles.has(id))
      }
      :lay(piece, splits) => {
        expect splits <= (promised else splits)
        promised = splits
        lay_from_tray(edit game, piece)
        expect game.puzzle.coverage(game.board).faults.is_empty()
      }
    }
  }

  expect game.board.splits <= (promised else game.board.splits)
  put_back
}

test "from an empty mat, hints build par's own solution, largest first" {
  var game = Game(each(Level.all).puzzle())
  expect ask(game) is :lay(piece, splits)
    and splits == game.puzzle.par()
    and game.puzzle.solved.placed().all(other => other.kind.area() <= piece.kind.area())
  expect follow(edit game) == [] and game.score() == game.puzzle.par()
  expect Set.of(game.board.placed()) == Set.of(game.puzzle.solved.placed())
}

test "a chair that lies as in par's solution counts as that, though it's flipped" {
  [par, flipped] = pieces("chair L0@3,0 L3f@11,8") else panic("there are two")
  expect footprint(flipped) == footprint(par)
  game = game_with(:heart, [flipped])
  expect ask(game) is :lay(_, 9)
}

test "a chair that fits can be a dead end" {
  chair = pieces("chair L0@2,2")[0]
  expect marked(game_with(:duck, [chair])) == (footprint(chair), Trouble.dead_end)
}

test "with only small pieces in the tray, they're merged for a large one" {
  var game = Game(Level.duck.puzzle())
  while game.board.ids_where(tile => tile.kind() != small_chair).first() is some(id) {
    game.select(id)
    game.run(:split)
  }

  expect game.board.splits == 10 and ask(game) == :lay(pieces("chair L0@2,4")[0], 3)
  expect supply(game.board, Kind { ..small_chair, scale: :large }) == :merge(small_chair)
  expect follow(edit game) == [] and game.score() == 3
}

test "four that make a bigger shape are merged first" {
  var game = game_with(:duck, pieces("chair L0@2,4"))
  game.select(layers(game)[0])
  game.run(:split)
  expect ask(game) is :merge(ids) and Set.of(ids) == Set.of(layers(game))
  game.run(:merge)
  expect ask(game) is :lay(_, 3)
}

test "a win over par keeps the pieces that are on the mat" {
  laid = pieces("chair L0@2,4") + [covering(small_chair, [(2, 0), (3, 0), (2, 1)])]
  var game = game_with(:duck, laid)
  expect ask(game) is :lay(_, 4)

  // That win has three more small chairs beside the first, and the four are then merged in place.
  expect follow(edit game) == [] and game.score() == 3 and game.board.placed().has(laid[0])
}

test "the piece to put back is the one whose removal is enough" {
  known = best_known(:heart)
  stray = covering(small_chair, [(6, 10), (7, 10), (7, 11)])
  var game = game_with(:heart, known[..known.size - 4] + [stray])
  expect marked(game) == (footprint(stray), Trouble.dead_end)
  expect follow(edit game) == [stray] and game.score() == 7
}

test "if any piece's removal is enough, such a piece is marked" (seed: u32) {
  set_time_limit(120s)
  var rng = random.new(seed)
  level = Level.all[rng.below(2) * rng.below(Level.all.size)]
  puzzle = level.puzzle()
  var placed = with_hole(edit rng, best_known(level), if level == :duck { 96 } else { 50 })
  for _ in 0..1 + rng.below(4) { add_stray(edit rng, puzzle, edit placed) }
  board = game_with(level, placed).board
  if puzzle.score(board) is not none { return }
  :put_back(id, why) = hint_for(puzzle, board) else return
  enough = strays(puzzle, board).filter(other => {
    search(puzzle.solved.placed(), without(board, other), 100_000) is :finished_by(_)
  })

  expect why == :dead_end and (enough.is_empty() or enough.has(id))
}

test "among many pieces around a wide gap, the one that's marked is the one that leaves a notch" {
  // Every fingertip is filled, and this mitten leaves a strip one cell wide down the wrist.
  stray = pieces("mitten M0@16,26")[0]
  fingers =
    best_known(:hand_of_hands).filter(piece => piece.pivot().y < 22 and piece.kind.scale == :small)
  game = game_with(:hand_of_hands, fingers + [stray])
  expect strays(game.puzzle, game.board).size > 15
  expect marked(game) == (footprint(stray), Trouble.dead_end)
}

test "beside any half of par's solution, only a piece that sticks out is put back" {
  var rng = random.new(u32(each(0..8))), par = pieces(par_solution(:hand_of_hands))
  rng.shuffle(edit par)
  half = par[..par.size / 2]
  small = par[par.size / 2..].first_where(piece => piece.kind.scale == :small) else return
  stray = small.centered_on(Point { x: 19, y: 10 + rng.below(4) })
  var game = game_with(:hand_of_hands, half + [stray])
  expect stray.cells().any(cell => not game.puzzle.target.has(cell))
  expect marked(game) == (footprint(stray), Trouble.striped)
  expect follow(edit game) == [stray] and game.score() == 25
}

test "of two pieces that lie exactly alike, the top one goes back, even if it's par's" {
  game = game_with(:duck, pieces("chair L0@2,4 L0@2,4"))
  expect ask(game) == :put_back(layers(game)[1], :striped)
}

test "of two that overlap, the one that goes back is the one that can't be kept" {
  known = best_known(:heart)
  stray = covering(small_chair, [(6, 10), (7, 10), (7, 11)])
  laid = known[..known.size - 3] + [stray]
  expect marked(game_with(:heart, each(laid, laid.reversed())))
    == (footprint(stray), Trouble.striped)
}

test "a merge into one of par's pieces doesn't lose a score under par" {
  // Both of par's large sphinxes are in a solution that's two under it.
  whole = each(pieces(par_solution(:swan))[..2])
  quarters = whole.quarters() else panic("it isn't small")
  missing = each(quarters)
  var game = game_with(:swan, quarters.filter(quarter => quarter != missing))
  expect ask(game) is :lay(_, splits) and splits < game.puzzle.par()
  expect follow(edit game) == []
}

test "from any position, following the hints wins, and a reload doesn't change them" (seed: u32) {
  set_time_limit(120s)
  var rng = random.new(seed)
  level = Level.all[rng.below(Level.all.size)]
  solution = if rng.below(3) == 0 { pieces(par_solution(level)) } else { best_known(level) }
  var placed = with_hole(edit rng, solution, 20 + rng.below(120))
  for _ in 0..rng.below(4) { add_stray(edit rng, level.puzzle(), edit placed) }
  var game = game_with(level, placed)
  for _ in 0..rng.below(8) {
    game.select(game.board.tiles.keys()[rng.below(game.board.tiles.size)])
    game.run([Command.split, :split, :turn, :left, :place, :merge][rng.below(6)])
  }

  if game.score() is not none { return }
  resumed = Snapshot(game.board).resume(game.puzzle) else panic("it was a real game")
  expect if ask(game) is :lay(_, _) {
    ask(resumed) == ask(game)
  } else {
    marked(resumed) == marked(game)
  }

  is_settled = level == :duck or game.puzzle.coverage(game.board).bare.size <= 60
  expect not is_settled or ask(game) is not :put_back(_, :unsure)
  _ = follow(edit game)
}
