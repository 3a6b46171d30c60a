import math { tau }
import random
import ../rules/board { Board }
import ../rules/family { Family }
import ../rules/lattice { Point }
import ../rules/levels { Level }
import ../rules/records { better_solution }
import ../rules/solutions { par_solution }
import ../rules/tile { Tile }
import ../testing/games { game_with, pieces, piles_to_split, play }
import ./refusal { refusal }
import ./snapshot { Snapshot }

fn pointer_at(spot: Spot, id: Int = 1) -> Pointer { Pointer { id, spot, slack: 0.2 } }

fn middle_of(piece: Piece) -> Spot { piece.lattice().spot(piece.pivot()) }

// Splits what it has to, and drags a piece from the tray to its place, turning it on the way.
fn drag_into_place(edit game: Game, piece: Piece) {
  for pile in piles_to_split(piece.kind, kind => game.top_of(kind) is not none) {
    game.select(game.top_of(pile))
    expect refusal(game, :split) is none
    game.run(:split)
  }

  press_pile(edit game, piece.kind, pointer_at(Spot { x: 100.0 }), 0.0)
  move(edit game, pointer_at(middle_of(piece).plus(Spot { x: 0.2, y: -0.2 })))
  if game.grip?.piece.facing.is_flipped != piece.facing.is_flipped { game.run(:flip) }
  for _ in 0..6 {
    if game.grip?.piece.facing != piece.facing { game.run(:turn_back) }
  }

  release(edit game, 1)
}

test "every known solution can be dragged into place, and wins only with its last piece" {
  level = each(Level.all)
  solution = if each(true, false) {
    par_solution(level)
  } else {
    better_solution(level) else return
  }

  var game = Game(level.puzzle())
  for piece in pieces(solution) {
    expect game.score() is none
    drag_into_place(edit game, piece)
    expect game.selected_tile() == Tile { piece, is_placed: true }
  }

  // Each split makes three more pieces.
  expect game.score() == (pieces(solution).size - game.board.stock.size) / 3
  expect (game.score() == game.puzzle.par()) == (solution == par_solution(level))
}

test "a press takes the smallest piece under it, or one that it just misses, or else lets go" {
  var game = Game(Level.duck.puzzle())
  [large, small] = pieces("chair L0@2,4 S0@2,4") else panic("there are two")
  drag_into_place(edit game, small)
  drag_into_place(edit game, large)
  for (x, y, expected) in [
    (2.5, 4.5, some(small)),
    (3.5, 4.5, large),
    (1.95, 9.5, large),
    (1.0, 9.5, none),
  ] {
    game.select(layers(game)[0])
    press_mat(edit game, pointer_at(Spot { x, y }))
    expect game.selected_tile()?.piece == expected
    cancel(edit game, 1)
  }
}

// A game with one piece on the mat, which is selected.
fn with_one_laid(level: Level) -> (Game, Piece) {
  game = play(level, [:select_next, :place])
  piece = game.board.placed()[0]
  (game, piece)
}

// The slacks go from a mouse's on a big screen to a finger's on the smallest mat.
const slacks = [0.05, 0.3, 0.7, 0.8, 1.0, 1.45, 1.8]

test "a drag to a neighboring cell never turns a piece, on any level, however small the cells" {
  (start, piece) = with_one_laid(each(Level.all))
  lattice = piece.lattice()
  from = lattice.center(piece.cells()[0])
  for slack in slacks {
    for facing in lattice.facings()[..lattice.turns] {
      var game = copy start
      step = lattice.face(Point { x: 1 }, facing)
      press_mat(edit game, Pointer { id: 1, spot: from, slack })
      move(edit game, Pointer { id: 1, spot: from.plus(lattice.spot(step)), slack })
      release(edit game, 1)
      expect game.board.placed() == [landing(piece, middle_of(piece.moved(step)), game.room_for(0))]
    }
  }
}

test "a press becomes a drag at its slack, or on the mat at three quarters of a cell if that's less" {
  (start, piece) = with_one_laid(each(Level.duck, Level.star))
  is_on_mat = each(true, false)
  from = piece.lattice().center(piece.cells()[0])
  for slack in slacks {
    for distance in [0.04, 0.06, 0.5, 0.74, 0.76, 0.9, 1.5, 1.9] {
      var game = copy start
      pointer = Pointer { id: 1, spot: from, slack }
      if is_on_mat {
        press_mat(edit game, pointer)
      } else {
        press_pile(edit game, piece.kind, pointer, 0.0)
      }

      away = Spot { x: 0.6 * distance, y: -0.8 * distance }
      move(edit game, Pointer { ..pointer, spot: from.plus(away) })
      expect game.grip?.is_dragging == (distance > slack or (is_on_mat and distance > 0.75))
    }
  }
}

type Step =
  | run(Command)
  | press_mat(Pointer)
  | press_pile(Kind, Pointer)
  | move(Pointer)
  | release(Int)
  | cancel(Int)

// Two fingers and a keyboard, all at once. Some of the spots are off the mat.
fn random_step(edit rng: random.Rng, game: Game) -> Step {
  spot = game.mat.spot_at(rng.float() * 1.2 - 0.1, rng.float() * 1.2 - 0.1)
  pointer = pointer_at(spot, id: if rng.below(5) == 0 { 2 } else { 1 })
  kind = game.board.tiles.values()[rng.below(game.board.tiles.size)].kind()
  common: List<Command> = [:split, :split, :merge, :undo, :redo]
  match rng.below(16) {
    0..=3 => :run(Command.all[rng.below(Command.all.size)])
    4..=6 => :run(common[rng.below(common.size)])
    7..=8 => :press_mat(pointer)
    9 => :press_pile(kind, pointer)
    10..=11 => :move(pointer)
    12..=14 => :release(pointer.id)
    else => :cancel(pointer.id)
  }
}

fn take_step(edit game: Game, step: Step) {
  match step {
    :run(command) => game.run(command)
    :press_mat(pointer) => press_mat(edit game, pointer)
    :press_pile(kind, pointer) => press_pile(edit game, kind, pointer, 1.0)
    :move(pointer) => move(edit game, pointer)
    :release(id) => release(edit game, id)
    :cancel(id) => cancel(edit game, id)
  }
}

fn cells_by_family(board: Board) -> List<Int> {
  Family.all.map(family => {
    own = board.tiles.values().filter(tile => tile.kind().family == family)
    own.sum(tile => tile.piece.cells().size)
  })
}

test "no mix of drags and commands loses a piece, and undo retraces it" (seed: u32) {
  var rng = random.new(seed)
  var game = Game([Level.duck, :fox, :swan, :hand_of_hands][rng.below(4)].puzzle())

  // Every board so far, and which of them is showing.
  var boards: List<Board> = [game.board], now = 0
  for _ in 0..300 {
    (held, step) = (copy game.grip, random_step(edit rng, game))
    is_in_air = held?.is_dragging == true
    take_step(edit game, step)
    match step {
      :run(:undo) if not is_in_air => now = max(now - 1, 0)
      :run(:redo) if not is_in_air => now = min(now + 1, boards.size - 1)
      _ if game.board == boards[now] => {}
      else => {
        changed = game.board.tiles.keys()
          .filter(id => game.board.tiles.get(id) != boards[now].tiles.get(id))
        expect if step is :release(id) {
          held?.pointer.id == id and changed.first() == held?.tile and changed.size == 1
        } else {
          step is :run(_) and not is_in_air
        }

        boards.truncate(now + 1)
        boards.push(game.board)
        now += 1
      }
    }

    expect game.board == boards[now]
    expect cells_by_family(game.board) == cells_by_family(boards[0])
    expect game.board.placed().all(piece => game.mat.holds(piece))
    expect game.selected is none or game.selected_tile() is not none
  }
}

// The tiles that a merge of this one uses up.
fn merged_with(take game: Game, id: Int) -> List<Int> {
  before = game.board.tiles.keys()
  game.select(id)
  game.run(:merge)
  before.filter(other => not game.board.tiles.has(other))
}

test "a merge takes the same partners, wherever off the mat its piece was let go" (seed: u32) {
  var rng = random.new(seed)
  level = Level.all[rng.below(Level.all.size)]
  var game = game_with(level, pieces(par_solution(level)))
  id = layers(game)[rng.below(layers(game).size)]
  piece = game.board.tile(id).piece
  var by_button = copy game
  by_button.select(id)
  by_button.run(:put_back)

  // It's dragged off the mat, and then from the tray back to the tray, and is turned on the way.
  press_mat(edit game, pointer_at(piece.lattice().center(piece.cells()[0])))
  for _ in 0..2 {
    angle = rng.float() * tau
    move(edit game, pointer_at(game.mat.spot_at(0.5 + 2.0 * angle.cos(), 0.5 + 2.0 * angle.sin())))
    for _ in 0..rng.below(4) {
      game.run(if rng.below(2) == 0 { :turn } else { :flip })
    }

    expect game.grip is some(held) and held.tile == id and held.is_dragging
    release(edit game, 1)
    expect game.grip is none and not game.board.tile(id).is_placed and game.outcome == :quiet
    expect merged_with(game, id) == merged_with(by_button, id)
    press_pile(edit game, piece.kind, pointer_at(Spot { x: 500.0 }), 0.0)
  }
}

test "any game can be resumed from its snapshot" (seed: u32) {
  var rng = random.new(seed)
  var game = Game(Level.all[rng.below(Level.all.size)].puzzle())
  for _ in 0..300 { take_step(edit game, random_step(edit rng, game)) }
  resumed = Snapshot(game.board).resume(game.puzzle) else panic("it was a real game")
  expect resumed.board.splits == game.board.splits
  expect layers(resumed).map(id => resumed.board.tile(id))
    == layers(game).map(id => game.board.tile(id))
  expect Snapshot(resumed.board) == Snapshot(game.board)
}
