import ../drawing/pictures { frame }
import ../rules/lattice { Point, Spot }
import ../rules/levels { Level }
import ../rules/piece { Scale }
import ../testing/games { pieces, play }

test "a refused command says why, and changes nothing" {
  expect play(:duck, [:split]).outcome == :refused(:nothing_selected)
  expect play(:duck, [:select_next, :merge]).outcome == :refused(:too_large)
  smallest = play(:duck, [:select_next, :split, :split, :split])
  expect smallest.outcome == :refused(:too_small) and smallest.board.splits == 2
  three = play(:duck, [:select_next, :split, :split, :deselect, :select_next, :select_next, :merge])
  expect three.outcome == :refused(:too_few(3))
}

test "undo, redo and starting over are each one step" {
  expect play(:duck, [:select_next, :split, :split, :undo]).board.splits == 1
  expect play(:duck, [:select_next, :split, :split, :undo, :redo]).board.splits == 2
  expect play(:duck, [:select_next, :split, :split, :start_over]).board.splits == 0
  expect play(:duck, [:select_next, :split, :split, :start_over, :undo]).board.splits == 2
  expect play(:duck, [:select_next, :split, :merge, :undo]).board.splits == 1
}

test "there's nothing to start over from, once the pieces are back as they were dealt" {
  there_and_back: List<Command> = each([:place, :put_back], [:split, :merge])
  game = play(:duck, [Command.select_next] + there_and_back + [:turn, :undo, :start_over])
  expect game.outcome == :refused(:nothing_to_do) and refusal(game, :redo) is none
}

test "there's nothing to start over from, once a flipped chair is turned to look as it was dealt" {
  game = play(:duck, [:select_next, :flip, :turn, :turn, :undo, :start_over])
  expect game.outcome == :refused(:nothing_to_do) and refusal(game, :redo) is none
}

// The corners of a tile's outline, and of each of its quarters, in hundredths of a cell. A pile
// draws its piece in the middle.
fn picture(tile: Tile) -> Set<List<(Int, Int)>> {
  origin = if tile.is_placed { Spot {} } else { frame(tile.piece).center }
  var parts: List<Piece> = [tile.piece]
  if tile.piece.quarters() is some(quarters) { parts.extend(quarters) }
  Set.of(parts.map(part => {
    spots = part.outline().map(corner => part.lattice().spot(corner).minus(origin))
    spots.map(spot => (hundredths(spot.x), hundredths(spot.y))).sorted()
  }))
}

fn hundredths(length: F64) -> Int {
  (100.0 * length).round().to_int() else panic("it's a number")
}

test "a move costs a step just when the piece is then drawn differently, on the mat or in the tray" {
  level = each(Level.duck, :star, :door_key, :rabbit, :swan)
  splits = List.filled(Int(each(Scale.all)), Command.split)
  is_placed = each(true, false)
  var start = play(level, [Command.select_next] + splits)
  id = start.selected else panic("it was selected")
  kind = start.board.tile(id).kind()
  facings = kind.family.lattice.facings()
  at = start.mat.lattice.point_near(start.mat.center)
    .plus(Point { x: if is_placed { 0 } else { 99 } })
  for first in facings {
    start.lay(id, Piece { kind, facing: first }.centered_on(at))
    for second in facings {
      // A mirror image may have its pivot a step away.
      for step in [Point {}] + facings[..facings.size / 2].map(
        facing => start.mat.lattice.face(Point { x: 1 }, facing)
      ) {
        var game = Game { ..start, history: History() }
        piece = Piece { kind, facing: second }.centered_on(at.plus(step))
        game.lay(id, piece)
        is_changed = picture(start.board.tile(id)) != picture(Tile { piece, is_placed })
        expect game.history.can_undo() == is_changed
        expect picture(game.board.tile(id)) == picture(Tile { piece, is_placed })
      }
    }
  }
}

test "each command moves a placed piece its own way" {
  start = play(:castle, [:select_next, :place]).board.placed()[0]
  (command, expected) = each(
    (Command.turn, start.turned(1)),
    (Command.turn_back, start.turned(3)),
    (Command.flip, start.flipped()),
    (Command.left, start.moved(Point { x: -1 })),
    (Command.right, start.moved(Point { x: 1 })),
    (Command.up, start.moved(Point { y: -1 })),
    (Command.down, start.moved(Point { y: 1 })),
    (Command.place, start),
  )
  expect play(:castle, [:select_next, :place, command]).board.placed() == [expected]
}

test "an arrow stops a piece at the edge of the mat" {
  game = play(:duck, [Command.select_next, :place] + List.filled(30, Command.left))
  expect game.board.placed().map(piece => piece.pivot().x) == [-1]
}

test "the arrows go straight down the triangular lattice, and back" {
  start = play(:star, [:select_next, :place]).board.placed()[0]
  expect play(:star, [:select_next, :place, :down, :down]).board.placed()
    == [start.moved(Point { x: -1, y: 2 })]
  expect play(:star, [:select_next, :place, :down, :up]).board.placed() == [start]
}

test "the quarters of a piece that hangs off the mat go to the tray" {
  var game = play(:duck, [:select_next])
  game.lay(0, pieces("chair L0@-5,0")[0])
  game.run(:split)
  expect game.board.placed().map(piece => piece.pivot().x).sorted() == [-1, 1]
  expect game.board.tiles.size == 5
}

test "four boats at the edge join in place, unless the new one's middle would be off the mat" {
  (shift, lifted_count) = each((-1, 0), (0, 4))
  var game = play(:star, [:select_next, :split, :split])
  ids = game.board.in_tray(Kind { family: :boat, scale: :small })
  for i, piece in pieces("boat S1f@12,4 S5f@13,5 S2@13,5 S3@11,7") {
    game.lay(ids[i], piece.moved(Point { x: shift }))
  }

  expect game.board.placed().size == 4
  game.run(:merge)
  expect game.outcome == :merged(Kind { family: :boat, scale: :medium }, lifted_count)
  expect game.board.placed().size == Int(lifted_count == 0)
}

test "no run of commands loses a piece or any area" (commands: List<Command>) {
  var game = play(each(Level.duck, Level.swan), [:select_next, :split])
  for command in commands {
    game.run(command)
    expect game.board.tiles.values().sum(tile => tile.piece.cells().size) == game.puzzle.target.size
    expect game.board.placed().all(piece => game.mat.holds(piece))
    expect game.selected is none or game.selected_tile() is not none
  }
}
