import ../rules/levels { Level }
import ../testing/games { pieces }
import ./command { Command }

fn on_mat(text: Str) -> Snapshot {
  Snapshot { tiles: pieces(text).map(piece => save(Tile { piece, is_placed: true })) }
}

test "a game that was won is resumed as a win, with the same score" {
  puzzle = each(Level.all).puzzle()
  expect Snapshot(puzzle.solved).resume(puzzle)?.score() == puzzle.par()
}

test "a snapshot can't add a piece, drop one, swap one or leave one off the mat" {
  duck = Level.duck.puzzle()
  expect on_mat("chair L0@2,4 L0@0,0").resume(duck) is not none
  for tiles in [
    "",
    "chair L0@2,4",
    "chair L0@2,4 L0@0,0 S0@0,0",
    "chair L0@2,4 M0@0,0 M0@0,0 M0@0,0",
    "chair L0@2,4 boat L0@0,0",
    "chair L0@2,4 L0@40,0",
    "chair L0@2,4 L1f@2147483647,-2147483648",
  ] {
    expect on_mat(tiles).resume(duck) is none
  }
}

test "whatever is resumed can be played on and saved again, however far off its tray says it is" {
  duck = Level.duck.puzzle()
  var snapshot = on_mat("chair L0@2,4 M0@0,0 M0@0,0 M0@0,0 M0@0,0")
  far: i32 = each(-2_147_483_648, -1_000_000, 1_000_000, 2_147_483_647)
  snapshot.tiles[1] = SavedTile { ..snapshot.tiles[1], x: far, y: far, is_placed: false }
  var game = snapshot.resume(duck) else {
    expect Int(far).abs() > 1_000_000
    return
  }

  game.select(game.top_of(Kind { family: :chair, scale: :medium }))
  game.run(each(Command.all))
  expect Snapshot(game.board).resume(duck) is not none
}

test "a snapshot with a damaged tile is refused, or else resumed just as it is" (
  damaged: SavedTile,
  at: u8,
) {
  duck = Level.duck.puzzle()
  var snapshot = Snapshot(duck.solved)
  snapshot.tiles[at % snapshot.tiles.size] = damaged
  game = snapshot.resume(duck) else return
  expect Snapshot(game.board) == snapshot
  expect (game.score() is none) == (Set.of(game.board.covered()) != Set.of(duck.target))
}
