import ./lattice { Point }

const anywhere = Tile { piece: Piece { kind: Kind { family: :sphinx, scale: :small } } }

fn scales(board: Board) -> List<Text> {
  board.tiles.values().map(tile => "{tile.kind().scale.name} {tile.kind().family.name}").sorted()
}

test "a split makes four of the next size, and a merge takes it back" {
  var board = Board([:mitten])
  ids = board.split(0) else panic("a large piece splits")
  expect scales(board) == List.filled(4, "medium mitten") and board.splits == 1
  expect board.area() == 80
  expect board.merge(ids, anywhere) is not none
  expect scales(board) == ["large mitten"] and board.splits == 0
}

test "a small piece doesn't split, and large ones don't merge" {
  var board = Board([:chair, :chair, :chair, :chair])
  expect board.merge([0, 1, 2, 3], anywhere) is none
  expect board.split(0) == [4, 5, 6, 7] and board.split(4) == [8, 9, 10, 11]
  expect board.split(8) is none and board.split(0) is none
}

test "a merge needs four different pieces of one family and size" {
  var board = Board([:chair, :boot])
  expect board.split(0) == [2, 3, 4, 5] and board.split(1) == [6, 7, 8, 9]
  expect board.merge([2, 3, 4, 6], anywhere) is none
  expect board.merge([2, 3, 4, 4], anywhere) is none
  expect board.split(5) == [10, 11, 12, 13]
  expect board.merge([2, 3, 4, 10], anywhere) is none
}

test "a placed piece splits where it lies" {
  var board = Board([:boot])
  boot = Piece { kind: Kind { family: :boot, scale: :large }, at: Point { x: 5, y: 1 } }.flipped()
  board.arrange(0, Tile { piece: boot, is_placed: true })
  _ = board.split(0)
  expect board.placed().size == 4
  expect Set.of(board.placed().flat_map(part => part.cells())) == Set.of(boot.cells())
}

test "a move shifts just the one tile, which stays the kind that it was" {
  var board = Board([:chair, :boot])
  at = Point { x: 5, y: 1 }
  board.arrange(1, Tile { piece: anywhere.piece.moved(at), is_placed: true })
  board.arrange(7, anywhere)
  expect board.placed() == [Piece { kind: Kind { family: :boot, scale: :large }, at }]
  expect scales(board) == ["large boot", "large chair"]
}
