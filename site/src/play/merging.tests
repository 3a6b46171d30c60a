import ./helpers { pieces }

// Eight medium boots, with ids 2 to 9, of which the first few are placed.
fn boots(placed: Str) -> Board {
  var board = Board([:boot, :boot])
  _ = board.split(0)
  _ = board.split(1)
  for i, piece in pieces("boot {placed}") { board.arrange(2 + i, Tile { piece, is_placed: true }) }
  board
}

test "four that make a bigger one join where they lie, however they make it" {
  board = boots(each("M0@0,2 M1@6,8 M2@4,6 M3@2,12", "M0f@4,2 M1f@2,8 M2f@0,6 M3f@6,12"))
  whole = Tile { piece: pieces("boot L0@0,0")[0], is_placed: true }
  expect plan_merge(board, each(2..6)) == Merger { ids: [2, 3, 4, 5], result: whole }
}

test "otherwise partners come from the tray first, and then from nearby" {
  merger = plan_merge(boots("M0@0,0 M0@50,0 M0@10,0 M0@40,0 M0@30,0 M0@20,0"), 2)
  expect merger?.ids.sorted() == [2, 4, 8, 9] and merger?.result.is_placed == false
}

test "three aren't enough" {
  var board = Board([:boot])
  _ = board.split(0)
  _ = board.split(1)
  expect plan_merge(board, 2) is none
}
