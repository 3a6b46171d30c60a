import ./records { better_solution }

test "each level has the area and the par that a separate solver found for it" {
  puzzles = Level.all.map(level => level.puzzle())
  expect puzzles.map(puzzle => puzzle.target.size)
    == [96, 144, 192, 192, 192, 240, 192, 256, 256, 240, 240, 400, 384, 384, 288, 528]
  expect puzzles.map(puzzle => puzzle.par()) == [3, 9, 8, 3, 4, 5, 3, 4, 10, 7, 10, 9, 5, 7, 6, 25]
}

test "each level that says it can be beaten can be, from the same starting pieces" {
  for level in Level.all {
    expect level.can_be_beaten == (better_solution(level) is not none)
    pieces = read_pieces(better_solution(level) else continue) else panic("it can't be read")
    better = Puzzle.solved_by(pieces) else panic("it can't be played")
    puzzle = level.puzzle()
    expect better.solved.stock == puzzle.solved.stock
    expect puzzle.score(better.solved).map(splits => puzzle.rate(splits)) == :under_par
  }
}

test "a level is dealt its chapter's family, and its solution leaves nothing in the tray" {
  for level in Level.all {
    solved = level.puzzle().solved
    expect level.chapter is none or solved.stock.all(family => family == level.chapter)
    expect solved.placed().size == solved.tiles.size
  }
}
