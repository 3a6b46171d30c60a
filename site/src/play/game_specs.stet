// The terms that the claims about a game are written in. None of this runs, and it's kept apart
// from the code that it checks, so that one slip can't change both.
import ../rules/board { Board }
import ../rules/mat { Mat }
import ../rules/piece { Piece }
import ../rules/puzzle { Puzzle }
import ../rules/tile { Tile, is_alike }
import ./command { Command }
import ./game { Game }
import ./merging { plan_merge }

// The board is made from the puzzle's starting pieces, and none has its middle off the mat.
pub spec fn is_in_play(board: Board, puzzle: Puzzle, mat: Mat) -> Bool {
  board.stock == puzzle.solved.stock
    and every _, tile in board.tiles { not tile.is_placed or mat.holds(tile.piece) }
}

pub spec fn is_kind_of(board: Board, id: Int, piece: Piece) -> Bool {
  board.tiles.get(id)?.piece.kind == piece.kind
}

// What each command does to the board.
pub spec fn is_done(command: Command, before: Game, after: Game) -> Bool {
  match command {
    :split => before.selected is some(id) and splits_only(id, before.board, after.board)
    :merge => before.selected is some(id) and merges_only(id, before.board, after.board)
    :undo => is_step_back(before, after)
    :redo => is_step_back(after, before)
    :start_over => after.board.splits == 0
      and every _, tile in after.board.tiles { not tile.is_placed }
    :select_next | :deselect | :hint => identical(after.board, before.board)
    else => before.selected is some(id) and moves_only(id, before.board, after.board)
  }
}

spec fn is_step_back(later: Game, earlier: Game) -> Bool {
  identical(later.history.past, earlier.history.past + [earlier.board])
    and identical(earlier.history.future, later.history.future + [later.board])
}

// The tile is used up, and every other lies as it did.
pub spec fn splits_only(id: Int, before: Board, after: Board) -> Bool {
  after.splits == before.splits + 1
    and not after.tiles.has(id)
    and every other, tile in before.tiles { other == id or after.tiles.get(other) == tile }
}

// The tile and the partners that were planned for it are used up, and every other lies as it did.
pub spec fn merges_only(id: Int, before: Board, after: Board) -> Bool {
  after.splits == before.splits - 1
    and not after.tiles.has(id)
    and plan_merge(before, id) is some(plan)
    and every other, tile in before.tiles { plan.ids.has(other) or after.tiles.get(other) == tile }
}

// The board is the same, and so is what undo and redo would do.
pub spec fn is_untouched(before: Game, after: Game) -> Bool {
  identical(after.board, before.board) and identical(after.history, before.history)
}

// A change that a player can see is one more step to undo. Anything else leaves the steps alone, so
// that it can't cost them their Redo.
pub spec fn is_recorded(before: Game, after: Game) -> Bool {
  if every id: Int {
    looks_the_same(before.board.tiles.get(id), after.board.tiles.get(id))
  } {
    is_untouched(before, after)
  } else {
    has_new_step(before, after)
  }
}

spec fn looks_the_same(before: Tile?, after: Tile?) -> Bool {
  before == after or (before is some(was) and after is some(now) and is_alike(was, now))
}

// The board from before is the newest step, and the 999 before it are kept.
pub spec fn has_new_step(before: Game, after: Game) -> Bool {
  earlier = before.history.past
  identical(after.history.past, earlier[Int(earlier.size >= 1000)..] + [before.board])
    and after.history.future.is_empty()
}

// One tile may lie differently, but it's the same kind, and the others and the score are the same.
// If it ends up in the tray, it remembers where it last lay, which is what a merge goes by.
pub spec fn moves_only(id: Int, before: Board, after: Board) -> Bool {
  after.splits == before.splits
    and after.tiles.get(id)?.piece.kind == before.tiles.get(id)?.piece.kind
    and (after.tiles.get(id) is not some(tile)
      or tile.is_placed
      or tile.piece.pivot() == before.tiles[id].piece.pivot())
    and every other: Int {
      other == id or after.tiles.get(other) == before.tiles.get(other)
    }
}

// Only an outline outlasts a change, and only while the pieces that were on the mat lie as they
// did.
pub spec fn has_no_stale_hint(game: Game) -> Bool {
  asked = game.question else return true
  if asked.answer is not some(:lay(_, _)) { return asked.board == game.board }
  every id, tile in asked.board.tiles { not tile.is_placed or game.board.tiles.get(id) == tile }
}
