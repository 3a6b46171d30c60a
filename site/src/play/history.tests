import extra/undo
import ../rules/lattice { Point }
import ../rules/tile { Tile }

type Step = change | undo | redo

fn shifted(take board: Board, x: Int) -> Board {
  board.arrange(0, Tile { piece: board.tile(0).piece.moved(Point { x }) })
  board
}

fn agrees_with_library(steps: [Step]) -> Bool {
  var history = History(), board = Board([:chair])
  var model = undo.History<Board>.new(), expected = Board([:chair])
  for i, step in steps {
    match step {
      :change => {
        history.record(replace(edit board, shifted(board, i + 1)))
        model.record(replace(edit expected, shifted(expected, i + 1)))
      }
      :undo => {
        history.undo(edit board)
        model.undo(edit expected)
      }
      :redo => {
        history.redo(edit board)
        model.redo(edit expected)
      }
    }

    if board != expected { return false }
    if history.can_undo() != model.can_undo() or history.can_redo() != model.can_redo() {
      return false
    }
  }

  true
}

test "a history does what extra/undo does" (steps: List<Step>) { expect agrees_with_library(steps) }

test "a history remembers as many steps as extra/undo does" {
  expect agrees_with_library(Step.all.flat_map(step => List.filled(1005, step)))
}
