// The boards that undo and redo bring back. This does what extra/undo does, but its steps can be
// read, so that a game can claim something of every one of them.
import ../rules/board { Board }

const max_steps = 1000

// In both lists, the last board is the nearest.
pub type History { pub readonly past: List<Board> = [], pub readonly future: List<Board> = [] }

pub fn History.new() -> History { History {} }

pub fn History.can_undo(self) -> Bool { not @past.is_empty() }
pub fn History.can_redo(self) -> Bool { not @future.is_empty() }

// Adds a step for a change, and forgets the oldest if there are too many.
pub fn History.record(edit self, take before: Board) {
  claim identical(@past, (old @past)[Int(old @past.size >= max_steps)..] + [before])
    and @future.is_empty()

  if @past.size >= max_steps { _ = @past.remove(0) }
  @past.push(before)
  @future.clear()
}

pub fn History.undo(edit self, edit board: Board) {
  if @past.pop() is some(earlier) { @future.push(replace(edit board, earlier)) }
}

pub fn History.redo(edit self, edit board: Board) {
  if @future.pop() is some(later) { @past.push(replace(edit board, later)) }
}
