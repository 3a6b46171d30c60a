// What a player can ask for, by a key or a button.
import ../rules/lattice { Point }
import ../rules/piece { Piece }

pub type Command =
  | turn
  | turn_back
  | flip
  | split
  | merge
  | place
  | put_back
  | left
  | right
  | up
  | down
  | select_next
  | deselect
  | undo
  | redo
  | start_over
  | hint

pub type Arrow = left | right | up | down

// Columns lean on the triangular lattice, so going straight up or down takes a zigzag.
pub fn Arrow.step_for(self, piece: Piece) -> Point {
  zigzag = if piece.lattice() == :triangular { 1 } else { 0 }
  odd = piece.at.y.floor_mod(2)
  match self {
    :left => Point { x: -1 }
    :right => Point { x: 1 }
    :up => Point { x: zigzag * (1 - odd), y: -1 }
    :down => Point { x: -zigzag * odd, y: 1 }
  }
}
