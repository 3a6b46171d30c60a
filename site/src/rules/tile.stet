// One of a player's pieces, on the mat or in the tray.
import ./footprint { have_one_footprint, have_one_shape, slides_onto }
import ./piece { Kind, Piece }

// A tile that isn't placed is in the tray, where its position doesn't show.
pub data Tile { piece: Piece, is_placed: Bool = false }

pub fn Tile.kind(self) -> Kind { @piece.kind }

pub fn Tile.with_kind(self, kind: Kind) -> Tile { Tile { ..self, piece: Piece { ..@piece, kind } } }

pub fn Tile.looks_like(self, other: Tile) -> Bool {
  claim result == is_alike(self, other)

  if @kind() != other.kind() or @is_placed != other.is_placed { return false }
  if @is_placed { return have_one_footprint(@piece, other.piece) }
  @piece.facing == other.piece.facing or have_one_shape(@kind(), @piece.facing, other.piece.facing)
}

pub fn Tile.is_as_dealt(self) -> Bool {
  @looks_like(Tile { piece: Piece { kind: Kind { ..@kind(), scale: :large } } })
}

// A player can't tell the two apart. On the mat they cover the same cells, and in the tray one
// could be slid onto the other. They needn't have the same facing, since a chair or a boat is its
// own mirror image.
pub spec fn is_alike(one: Tile, other: Tile) -> Bool {
  if one.piece.kind != other.piece.kind or one.is_placed != other.is_placed { return false }
  if one.is_placed {
    return slides_onto(one.piece.cells(), other.piece.cells(), 0, 0)
  }

  own = Piece { kind: one.piece.kind, facing: one.piece.facing }.cells()
  others = Piece { kind: other.piece.kind, facing: other.piece.facing }.cells()
  one.piece.facing == other.piece.facing or any x: i128 {
    any y: i128 { slides_onto(own, others, x, y) }
  }
}
