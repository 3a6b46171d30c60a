// How to get a piece that the tray doesn't have.
import ../rules/board { Board }
import ../rules/piece { Kind }

pub type Supply = split(Kind) | merge(Kind)

pub fn Supply.pile(self) -> Kind {
  match self {
    :split(kind) | :merge(kind) => kind
  }
}

// The pile to split or merge next. It's none if the tray has such a piece, or too little to make
// one.
pub fn supply(board: Board, wanted: Kind) -> Supply? {
  claim if board.in_tray(wanted).size > 0 { result is none }
  claim if result is some(step) { step.pile().family == wanted.family }
  claim if result is some(:split(pile)) {
    pile.scale.side > wanted.scale.side and board.in_tray(pile).size >= 1
  }

  // A merge takes its partners from the tray first, so with four there it lifts none from the mat.
  claim if result is some(:merge(pile)) {
    pile.scale.side < wanted.scale.side and board.in_tray(pile).size >= 4
  }

  large = Kind { ..wanted, scale: :large }
  medium = Kind { ..wanted, scale: :medium }
  small = Kind { ..wanted, scale: :small }
  (larges, mediums) = (board.in_tray(large).size, board.in_tray(medium).size)
  smalls = board.in_tray(small).size
  if board.in_tray(wanted).size > 0 { return none }
  match wanted.scale {
    :large if mediums >= 4 => :merge(medium)
    :large if 4 * mediums + smalls >= 16 => :merge(small)
    :small if mediums > 0 => :split(medium)
    :small | :medium if larges > 0 => :split(large)
    :medium if smalls >= 4 => :merge(small)
    else => none
  }
}
