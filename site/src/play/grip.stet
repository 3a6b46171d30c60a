// A pointer's hold on a piece. The board doesn't change until it lets go, so a drag that's
// interrupted has nothing to take back.
import ../rules/lattice { Spot }
import ../rules/piece { Kind, Piece }
import ./command { Command }
import ./game { Game }
import ./game_specs { is_recorded, is_untouched, moves_only }
import ./landing { landing }
import ./layers { layers }

// On a phone a cell can be narrower than a finger's slack, and a move of one cell is still a drag.
const longest_tap_on_mat = 0.75

// About how far a square's or a triangle's edge is from its center. A near miss is measured from
// there.
const cell_radius = 0.4

// `slack` is how far it may wander during a tap, or miss a piece by.
pub data Pointer { id: Int, spot: Spot, slack: F64 }

pub data Grip {
  tile: Int,
  piece: Piece,
  pointer: Pointer,
  // From the pointer to the piece's pivot.
  offset: Spot,
  was_selected: Bool,
  is_dragging: Bool = false,
}

pub fn Grip.pivot(self) -> Spot { @pointer.spot.plus(@offset) }

// A piece that's being dragged can be turned or flipped, and takes no other command.
pub fn Grip.run_in_air(edit self, command: Command) {
  match command {
    :turn => @piece = @piece.turned(1)
    :turn_back => @piece = @piece.turned(-1)
    :flip => @piece = @piece.flipped()
    else => {}
  }
}

// A press takes the piece that's under it. If one is selected in the tray, a press on the bare mat
// brings that one instead.
pub fn press_mat(edit game: Game, pointer: Pointer) {
  claim is_untouched(old game, game)

  if game.grip is not none { return }
  under = layers(game).last_where(id => game.board.tile(id).piece.contains(pointer.spot))
  if under is none and game.selected is some(id) and not game.board.tile(id).is_placed {
    take_hold(edit game, id, pointer, pointer.spot, is_dragging: true)
  } else if (under else tile_beside(game, pointer)) is some(id) {
    take_hold(edit game, id, pointer, game.mat.lattice.spot(game.board.tile(id).piece.pivot()))
  } else {
    game.select(none)
  }
}

fn tile_beside(game: Game, pointer: Pointer) -> Int? {
  layers(game).last_where(id => {
    centers = game.board.tile(id).piece.cells().map(cell => game.mat.lattice.center(cell))
    centers.any(center => center.distance_to(pointer.spot) < cell_radius + pointer.slack)
  })
}

// `lift` holds the piece above a finger, which would otherwise hide it.
pub fn press_pile(edit game: Game, kind: Kind, pointer: Pointer, lift: F64) {
  claim is_untouched(old game, game)

  if game.grip is not none { return }
  id = game.top_of(kind) else return
  take_hold(edit game, id, pointer, pointer.spot.minus(Spot { y: lift }))
}

fn take_hold(edit game: Game, tile: Int, pointer: Pointer, pivot: Spot, is_dragging: Bool = false) {
  was_selected = game.selected == tile
  game.select(tile)
  game.set_grip(Grip {
    tile,
    piece: game.board.tile(tile).piece,
    pointer,
    offset: pivot.minus(pointer.spot),
    was_selected,
    is_dragging,
  })
}

pub fn move(edit game: Game, pointer: Pointer) {
  claim is_untouched(old game, game)

  held = game.grip else return
  if held.pointer.id != pointer.id { return }
  is_on_mat = game.board.tile(held.tile).is_placed
  longest_tap = if is_on_mat { min(pointer.slack, longest_tap_on_mat) } else { pointer.slack }
  if held.is_dragging or pointer.spot.distance_to(held.pointer.spot) > longest_tap {
    game.set_grip(Grip { ..held, pointer, is_dragging: true })
  }
}

// Drops the piece that's being dragged. A tap on a piece that was already selected turns it.
pub fn release(edit game: Game, pointer_id: Int) {
  claim if (old game).grip is some(grip) and grip.pointer.id == pointer_id {
    game.grip is none
      and if grip.is_dragging { moves_only(grip.tile, (old game).board, game.board) }
  } else {
    is_untouched(old game, game)
  }

  claim is_recorded(old game, game)

  held = let_go(edit game, pointer_id) else return
  if held.is_dragging {
    game.lay(held.tile, landing(held.piece, held.pivot(), game.room_for(held.tile)))
  } else if held.was_selected {
    game.run(:turn)
  }
}

pub fn cancel(edit game: Game, pointer_id: Int) {
  claim is_untouched(old game, game)

  _ = let_go(edit game, pointer_id)
}

fn let_go(edit game: Game, pointer_id: Int) -> Grip? {
  held = copy (try game.grip)
  if held.pointer.id != pointer_id { return none }
  game.set_grip(none)
  held
}
