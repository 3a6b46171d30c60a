// The cutting mat, with the silhouette and the pieces that are on it.
import ../drawing/moving { MovingPiece }
import ../drawing/paths
import ../drawing/pictures { Silhouette }
import ../play/game { Game }
import ../play/grip { Grip }
import ../play/landing { fits, landing }
import ../play/layers { layers }
import ../rules/lattice { Cell, Spot }
import ../rules/mat { Mat }
import ./hint_marks { MatMarks }
import ./pointing

pub view MatView(edit game: Game) {
  live mat = @game.mat
  live puzzle = @game.puzzle
  live whole_board = @game.board
  live board = if @dragged is some(id) { @whole_board.lifted(id) } else { @whole_board }
  live coverage = @puzzle.coverage(@board)
  live dragged = if @game.grip is some(held) and held.is_dragging { some(held.tile) } else { none }

  <div class="mat" class.dragging={@dragged is not none}>
    <svg class="ground" viewBox={paths.view_box(@mat)} aria-hidden="true">
      <Silhouette puzzle={@puzzle}/>
      <path class="grid" d={paths.grid(@mat)}/>
    </svg>
    <svg
      id="mat"
      on.pointerdown={pointing.press_mat(edit @game, event)}
      on.pointermove={pointing.move(edit @game, event)}
      on.pointerup={grip.release(edit @game, event.id)}
      on.pointercancel={grip.cancel(edit @game, event.id)}
      viewBox={paths.view_box(@mat)}
      role="img"
      aria-label="The mat, with {@coverage.bare.size.with_noun("cell", "cells")} of the silhouette bare"
    >
      <defs>
        <pattern
          id="stripes"
          width="0.4"
          height="0.4"
          patternUnits="userSpaceOnUse"
          patternTransform="rotate(45)"
        >
          <rect width="0.16" height="0.4" fill="#4a0410" opacity="0.7"/>
        </pattern>
      </defs>
      for id in layers(@game) if id != @dragged {
        piece = @board.tiles.get(id)?.piece else continue
        <MovingPiece class="placed" piece={piece} spot={@mat.lattice.spot(piece.pivot())}/>
      }
      <path class="faults" d={paths.region(@mat.lattice, @coverage.faults)}/>
      if @game.grip is some(held) and held.is_dragging {
        <HeldPiece held={held} mat={@mat} free={Set.of(@coverage.bare)}/>
      } else if @game.selected_tile() is some(tile) and tile.is_placed {
        <MovingPiece
          key={@game.selected}
          class="selection"
          piece={tile.piece}
          spot={@mat.lattice.spot(tile.piece.pivot())}
        />
      }
      if @game.hint() is some(hint) { <MatMarks hint={hint} board={@whole_board}/> }
    </svg>
  </div>
}

// The piece that's being dragged, over a shadow that shows where it would land.
view HeldPiece(held: Grip, mat: Mat, free: Set<Cell>) {
  live shadow = landing(held.piece, held.pivot(), free)

  if mat.holds(@shadow) {
    <path class="shadow" class.fits={fits(@shadow, free)} d={paths.outline(@shadow)}/>
  }
  <g transform="translate({held.pivot().x} {held.pivot().y})">
    <MovingPiece class="held" piece={held.piece} spot={Spot {}}/>
  </g>
}
