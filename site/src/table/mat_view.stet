// The cutting mat, with the silhouette and the pieces that are on it.
import ../drawing/moving { MovingPiece }
import ../drawing/paths
import ../drawing/pictures { Silhouette }
import ../play/game { Game }

pub view MatView(edit game: Game) {
  live mat = @game.mat
  live puzzle = @game.puzzle
  live board = @game.board
  live coverage = @puzzle.coverage(@board)

  <div class="mat" class.won={@coverage.is_win()}>
    <svg class="ground" viewBox={paths.view_box(@mat)} aria-hidden="true">
      <Silhouette puzzle={@puzzle}/>
      <path class="grid" d={paths.grid(@mat)}/>
    </svg>
    <svg
      id="mat"
      viewBox={paths.view_box(@mat)}
      role="img"
      aria-label="The mat, with {@coverage.bare.size.with_noun("cell", "cells")} of the silhouette bare"
    >
      <defs>
        <pattern
          id="stripes"
          width="0.4"
          height="0.4"
          patternUnits="userSpaceOnUse"
          patternTransform="rotate(45)"
        >
          <rect width="0.16" height="0.4" fill="#4a0410" opacity="0.7"/>
        </pattern>
      </defs>
      for id in @game.layers() {
        piece = @board.tiles.get(id)?.piece else continue
        <MovingPiece class="placed" piece={piece} spot={@mat.lattice.spot(piece.pivot())}/>
      }
      <path class="faults" d={paths.region(@mat.lattice, @coverage.faults)}/>
      if @game.selected_tile() is some(tile) and tile.is_placed {
        <MovingPiece
          key={@game.selected}
          class="selection"
          piece={tile.piece}
          spot={@mat.lattice.spot(tile.piece.pivot())}
        />
      }
    </svg>
  </div>
}
