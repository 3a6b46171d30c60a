// A piece that glides to wherever it's moved, turned or flipped.
import math { tau }
import ../rules/lattice { Point, Spot }
import ../rules/piece { Piece }
import ./paths
import ./pictures { Face }

// The shape is drawn about its pivot, and put at `spot` by a transform that CSS can animate.
pub view MovingPiece(piece: Piece, spot: Spot, ...g) {
  live upright = Piece { kind: piece.kind }.centered_on(Point {})

  angle = tau * F64(piece.facing.turns) / F64(piece.lattice().turns)
  (cos, sin) = (angle.cos(), angle.sin())
  mirror = if piece.facing.is_flipped { -1 } else { 1 }

  // A browser animates a matrix the short way round, where rotate() would unwind from 270 to 0.
  <g
    class="piece"
    style.transform="translate({spot.x}px, {spot.y}px) scaleX({mirror}) matrix({cos}, {sin}, {-sin}, {cos}, 0, 0)"
    ...
  >
    <g class="paper">
      <Face piece={@upright}/>
      <path class="seams" d={paths.seams(@upright)}/>
    </g>
  </g>
}
