// What a hint draws. Its marks are dashed, in a color that nothing else has.
import icons { Icon }
import ../drawing/paths
import ../hints/hint { Hint }
import ../hints/supply { Supply }
import ../rules/board { Board }
import ../rules/mat { Mat }
import ../rules/piece { Piece }

pub view MatMarks(hint: Hint, board: Board) {
  match hint {
    :lay(piece, _) => <Marks class="outlined" pieces={[piece]}/>
    :put_back(id, _) => <Marks class="marked" pieces={pieces_of(board, [id])}/>
    :merge(ids) => <Marks class="marked" pieces={pieces_of(board, ids)}/>
  }
}

fn pieces_of(board: Board, ids: [Int]) -> List<Piece> {
  ids.filter_map(id => board.tiles.get(id)?.piece)
}

view Marks(pieces: [Piece], ...g) {
  first = pieces.first() else return
  is_small = first.kind.scale == :small
  edges = pieces.map(paths.outline).join("")

  <g class="marks" class.fine={is_small} ...>
    <path class="casing" d={edges}/>
    <path class="line" d={edges}/>

    // On a phone a small piece is easy to miss, so it gets a ring as well.
    if is_small {
      corners =
        pieces.flat_map(piece => piece.outline()).map(corner => first.lattice().spot(corner))
      center = Mat.enclosing(first.lattice(), corners, 0.0).center
      radius = (corners.map(corner => corner.distance_to(center)).max() else 0.0) + 1.0
      <circle class="casing" cx={center.x} cy={center.y} r={radius}/>
      <circle class="line" cx={center.x} cy={center.y} r={radius}/>
    }
  </g>
}

pub view PileMark(step: Supply) {
  <span class="pile-mark">
    <Icon name={if step is :split(_) { icons.scissors } else { icons.shrink }}/>
  </span>
}
