// Still pictures of pieces and puzzles.
import ../rules/family { Family }
import ../rules/mat { Mat }
import ../rules/piece { Kind, Piece }
import ../rules/puzzle { Puzzle }
import ./paths

pub view Face(piece: Piece) {
  <path
    class="face family-{piece.kind.family.name} scale-{piece.kind.scale.name}"
    d={paths.outline(piece)}
  />
}

pub view Silhouette(puzzle: Puzzle) {
  <path class="silhouette" d={paths.region(puzzle.lattice, puzzle.target)}/>
}

pub view Thumbnail(puzzle: Puzzle, pieces: [Piece]) {
  <svg
    class="thumbnail"
    viewBox={paths.view_box(Mat.around(puzzle.lattice, puzzle.target))}
    aria-hidden="true"
  >
    <Silhouette puzzle={puzzle}/>
    for i, piece in pieces key i { <Face piece={piece}/> }
  </svg>
}

// The smallest square that holds a piece.
pub fn frame(piece: Piece) -> Mat {
  Mat.enclosing(piece.lattice(), piece.outline().map(corner => piece.lattice().spot(corner)), 0.0)
}

// A family's shape, made of four of itself, one of which is made of four more.
pub view Dissection(family: Family) {
  whole = Piece { kind: Kind { family, scale: :large } }
  mediums = whole.quarters() else return
  smalls = mediums[0].quarters() else return

  <svg
    class="dissection"
    viewBox={paths.view_box(frame(whole))}
    role="img"
    aria-label="How a {family.name} splits"
  >
    for i, piece in mediums key i { <Face piece={piece}/> }
    for i, piece in smalls key i { <Face piece={piece}/> }
  </svg>
}
