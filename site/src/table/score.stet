// The splits spent so far, and where the area is.
import ../rules/board { Board }
import ../rules/puzzle { Puzzle }

pub view Score(puzzle: Puzzle, board: Board) {
  <dl class="score">
    <div>
      <dt>"Splits"</dt><dd class.over={puzzle.rate(board.splits) == :over_par}>{board.splits}</dd>
    </div>
    <div><dt>"Par"</dt><dd>{puzzle.par()}</dd></div>
    <div><dt>"Bare cells"</dt><dd>{puzzle.coverage(board).bare.size}</dd></div>
  </dl>
}

// A bar with a length for each piece. Splits and merges cut it differently, but it stays as long.
pub view AreaBar(board: Board) {
  kinds = board.tiles.values().map(tile => tile.kind())

  <figure class="area">
    <div class="bar" aria-hidden="true">
      for i, kind in kinds.sorted_by(kind => (Int(kind.family), Int(kind.scale))) key i {
        <span
          class="family-{kind.family.name} scale-{kind.scale.name}"
          style.flex-grow="{kind.area()}"
        ></span>
      }
    </div>
    <figcaption>"{board.tiles.size} pieces, and always {board.area()} cells in all"</figcaption>
  </figure>
}
