// The pieces that aren't on the mat, in a pile for each kind.
import ../drawing/moving { MovingPiece }
import ../drawing/pictures { frame }
import ../play/game { Game }
import ../play/grip
import ../rules/family { Family }
import ../rules/piece { Kind, Piece, Scale }
import ../words
import ./hint_marks { PileMark }
import ./pointing

pub view Tray(edit game: Game) {
  live families = Family.all.filter(family => @game.board.stock.has(family))

  <div class="tray" class.mixed={@families.size > 1} role="group" aria-label="Tray">
    for family in @families {
      for scale in Scale.all { <Pile game={edit @game} kind={Kind { family, scale }}/> }
    }
  </div>
}

view Pile(edit game: Game, kind: Kind) {
  live top = @game.top_of(kind)
  live count = @game.board.in_tray(kind).size
  live piece = @top.map(id => @game.board.tile(id).piece) else Piece { kind }

  <button
    class="pile plain"
    class.bare={@top is none}
    aria-label={words.counted(@count, kind)}
    aria-pressed={@top is not none and @top == @game.selected}
    on.pointerdown={pointing.press_pile(edit @game, kind, event)}
    on.pointermove={pointing.move(edit @game, event)}
    on.pointerup={grip.release(edit @game, event.id)}
    on.pointercancel={grip.cancel(edit @game, event.id)}
    // A click with no count comes from the keyboard.
    on.click={if event.click_count == 0 { @game.select(@top) }}
  >
    <PileTop piece={@piece}/>
    <span><span class="size">"{kind.scale.name} "</span><b>"×{@count}"</b></span>
    if @game.marked_pile() is some(step) and step.pile() == kind { <PileMark step={step}/> }
  </button>
}

view PileTop(piece: Piece) {
  side = frame(Piece { kind: piece.kind }).side / share_of_pile(piece.kind.scale)

  <svg viewBox="{-side / 2.0} {-side / 2.0} {side} {side}" aria-hidden="true">
    <MovingPiece
      piece={piece}
      spot={piece.lattice().spot(piece.pivot()).minus(frame(piece).center)}
    />
  </svg>
}

// At their true sizes, small pieces would be too little to make out.
table share_of_pile(scale: Scale) -> F64 {
  :large  => 0.95
  :medium => 0.62
  :small  => 0.4
}
