// Everything that's on the screen while a puzzle is played.
import icons { Icon }
import widgets/shortcuts
import widgets/tooltips
import ../play/game { Game }
import ../rules/puzzle { Puzzle }
import ../words
import ./commands { CommandButton, PieceTools }
import ./mat_view { MatView }
import ./score { AreaBar, Score }
import ./tray { Tray }
import ./win_card { WinCard }

// `children` is what the player is offered after a win.
pub view TableView(title: Str, puzzle: Puzzle, can_be_beaten: Bool, children: view()) {
  var game = Game(puzzle)
  var listener = shortcuts.Listener()

  <main
    class="table"
    on.keydown={if @listener.press(event, commands.keys) is some(command) { @game.run(command) }}
  >
    <title>"{title} · Pieces Made of Themselves"</title>
    <header>
      <a class="button ghost" href="/"><Icon name={icons.arrow_left}/><span>"Puzzles"</span></a>
      <h1>{title}</h1>
      <CommandButton class="ghost" game={edit @game} command={:undo} icon={icons.undo_2}/>
      <CommandButton class="ghost" game={edit @game} command={:redo} icon={icons.redo_2}/>
      <CommandButton class="ghost" game={edit @game} command={:start_over} icon={icons.eraser}/>
    </header>
    <MatView game={edit @game}/>
    <aside>
      <Score puzzle={puzzle} board={@game.board}/>
      <AreaBar board={@game.board}/>
      if @game.score() is some(splits) {
        <WinCard puzzle={puzzle} splits={splits} can_be_beaten={can_be_beaten}>children()</WinCard>
      } else {
        <Tray game={edit @game}/>
      }
      <PieceTools game={edit @game}/>
      <p class="coach" role="status">{words.coach(@game)}</p>
    </aside>
    <tooltips.Tooltips/>
  </main>
}
