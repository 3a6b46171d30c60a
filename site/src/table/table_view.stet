// Everything that's on the screen while a puzzle is played.
import icons { Icon }
import storage
import worker
import widgets/shortcuts
import widgets/tooltips
import ../bests/bests
import ../bests/wins { ScoreRules }
import ../hints/hint { hint_for }
import ../play/game { Game }
import ../play/snapshot { Snapshot }
import ../rules/levels { Level }
import ../rules/puzzle { Puzzle }
import ../words
import ./commands { CommandButton, KeysButton, PieceTools }
import ./mat_view { MatView }
import ./score { AreaBar, Score }
import ./tray { Tray }
import ./win_card { WinCard }

// `children` is what the player is offered after a win.
pub view TableView(level: Level, puzzle: Puzzle, children: view()) {
  // Another tab's move replaces the game, so that Undo here can't erase it.
  live saved = storage.slot(
    snapshot.key_for(level.name),
    Snapshot(puzzle.start()),
    from_text: text => snapshot.read(text, puzzle),
    on.outside_change: @game = saved_game(),
  )

  var game = saved_game()
  var listener = shortcuts.Listener()
  live rules = ScoreRules(level, puzzle)
  live board = @game.board
  live score = @game.score()
  live unanswered = @game.unanswered()

  fn saved_game() -> Game {
    @saved.value.resume(puzzle) else panic("it was checked as it was read")
  }

  fn save_board(latest: Snapshot) {
    // A tab that was frozen may have missed a whole game, which its next move mustn't replace.
    @saved.read_again()
    if latest != @saved.value { @saved.set(latest) }
  }

  // These steps share a task because their order matters when storage is nearly full. A win gets
  // the first try at the room that's left. One that's refused gets another after the board is
  // saved, since a smaller board may have made room.
  task after_each_change {
    restart on @board

    latest = Snapshot(@board)
    if @score is not none { bests.count_win(@rules, latest) }
    save_board(latest)
    bests.sync()
  }

  // A change to the board drops the question, which stops the search.
  task find_hint {
    restart on @unanswered

    (own_puzzle, asked) = (copy puzzle, copy (@unanswered else return))
    found = await worker.run(() => hint_for(own_puzzle, asked))

    // If a worker can't be started, a pause is better than no hint.
    @game.answer(asked, found else hint_for(puzzle, asked))
  }

  <main
    class="table"
    on.keydown={if @listener.press(event, commands.keys) is some(command) { @game.run(command) }}
  >
    <title>"{level.title} · Pieces Made of Themselves"</title>
    <header>
      <a class="button ghost" href="/"><Icon name={icons.arrow_left}/><span>"Puzzles"</span></a>
      <h1>{level.title}</h1>
      <KeysButton/>
      <CommandButton class="ghost" game={edit @game} command={:hint} icon={icons.lightbulb}/>
      <CommandButton class="ghost" game={edit @game} command={:undo} icon={icons.undo_2}/>
      <CommandButton class="ghost" game={edit @game} command={:redo} icon={icons.redo_2}/>
      <CommandButton class="ghost" game={edit @game} command={:start_over} icon={icons.eraser}/>
    </header>
    <MatView game={edit @game}/>
    <aside>
      <Score puzzle={puzzle} board={@game.board}/>
      <AreaBar board={@game.board}/>
      if @score is some(splits) {
        <WinCard
          puzzle={puzzle}
          splits={splits}
          best={bests.of(@rules)}
          can_be_beaten={level.record < puzzle.par()}
        >
          children()
        </WinCard>
      } else {
        <Tray game={edit @game}/>
      }
      <PieceTools game={edit @game}/>
      <p class="coach" role="status">{words.coach(@game)}</p>
    </aside>
    <tooltips.Tooltips/>
  </main>
}
