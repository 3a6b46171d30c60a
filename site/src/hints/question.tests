import ../play/command { Command }
import ../play/game { Game }
import ../play/grip { Pointer }
import ../play/layers { layers }
import ../rules/lattice { Spot }
import ../rules/levels { Level }
import ../rules/piece { Kind, Scale }
import ../rules/solutions { par_solution }
import ../testing/games { game_with, lay_from_tray, pieces, run_all }
import ./hint { hint_for }

fn ask(edit game: Game) {
  game.run(:hint)
  if game.unanswered() is some(board) { game.answer(copy board, hint_for(game.puzzle, board)) }
}

fn asked_on_duck(placed: Str) -> Game {
  var game = game_with(:duck, pieces("chair {placed}"))
  game.select(none)
  ask(edit game)
  game
}

fn has_outline(game: Game) -> Bool { game.hint() is some(:lay(_, _)) }

test "an outline stays while a piece is walked to it, or put back for another, until it's filled" {
  var game = asked_on_duck("")
  for command in [Command.select_next, :turn, :place, :put_back, :turn_back, :place, :down, :down] {
    game.run(command)
    expect has_outline(game) and game.marked_pile() is none
  }

  game.run(:left)
  expect game.question is none
  game.run(:undo)
  expect game.question is none
}

test "a chair fills an outline whichever of its two facings it has" {
  var game = asked_on_duck("")
  lay_from_tray(edit game, pieces("chair L3f@10,12")[0])
  expect game.question is none
}

test "an outline goes when a second piece is laid, or one that was on the mat changes" {
  var game = asked_on_duck("L0@2,4")
  lay_from_tray(edit game, pieces("chair M0@6,4")[0])
  expect has_outline(game)
  if each(true, false) {
    lay_from_tray(edit game, pieces("chair M0@10,4")[0])
  } else {
    game.select(layers(game)[0])
    expect has_outline(game)
    game.run(each(Command.left, :turn, :split, :put_back))
  }

  expect game.question is none
}

test "a pile's mark moves on as the tray is split, and goes once the piece is there" {
  var game = game_with(:rabbit, pieces(par_solution(:rabbit))[..8])
  ask(edit game)
  for scale in [Scale.large, :medium] {
    pile = Kind { family: :mitten, scale }
    expect game.marked_pile() == :split(pile)
    game.select(game.top_of(pile))
    game.run(:split)
  }

  expect has_outline(game) and game.marked_pile() is none
}

test "other marks outlast a selection and a refusal, and go at any change, even in the tray" {
  var game = asked_on_duck("L0@2,2")
  game.select(game.top_of(Kind { family: :chair, scale: :large }))
  game.run(:merge)
  expect game.hint() is some(:put_back(_, :dead_end))
  game.run(each(Command.turn, :split, :place, :undo))
  expect game.question is none
}

test "starting over clears an outline, whether or not there's anything else to clear" {
  var game = asked_on_duck("")
  if each(true, false) { run_all(edit game, [:select_next, :split]) }
  expect has_outline(game)
  game.run(:start_over)
  expect game.question is none
}

test "an answer is dropped if the board has changed, even if a new question is waiting" {
  var game = Game(Level.duck.puzzle())
  run_all(edit game, [:select_next, :hint])
  before = copy (game.unanswered() else panic("it was asked"))
  run_all(edit game, each([Command.turn], [:turn, :undo], [:place, :hint]))
  game.answer(before, hint_for(game.puzzle, before))
  expect game.hint() is none
}

test "Hint does nothing during a drag" {
  var game = Game(Level.duck.puzzle())
  game.select(0)
  grip.press_mat(edit game, Pointer { id: 1, spot: Spot { x: 6.0, y: 8.0 }, slack: 0.2 })
  game.run(:hint)
  expect game.question is none and game.grip?.is_dragging == true
}

test "a piece that's to be put back can be tapped, though par's pieces hide all of it" {
  hidden = pieces("chair M0@3,5")[0]
  var game = game_with(:cat, [hidden] + pieces("chair M0@2,4 M2@8,8 S2@4,10 S1@6,8 S2@8,10 S0@6,9"))
  ask(edit game)
  some(:put_back(id, _)) = game.hint() else panic("cells are striped")
  expect game.board.tile(id).piece == hidden
  game.select(none)
  spot = game.mat.lattice.center(game.board.tile(id).piece.cells()[each(0..12)])
  grip.press_mat(edit game, Pointer { id: 1, spot, slack: 0.2 })
  expect game.selected == id
}
