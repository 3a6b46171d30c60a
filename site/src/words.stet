// What the page says about the game.
import ./hints/hint { Hint }
import ./play/game { Game }
import ./play/refusal { Refusal }
import ./rules/family { Family }
import ./rules/levels { Level }
import ./rules/piece { Kind }
import ./rules/puzzle { Rating }

pub fn habit(family: Family) -> Str {
  match family {
    :chair => "It's its own mirror image, so a flip is only a turn. It always leaves a corner of its square bare."
    :boat => "Half a hexagon, with six ways to turn. Its slanted ends never stack straight."
    :boot => "Thin enough for a finger one cell wide, but its toe has to go somewhere, and a left won't do for a right."
    :mitten => "A little hand that's nearly a block. Its thumb always needs something to hold."
    :sphinx =>
      "The riddler. Three of its four children come out mirrored, and it fits almost nowhere."
  }
}

// Such as "3 medium chairs".
pub fn counted(count: Int, kind: Kind) -> Text {
  "{count} {kind.scale.name} {if count == 1 { kind.family.name } else { kind.family.plural }}"
}

// `ratings` has the rating of each best, for the levels that have one.
pub fn totals(ratings: [Rating]) -> Text {
  filled = "{ratings.size} of {Level.all.size} filled"
  under_par = ratings.count(rating => rating == :under_par)
  if under_par == 0 { filled } else { "{filled}, {under_par} under par" }
}

// A sentence about what has just happened, or else about what to do next.
pub fn coach(game: Game) -> Text {
  match game.outcome {
    :refused(why) => reason(why)
    :merged(kind, lifted) if lifted > 0 =>
      "Merged into {counted(1, kind)} in the tray, using {lifted} from the mat."
    _ if game.question is not none =>
      game.hint().map(hint => told(game, hint)) else "Looking for a hint…"
    :split(kind) => "Split into {counted(4, kind)}."
    :merged(kind, _) => "Merged into {counted(1, kind)}. You get a split back."
    else => advice(game)
  }
}

// These have to fit in two lines on the smallest phone.
fn told(game: Game, hint: Hint) -> Text {
  match hint {
    :put_back(id, why) => {
      marked = "Put back the marked {named(game.board.tile(id).kind())}."
      match why {
        :striped => "Some cells are striped. {marked}"
        :dead_end => "This is a dead end. {marked}"
        :unsure => "I couldn't tell if this can be won. {marked}"
      }
    }
    :merge(_) => "The four marked pieces make a bigger one. Select one of them, and merge."
    :lay(piece, splits) => {
      score = "{splits.with_noun("split", "splits")}, {against_par(game, splits)}"
      match game.marked_pile() {
        some(:split(_)) => "Split the marked pile. The outline is a {named(piece.kind)}: {score}."
        some(:merge(_)) => "Merge the marked pile. The outline is a {named(piece.kind)}: {score}."
        none => "Lay a {named(piece.kind)} in the outline. That leads to {score}."
      }
    }
  }
}

fn named(kind: Kind) -> Text { "{kind.scale.name} {kind.family.name}" }

fn against_par(game: Game, splits: Int) -> Text {
  gap = (splits - game.puzzle.par()).abs()
  match game.puzzle.rate(splits) {
    :under_par => "{gap} under par"
    :par => "right on par"
    :over_par => "{gap} over par"
  }
}

fn reason(why: Refusal) -> Text {
  match why {
    :nothing_selected => "Choose a piece first."
    :too_small => "A small piece is as small as they get."
    :too_large => "A large piece is as large as they get."
    :too_few(count) => "A merge takes four matching pieces, and you have {count}."
    :nothing_to_do => "There's nothing to change."
    :already_won => "You've won, so there's nothing left to hint at."
  }
}

fn advice(game: Game) -> Text {
  coverage = game.puzzle.coverage(game.board)
  if coverage.is_win() { return "Every cell is covered exactly once." }
  if not coverage.faults.is_empty() {
    cells = coverage.faults.size.with_noun("striped cell is", "striped cells are")
    return "{cells} covered twice, or outside the silhouette."
  }

  match game.selected_tile()?.is_placed {
    some(true) => "That fits. Tap it to turn it, or drag it off the mat to put it back."
    some(false) => "Drag it onto the mat, or tap where it should go. Tap it again to turn it."
    none => "Drag pieces from the tray to fill the dark shape. Split one only when it won't fit."
  }
}
