// Plays on the page for tests, by the mouse, the keys or a finger.
import test_tabs { BrowserTab, css }
import ../drawing/paths
import ../play/command { Command }
import ../play/game { Game }
import ../rules/levels { Level }
import ../rules/piece { Kind, Piece, larger }
import ./games { pieces }

fn pile_of(kind: Kind) -> Text {
  css(".pile[aria-label*='{kind.scale.name} {kind.family.name}']")
}

// Picks up the top of a pile, and holds it over a spot on the mat.
pub fn carry(tab: BrowserTab, pile: Str, x: F64, y: F64) {
  tab.hover(pile)
  tab.pointer_down()
  tab.point_at(css("#mat"), x, y)
}

fn parent_of(kind: Kind) -> Kind {
  Kind { ..kind, scale: larger(kind.scale) else panic("there's nothing left to split") }
}

// Splits bigger pieces until there's one of this kind in the tray.
fn stock_up(tab: BrowserTab, kind: Kind) {
  if not tab.name_of(pile_of(kind)).starts_with("0") { return }
  stock_up(tab, parent_of(kind))
  tab.press_in(pile_of(parent_of(kind)), "enter")
  tab.press("s")
}

// Plays a solution by the tray, the keys and the mouse.
pub fn solve(tab: BrowserTab, solution: Str) {
  for piece in pieces(solution) {
    stock_up(tab, piece.kind)
    spot = piece.lattice().spot(piece.pivot())
    carry(tab, pile_of(piece.kind), spot.x, spot.y)
    turns = "r ".repeat(piece.lattice().turns - 1)
    for key in "{turns} f {turns}".words() {
      if tab.attribute(css(".shadow"), "d") == paths.outline(piece) { break }
      tab.press(key)
    }

    tab.pointer_up()
  }
}

// Selects the large chair of Duck's solution, and splits it where it lies.
pub fn split_ducks_body(tab: BrowserTab) {
  select_ducks_body(tab)
  tab.click("Split")
}

pub fn select_ducks_body(tab: BrowserTab) {
  // A tap would turn a piece that's already selected.
  tab.press("escape")
  tab.point_at(css("#mat"), 3.0, 9.0)
  tab.pointer_down()
  tab.pointer_up()
}

// The key that brings a piece nearer to where it should be, and the command that it should run.
fn next_key(piece: Piece, wanted: Piece) -> (Str, Command)? {
  (at, goal) = (piece.pivot(), wanted.pivot())
  if piece.facing.is_flipped != wanted.facing.is_flipped { return ("f", :flip) }
  if piece.facing != wanted.facing { return ("r", :turn) }
  if at.y != goal.y {
    return if at.y < goal.y { ("down", :down) } else { ("up", :up) }
  }

  if at.x != goal.x {
    return if at.x < goal.x { ("right", :right) } else { ("left", :left) }
  }

  none
}

// Plays a solution by the keyboard alone. A game is played beside it, to know where pieces are.
pub fn solve_by_keys(tab: BrowserTab, level: Level, solution: Str) {
  var game = Game(level.puzzle())
  for wanted in pieces(solution) { lay_by_keys(tab, edit game, wanted) }
}

pub fn lay_by_keys(tab: BrowserTab, edit game: Game, wanted: Piece) {
  choose(tab, edit game, wanted.kind)
  tab.press("p")
  game.run(:place)
  while game.selected_tile() is some(tile)
      and next_key(tile.piece, wanted) is some((key, command)) {
    tab.press(key)
    game.run(command)
  }
}

// Selects a piece from the tray, after splitting a bigger one if there's none.
fn choose(tab: BrowserTab, edit game: Game, kind: Kind) {
  if game.top_of(kind) is none {
    choose(tab, edit game, parent_of(kind))
    tab.press("s")
    game.run(:split)
  }

  tab.press_in(pile_of(kind), "enter")
  game.select(game.top_of(kind))
}

// Plays a solution that needs no flips by the buttons, and by a finger's drags from the tray.
pub fn solve_by_finger(tab: BrowserTab, level: Level, solution: Str) {
  var game = Game(level.puzzle())
  for wanted in pieces(solution) {
    tap_pile(tab, edit game, wanted.kind)
    while game.selected_tile()?.piece.facing != wanted.facing {
      tab.tap("Turn")
      game.run(:turn)
    }

    // The piece is held 45 pixels above the finger.
    spot = wanted.lattice().spot(wanted.pivot())
    lift = 45.0 * game.mat.side / tab.bounding_box(css("#mat")).width
    tab.finger_down(pile_of(wanted.kind), 20.0, 20.0)
    tab.finger_move(css("#mat"), spot.x, spot.y + lift)
    tab.finger_up()
    game.lay(game.selected else panic("it was tapped"), wanted)
  }
}

// As `choose` does, by finger. A pile that's selected isn't tapped, since that would turn it.
fn tap_pile(tab: BrowserTab, edit game: Game, kind: Kind) {
  if game.top_of(kind) is none {
    tap_pile(tab, edit game, parent_of(kind))
    tab.tap("Split")
    game.run(:split)
  }

  if game.selected != game.top_of(kind) { tab.tap(pile_of(kind)) }
  game.select(game.top_of(kind))
}
