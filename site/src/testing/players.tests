// Plays on the page for tests, by the mouse, the keys or a finger.
import test_tabs { BrowserTab, css }
import ../drawing/paths
import ../play/command { Command }
import ../play/game { Game }
import ../rules/levels { Level }
import ../rules/piece { Kind, Piece }
import ./games { pieces, piles_to_split }

fn pile_of(kind: Kind) -> Text {
  css(".pile[aria-label*='{kind.scale.name} {kind.family.name}']")
}

type Control = keys | finger

// A finger doesn't tap a pile that's selected, since that would turn it.
fn select_pile(tab: BrowserTab, kind: Kind, control: Control) {
  match control {
    :keys => tab.press_in(pile_of(kind), "enter")
    :finger => if tab.attribute(pile_of(kind), "aria-pressed") != "true" { tab.tap(pile_of(kind)) }
  }
}

// Splits bigger pieces until there's one of this kind in the tray, and returns the piles it split.
fn stock_up(tab: BrowserTab, kind: Kind, control: Control) -> List<Kind> {
  piles = piles_to_split(kind, pile => not tab.name_of(pile_of(pile)).starts_with("0"))
  for pile in piles {
    select_pile(tab, pile, control)
    if control == :keys { tab.press("s") } else { tab.tap("Split") }
  }

  piles
}

// Selects a piece from the tray, on the page and in a game that's played beside it.
fn choose(tab: BrowserTab, edit game: Game, kind: Kind, control: Control) {
  for pile in stock_up(tab, kind, control) {
    game.select(game.top_of(pile))
    game.run(:split)
  }

  select_pile(tab, kind, control)
  game.select(game.top_of(kind) else panic("the page has a piece that the game doesn't"))
}

// Picks up the top of a pile, and holds it over a spot on the mat.
pub fn carry(tab: BrowserTab, pile: Str, x: F64, y: F64) {
  tab.hover(pile)
  tab.pointer_down()
  tab.point_at(css("#mat"), x, y)
}

// Plays a solution by the tray, the keys and the mouse.
pub fn solve(tab: BrowserTab, solution: Str) {
  for piece in pieces(solution) { lay_by_mouse(tab, piece) }
}

pub fn lay_by_mouse(tab: BrowserTab, piece: Piece) {
  _ = stock_up(tab, piece.kind, :keys)
  spot = piece.lattice().spot(piece.pivot())
  carry(tab, pile_of(piece.kind), spot.x, spot.y)
  turns = "r ".repeat(piece.lattice().turns - 1)
  for key in "{turns} f {turns}".words() {
    if tab.attribute(css(".shadow"), "d") == paths.outline(piece) { break }
    tab.press(key)
  }

  tab.pointer_up()
}

// Selects the large chair of Duck's solution, and splits it where it lies.
pub fn split_ducks_body(tab: BrowserTab) {
  select_ducks_body(tab)
  tab.click("Split")
}

pub fn select_ducks_body(tab: BrowserTab) {
  // A tap would turn a piece that's already selected.
  tab.press("escape")
  tab.point_at(css("#mat"), 3.0, 9.0)
  tab.pointer_down()
  tab.pointer_up()
}

// The key that brings a piece nearer to where it should be, and the command that it should run.
fn next_key(piece: Piece, wanted: Piece) -> (Str, Command)? {
  (at, goal) = (piece.pivot(), wanted.pivot())
  if piece.facing.is_flipped != wanted.facing.is_flipped { return ("f", :flip) }
  if piece.facing != wanted.facing { return ("r", :turn) }
  if at.y != goal.y {
    return if at.y < goal.y { ("down", :down) } else { ("up", :up) }
  }

  if at.x != goal.x {
    return if at.x < goal.x { ("right", :right) } else { ("left", :left) }
  }

  none
}

// Plays a solution by the keyboard alone. A game is played beside it, to know where pieces are.
pub fn solve_by_keys(tab: BrowserTab, level: Level, solution: Str) {
  var game = Game(level.puzzle())
  for wanted in pieces(solution) { lay_by_keys(tab, edit game, wanted) }
}

pub fn lay_by_keys(tab: BrowserTab, edit game: Game, wanted: Piece) {
  choose(tab, edit game, wanted.kind, :keys)
  tab.press("p")
  game.run(:place)
  while game.selected_tile() is some(tile)
      and next_key(tile.piece, wanted) is some((key, command)) {
    tab.press(key)
    game.run(command)
  }
}

// Plays a solution that needs no flips by the buttons, and by a finger's drags from the tray.
pub fn solve_by_finger(tab: BrowserTab, level: Level, solution: Str) {
  var game = Game(level.puzzle())
  for wanted in pieces(solution) {
    choose(tab, edit game, wanted.kind, :finger)
    while game.selected_tile()?.piece.facing != wanted.facing {
      tab.tap("Turn")
      game.run(:turn)
    }

    // The piece is held 45 pixels above the finger.
    spot = wanted.lattice().spot(wanted.pivot())
    lift = 45.0 * game.mat.side / tab.bounding_box(css("#mat")).width
    tab.finger_down(pile_of(wanted.kind), 20.0, 20.0)
    tab.finger_move(css("#mat"), spot.x, spot.y + lift)
    tab.finger_up()
    game.lay(game.selected else panic("it was tapped"), wanted)
  }
}
