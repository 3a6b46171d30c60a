import test_tabs { BrowserTab, css }
import ../rules/piece { Piece }

// Splits, par and bare cells.
pub fn figures(tab: BrowserTab) -> List<Text> { tab.texts(css(".score dd")) }

pub fn piles(tab: BrowserTab) -> Text { tab.texts(css(".pile b")).join(" ") }

pub fn coach(tab: BrowserTab) -> Text { tab.texts(css(".coach")).join("") }

pub fn press_keys(tab: BrowserTab, keys: Str) {
  for key in keys.words() { tab.press(key) }
}

// The pile of a piece's kind.
pub fn pile_of(piece: Piece) -> Text {
  css(".pile[aria-label*='{piece.kind.scale.name} {piece.kind.family.name}']")
}

// Picks up the top of a pile, and holds it over a spot on the mat.
pub fn carry(tab: BrowserTab, pile: Str, x: F64, y: F64) {
  tab.hover(pile)
  tab.pointer_down()
  tab.point_at(css("#mat"), x, y)
}
