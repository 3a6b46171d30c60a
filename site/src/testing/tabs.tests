// Opens the page for tests, and reads back what it shows and saves.
import json
import test_tabs { BrowserTab, becomes_true, css, open_blank_tab, wait }
import ../drawing/paths
import ../play/game { Game }
import ../play/snapshot { Snapshot }
import ../rules/levels { Level }
import ../rules/piece { Piece }
import ../rules/solutions { par_solution }
import ./games { pieces, saved_text }

// Splits, par and bare cells.
pub fn figures(tab: BrowserTab) -> List<Text> { tab.texts(css(".score dd")) }

pub fn piles(tab: BrowserTab) -> Text { tab.texts(css(".pile b")).join(" ") }

pub fn coach(tab: BrowserTab) -> Text { tab.texts(css(".coach")).join("") }

pub fn win_card(tab: BrowserTab) -> List<Text> { tab.texts(css(".win :is(h2, p)")) }

pub fn press_keys(tab: BrowserTab, keys: Str) {
  for key in keys.words() { tab.press(key) }
}

pub fn ask_for_hint(tab: BrowserTab) {
  tab.press("h")
  expect becomes_true(2s, () => tab.count(css(".marks")) == 1)
}

// Asks for a hint, and returns the piece of par's solution that it outlines.
pub fn ask_for_outline(tab: BrowserTab, level: Level) -> Piece {
  ask_for_hint(tab)
  outline = tab.attribute(css(".outlined path.line"), "d")
  outlined = pieces(par_solution(level)).first_where(piece => paths.outline(piece) == outline)
  outlined else panic("it isn't one of par's")
}

pub fn open_on_phone(address: Str, width: Int, height: Int) -> BrowserTab {
  tab = open_blank_tab()
  tab.add_touch_screen()
  tab.resize(width, height)
  tab.visit(address)
  tab
}

// Saves a level's board, as another tab would. The text needn't be that of a real one.
pub fn store_board(tab: BrowserTab, level: Level, text: Str, is_heard: Bool = true) {
  tab.store(:local, "board.{level.name}", text, is_heard: is_heard)
}

// The pieces on the mat, as the page has saved them.
pub fn saved_pieces(tab: BrowserTab, level: Level) -> List<Piece> {
  text = tab.stored(:local, "board.{level.name}") else panic("nothing is saved")
  game = json.decode<Snapshot>(text).resume(level.puzzle()) else panic("it can't be resumed")
  game.board.placed()
}

pub fn open_game(level: Level, game: Game) -> BrowserTab {
  tab = open_blank_tab()
  store_board(tab, level, saved_text(game.board))
  tab.visit("/play/{level.name}")
  tab
}

// Points at both ends of each piece, and expects that the browser has drawn one of its kind there.
pub fn expect_drawn(tab: BrowserTab, solution: Str) {
  tab.set_reduced_motion(true)
  wait(1s)
  for piece in pieces(solution) {
    cells = piece.cells().sorted_by(cell => (cell.x, cell.y))
    for cell in [cells[0], cells[cells.size - 1]] {
      spot = piece.lattice().center(cell)
      tab.point_at(css("#mat"), spot.x, spot.y)
      expect tab.count(
        css(".placed:hover .family-{piece.kind.family.name}.scale-{piece.kind.scale.name}")
      ) == 1
    }
  }
}

// Expects each of these parts to be wholly in the window, and clear of the others.
pub fn expect_laid_out(tab: BrowserTab, parts: Str, width: Int, height: Int) {
  expect not tab.overflows_horizontally(css("html"))
  boxes = tab.bounding_boxes(css(parts))
  for i, box in boxes {
    expect box.x >= 0.0 and box.x + box.width <= F64(width)
    expect box.y >= 0.0 and box.y + box.height <= F64(height)
    expect not boxes[..i].any(other => other.overlaps(box))
  }
}
