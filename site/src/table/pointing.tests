import test_tabs { BrowserTab, css, open_tab, wait }
import ../rules/lattice { Point, Spot }
import ../rules/solutions { par_solution }
import ../testing/games { game_with, pieces, saved_text }
import ../testing/players { carry }
import ../testing/tabs {
  coach, figures, open_game, open_on_phone, piles, press_keys, saved_pieces, store_board,
}

with test_tabs

const mat = css("#mat")

// The duck's body has room for a large chair whose inner corner is at 6, 8.
fn duck_with_body() -> BrowserTab {
  tab = open_tab("/play/duck")
  carry(tab, "2 large chairs", 5.3, 8.4)
  expect tab.count(css(".shadow.fits")) == 1
  tab.pointer_up()
  tab
}

test "a piece that's dropped near its place slides in, and is drawn there" {
  tab = duck_with_body()
  expect figures(tab) == ["0", "3", "48"] and piles(tab) == "×1 ×0 ×0"
  tab.set_reduced_motion(true)
  wait(1s)
  duck = tab.bounding_box(css(".silhouette"))
  body = tab.bounding_box(css(".placed .face"))
  cell = duck.width / 14.0
  expect [body.x - duck.x, body.y - duck.y, body.width].map(length => (length / cell).round())
    == [2.0, 4.0, 8.0]
}

test "a tap selects a piece, another turns it, and a drag off the mat puts it back" {
  tab = duck_with_body()
  tab.press("escape")
  for bare in ["48", "56"] {
    tab.point_at(mat, 3.0, 5.0)
    tab.pointer_down()
    tab.pointer_up()
    expect figures(tab)[2] == bare
  }

  tab.pointer_down()
  tab.point_at(mat, 17.0, 5.0)
  tab.pointer_up()
  expect figures(tab)[2] == "96" and piles(tab) == "×2 ×0 ×0"
}

test "a tap on a pile and a tap on the mat place a piece" {
  tab = open_tab("/play/duck")
  tab.tap("2 large chairs")
  tab.finger_down(mat, 6.0, 8.0)
  tab.finger_up()
  expect figures(tab)[2] == "48"
}

test "a piece on top of another covers nothing more" {
  tab = duck_with_body()
  carry(tab, "1 large chair", 6.0, 8.0)
  tab.pointer_up()
  expect figures(tab)[2] == "48" and coach(tab).starts_with("48 striped cells")
}

test "a piece in the air can be turned, but not split or undone, and Escape lets go" {
  tab = duck_with_body()
  tab.pointer_down()
  tab.point_at(mat, 5.6, 8.4)
  press_keys(tab, "s ctrl+z r")
  tab.pointer_up()
  expect figures(tab) == ["0", "3", "56"]
  carry(tab, "1 large chair", 8.0, 8.0)
  tab.press("escape")
  tab.pointer_up()
  expect figures(tab) == ["0", "3", "56"] and piles(tab) == "×1 ×0 ×0"
}

test "a second finger doesn't take over a drag, and an interrupted drag changes nothing" {
  tab = duck_with_body()
  tab.finger_down(mat, 3.0, 9.0)
  tab.finger_move(mat, 9.0, 5.0)
  tab.finger_down(mat, 12.0, 12.0, finger: 2)
  tab.finger_up(finger: 2)
  expect tab.count(css(".held")) == 1
  tab.cancel_touch()
  expect tab.count(css(".held")) == 0 and figures(tab)[2] == "48"
  tab.finger_down(mat, 3.0, 9.0)
  tab.finger_move(mat, 1.0, 9.0)
  tab.finger_up()
  expect figures(tab)[2] == "64"
}

test "a piece in the air leaves its place, follows the pointer, and has a shadow only on the mat" {
  tab = duck_with_body()
  tab.pointer_down()
  tab.point_at(mat, 9.3, 4.4)
  expect tab.count(css(".placed")) == 0
  expect tab.name_of(mat) == "The mat, with 96 cells of the silhouette bare"
  expect tab.count(css(".shadow")) == 1 and tab.count(css(".shadow.fits")) == 0

  // It was picked up 0.7 to the left of its middle and 0.4 below, and it's 8 cells wide.
  tab.set_reduced_motion(true)
  wait(1s)
  (duck, held) = (tab.bounding_box(css(".silhouette")), tab.bounding_box(css(".held .face")))
  cell = duck.width / 14.0
  expect [held.x - duck.x, held.y - duck.y].map(length => (length / cell).round()) == [6.0, 0.0]

  tab.point_at(mat, 17.0, 5.0)
  expect tab.count(css(".shadow")) == 0 and tab.count(css(".held")) == 1
}

test "a tap may wander a few pixels, and further with a finger, and still turn a piece" {
  // A cell is about 42 pixels wide.
  (is_finger, wander, bare) = each((false, 0.06, "56"), (false, 0.17, "48"), (true, 0.17, "56"))
  tab = duck_with_body()
  if is_finger {
    tab.finger_down(mat, 3.0, 5.0)
    tab.finger_move(mat, 3.0 + wander, 5.0)
    tab.finger_up()
  } else {
    tab.point_at(mat, 3.0, 5.0)
    tab.pointer_down()
    tab.point_at(mat, 3.0 + wander, 5.0)
    tab.pointer_up()
  }

  expect figures(tab)[2] == bare
}

fn swipe(tab: BrowserTab, from: Spot, cells_right: F64) {
  tab.finger_down(mat, from.x, from.y)
  tab.finger_move(mat, from.x + cells_right, from.y)
  tab.finger_up()
}

test "on a small phone, a drag of one cell moves a piece, and a wobble of 3 pixels turns it" {
  mitten = pieces("mitten L0@15,18")[0]
  game = game_with(:hand_of_hands, [mitten])
  tab = open_on_phone("/play/hand_of_hands", 375, 553)
  store_board(tab, :hand_of_hands, saved_text(game.board))
  for x in [17.0, 18.0] { swipe(tab, Spot { x, y: 26.0 }, 1.0) }
  moved = mitten.moved(Point { x: 2 })
  expect saved_pieces(tab, :hand_of_hands) == [moved] and coach(tab).starts_with("That fits.")

  swipe(tab, Spot { x: 19.0, y: 26.0 }, 3.0 * game.mat.side / tab.bounding_box(mat).width)
  expect saved_pieces(tab, :hand_of_hands) == [moved.turned(1)]
}

// Par's solution without the beak, the small chair on the head and the two leftmost on the back.
const far_from_beak = "chair L0@2,4 M0@2,0 M3@10,10 S3@12,6 S0@9,6 S2@12,8 S1@12,10"

test "however the beak is put back, Merge lifts the three small chairs nearest to where it lay" {
  tab = open_game(:duck, game_with(:duck, pieces(par_solution(:duck))))
  tab.point_at(mat, 1.5, 2.5)
  tab.pointer_down()
  if each(some((18.0, 5.0)), (12.0, 14.8), none) is some((x, y)) {
    tab.point_at(mat, x, y)
    tab.pointer_up()
  } else {
    tab.pointer_up()
    tab.click("Put back")
  }

  tab.click("Merge")
  expect piles(tab) == "×0 ×1 ×0"
  expect Set.of(saved_pieces(tab, :duck)) == Set.of(pieces(far_from_beak))
}

test "after a reload, Merge still lifts the chairs nearest to where the beak lay" {
  tab = open_game(:duck, game_with(:duck, pieces(par_solution(:duck))))
  tab.point_at(mat, 1.5, 2.5)
  tab.pointer_down()
  tab.point_at(mat, 18.0, 5.0)
  tab.pointer_up()
  tab.reload()
  tab.click("1 small chair")
  tab.click("Merge")
  expect Set.of(saved_pieces(tab, :duck)) == Set.of(pieces(far_from_beak))
  expect coach(tab) == "Merged into 1 medium chair in the tray, using 3 from the mat."
}

test "the right button doesn't turn a piece, on the mat or in the tray" {
  tab = duck_with_body()
  tab.point_at(mat, 3.0, 5.0)
  tab.right_click(mat)
  tab.right_click("1 large chair")
  expect figures(tab)[2] == "48" and tab.count(css(".selection")) == 1
}

test "an interrupted drag from the tray leaves the piece there" {
  tab = open_tab("/play/duck")
  tab.finger_down("2 large chairs", 40.0, 30.0)
  tab.finger_move(mat, 6.0, 8.0)
  expect tab.count(css(".held")) == 1
  tab.cancel_touch()
  expect tab.count(css(".held")) == 0 and piles(tab) == "×2 ×0 ×0"
}

test "a second tap on a pile turns the piece that it shows" {
  tab = open_tab("/play/duck")
  var drawn = List<Text?>()
  for _ in 0..5 {
    tab.click("2 large chairs")
    drawn.push(tab.attribute(css(".pile[aria-pressed='true'] .piece"), "style"))
  }

  expect Set.of(drawn).size == 4 and drawn[4] == drawn[0]
}

test "a click that slips on a pile isn't a move, so Redo still works" {
  tab = duck_with_body()
  tab.click("Undo")
  tab.point_at("2 large chairs", 30.0, 30.0)
  tab.pointer_down()
  tab.point_at("2 large chairs", 36.0, 30.0)
  tab.pointer_up()
  tab.click("Redo")
  expect figures(tab)[2] == "48"
}
