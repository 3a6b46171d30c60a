// Playing a level by finger, on a phone.
import test_tabs { css }
import ../rules/solutions { par_solution }
import ../testing/games { pieces }
import ../testing/players { solve_by_finger }
import ../testing/tabs {
  expect_laid_out, figures, open_on_phone, piles, press_keys, saved_pieces, win_card,
}

with test_tabs

test "in the smallest window, Duck can be won by finger, and its card scrolled to" {
  set_time_limit(120s)
  tab = open_on_phone("/play/duck", 320, 256)
  solve_by_finger(tab, :duck, par_solution(:duck))
  expect win_card(tab) == ["Right on par", "It took 3 splits, and par is 3."]

  // From the top of the page, one swipe beside the mat brings the whole card into view.
  tab.scroll_by(css(".score"), 0.0, -1000.0)
  tab.finger_down(css("main"), 270.0, 240.0)
  tab.finger_move(css("main"), 270.0, 20.0)
  tab.finger_up()
  expect_laid_out(tab, ".win :is(h2, p, a)", 320, 256)
  tab.tap("Next: Heart")
  expect figures(tab) == ["0", "9", "144"]
}

test "a chair that hangs over the score can be dragged back up, even by the part under Par" {
  tab = open_on_phone("/play/duck", 375, 667)
  tab.set_reduced_motion(true)
  press_keys(tab, "n p {"down ".repeat(14)}")
  expect saved_pieces(tab, :duck) == pieces("chair L0@3,10") and figures(tab) == ["0", "3", "88"]

  // The mat is 17 cells across.
  cell = tab.bounding_box(css("#mat")).width / 17.0
  par = tab.bounding_box(css("dt", text: "Par"))
  tab.finger_down(css("main"), par.x + 5.0, par.y + 5.0)
  tab.finger_move(css("main"), par.x + 5.0 - cell, par.y + 5.0 - 6.0 * cell)
  tab.finger_up()
  expect figures(tab) == ["0", "3", "48"]
}

test "on a phone, a piece that's dragged from the tray is held above the finger" {
  tab = open_on_phone("/play/duck", 390, 800)
  tab.finger_down("2 large chairs", 40.0, 30.0)

  // The duck's body is at 6, 8, and a cell is about 22 pixels wide.
  tab.finger_move(css("#mat"), 6.0, 10.0)
  expect tab.count(css(".shadow.fits")) == 1
  tab.finger_up()
  expect figures(tab) == ["0", "3", "48"] and piles(tab) == "×1 ×0 ×0"
}
