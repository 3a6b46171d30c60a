import test_tabs { BrowserTab, css, open_tab }
import ../drawing/paths
import ../play/helpers { pieces }
import ../rules/records { better_solution }
import ../rules/solutions { par_solution }

with test_tabs

// Plays a solution that's written largest first, by the tray, the keys and the mouse.
fn solve(tab: BrowserTab, solution: Str) {
  for piece in pieces(solution) {
    pile = css(".pile:nth-child({Int(piece.kind.scale) + 1})")
    if tab.name_of(pile).starts_with("0") {
      if tab.name_of(css(".pile:nth-child(2)")).starts_with("0") {
        tab.press_in(css(".pile:nth-child(1)"), "enter")
        tab.press("s")
      }

      if piece.kind.scale == :small {
        tab.press_in(css(".pile:nth-child(2)"), "enter")
        tab.press("s")
      }
    }

    spot = piece.lattice().spot(piece.pivot())
    tab.hover(pile)
    tab.pointer_down()
    tab.point_at(css("#mat"), spot.x, spot.y)
    for key in "r r r r r f r r r r r".words() {
      if tab.attribute(css(".shadow"), "d") == paths.outline(piece) { break }
      tab.press(key)
    }

    tab.pointer_up()
  }
}

test "par is recognized, and a needless split goes over it" {
  set_time_limit(120s)
  tab = open_tab("/play/duck")
  solve(tab, par_solution(:duck))
  expect tab.texts(css(".win :is(h2, p)")) == ["Right on par", "It took 3 splits, and par is 3."]
  tab.point_at(css("#mat"), 3.0, 9.0)
  tab.pointer_down()
  tab.pointer_up()
  tab.click("Split")
  expect tab.is_visible("Filled, 1 over par")
  tab.click("Next: Heart")
  expect tab.texts(css(".score dd")) == ["0", "9", "144"]
}

test "beating par is recognized, until the last piece is taken back" {
  set_time_limit(120s)
  tab = open_tab("/play/sailboat")
  solve(tab, better_solution(:sailboat) else "")
  expect tab.texts(css(".win :is(h2, p)")) == ["You beat par!", "It took 3 splits, and par is 4."]
  tab.click("Undo")
  expect tab.count(css(".win")) == 0
}
