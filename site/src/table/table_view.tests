import test_tabs { css, open_tab }
import ../drawing/paths { area_of }
import ./helpers { coach, figures, piles, press_keys }

with test_tabs

test "splits and merges change the piles and the score, but not the area" {
  tab = open_tab("/")
  tab.click(css(".level", showing: "Duck"))
  expect figures(tab) == ["0", "3", "96"] and piles(tab) == "×2 ×0 ×0"
  tab.click("2 large chairs")
  tab.click("Split")
  tab.click("Split")
  expect figures(tab) == ["2", "3", "96"] and piles(tab) == "×1 ×3 ×4"
  expect coach(tab) == "Split into 4 small chairs."
  expect tab.is_visible("8 pieces, and always 96 cells in all")
  expect ["48", "12", "3"].map(area => tab.count(css(".bar [style*='flex-grow: {area}']")))
    == [1, 3, 4]
  tab.click("Merge")
  expect figures(tab) == ["1", "3", "96"] and piles(tab) == "×1 ×4 ×0"
  expect tab.is_visible("5 pieces, and always 96 cells in all")
}

test "a move that can't be made is explained" {
  tab = open_tab("/play/duck")
  press_keys(tab, "s")
  expect coach(tab) == "Choose a piece first."
  press_keys(tab, "n m")
  expect coach(tab) == "A large piece is as large as they get."
  press_keys(tab, "s s s")
  expect coach(tab) == "A small piece is as small as they get."
  tab.click("3 medium chairs")
  press_keys(tab, "m")
  expect coach(tab) == "A merge takes four matching pieces, and you have 3."
}

test "the keys place a piece, and the cells that stick out are striped" {
  tab = open_tab("/play/duck")
  press_keys(tab, "n p down down left")
  expect figures(tab) == ["0", "3", "48"] and coach(tab).starts_with("That fits.")
  press_keys(tab, "left")
  expect coach(tab) == "8 striped cells are covered twice, or outside the silhouette."
  expect area_of(tab.attribute(css(".faults"), "d") else "", :square) == 8
  tab.click("Undo")
  expect figures(tab) == ["0", "3", "48"]
  tab.click("Put back")
  expect figures(tab) == ["0", "3", "96"] and tab.count(css(".placed")) == 0
}

test "an address that's no level says so" {
  expect open_tab("/play/unicorn").is_visible("There's no puzzle here")
}
