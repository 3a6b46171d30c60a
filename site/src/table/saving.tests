import test_tabs { open_tab }
import ./helpers { figures, piles, press_keys }

with test_tabs

test "a game is still there after a reload, and after a look at the other puzzles" {
  tab = open_tab("/play/duck")
  press_keys(tab, "n p down down left s backspace")
  expect figures(tab) == ["1", "3", "60"] and piles(tab) == "×1 ×1 ×0"
  if each(true, false) {
    tab.reload()
  } else {
    tab.click("Puzzles")
    tab.click("Start with the duck")
  }

  expect figures(tab) == ["1", "3", "60"] and piles(tab) == "×1 ×1 ×0"
}
