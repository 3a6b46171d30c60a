import test_tabs { css, open_tab }
import ../testing/players { lay_by_mouse }
import ../testing/tabs {
  ask_for_hint, ask_for_outline, coach, figures, open_on_phone, piles, press_keys, win_card,
}

with test_tabs

test "README.md's first game goes as it says" {
  set_time_limit(120s)
  tab = open_tab("/")
  tab.click("Start with the duck")
  expect figures(tab) == ["0", "3", "96"]
  press_keys(tab, "n p")
  expect coach(tab).contains("striped cells")
  press_keys(tab, "down down left")
  expect figures(tab) == ["0", "3", "48"] and coach(tab).starts_with("That fits.")
  ask_for_hint(tab)
  expect coach(tab).starts_with("Split the marked pile. The outline is a medium chair")
  press_keys(tab, "n s")
  expect figures(tab)[0] == "1" and piles(tab) == "×0 ×4 ×0"
  press_keys(tab, "p left left left up up up up")
  expect figures(tab) == ["1", "3", "36"] and tab.count(css(".marks")) == 0
  while win_card(tab) == [] { lay_by_mouse(tab, ask_for_outline(tab, :duck)) }
  expect win_card(tab) == ["Right on par", "It took 3 splits, and par is 3."]
}

test "random clicks and keys never break a level" {
  set_time_limit(120s)
  open_on_phone("/play/hand_of_hands", 390, 800).run_random_steps(60)
}
