import test_tabs { css, open_tab }
import ../rules/records { better_solution }
import ../rules/solutions { par_solution }
import ../testing/games { game_with, pieces }
import ../testing/players { solve, solve_by_keys, split_ducks_body }
import ../testing/tabs { coach, expect_drawn, figures, open_game, win_card }

with test_tabs

test "par is recognized, and a needless split goes over it" {
  set_time_limit(120s)
  tab = open_tab("/play/duck")
  solve(tab, par_solution(:duck))
  expect win_card(tab) == ["Right on par", "It took 3 splits, and par is 3."]
  expect tab.count(css(".golden")) == 0
  split_ducks_body(tab)
  expect win_card(tab)
    == ["Filled, 1 over par", "It took 4 splits, and par is 3.", "Your best is 3 splits."]
  tab.click("Next: Heart")
  expect tab.texts(css(".score dd")) == ["0", "9", "144"]
}

test "beating par is recognized, until the last piece is taken back" {
  set_time_limit(120s)
  tab = open_tab("/play/sailboat")
  solve(tab, better_solution(:sailboat) else "")
  expect win_card(tab) == ["You beat par!", "It took 3 splits, and par is 4."]
  expect tab.count(css(".golden")) == 1
  tab.click("Undo")
  expect tab.count(css(".win")) == 0
}

test "a level that needs flips can be won, and par that can be beaten says so" {
  set_time_limit(120s)
  tab = open_tab("/play/whirlwind")
  solve(tab, par_solution(:whirlwind))
  expect win_card(tab)
    == ["Right on par", "It took 5 splits, and par is 5.", "There's a way with fewer."]
  expect coach(tab) == "Every cell is covered exactly once."
  expect_drawn(tab, par_solution(:whirlwind))
}

test "the last level is won by the keyboard alone, with both its families, and leads back to the gallery" {
  set_time_limit(400s)
  tab = open_tab("/play/hand_of_hands")
  solution = better_solution(:hand_of_hands) else ""
  solve_by_keys(tab, :hand_of_hands, solution)
  expect win_card(tab) == ["You beat par!", "It took 24 splits, and par is 25."]
  expect figures(tab) == ["24", "25", "0"]
  expect ["boot", "mitten"].map(family => tab.count(css(".placed .family-{family}"))) == [32, 47]
  tab.click("See all the puzzles")
  expect tab.address() == "/"
}

test "a card names the best just when it's lower, in place of the way with fewer" {
  (best, last_line) = each(
    (1, "There's a way with fewer."),
    (7, "Your best is 7 splits."),
    (8, "Your best is 8 splits."),
    (9, "There's a way with fewer."),
    (10, "There's a way with fewer."),
  )
  tab = open_game(:heart, game_with(:heart, pieces(par_solution(:heart))))
  tab.store(:local, "best.heart.{best}", "")
  expect win_card(tab) == ["Right on par", "It took 9 splits, and par is 9.", last_line]
}
