import test_tabs { BrowserTab, css, open_tab, role, wait }
import ../rules/solutions { par_solution }
import ../testing/games { best_known, game_with, pieces }
import ../testing/players { carry, lay_by_mouse }
import ../testing/tabs {
  ask_for_hint, ask_for_outline, coach, figures, open_game, piles, press_keys,
}

with test_tabs

const lay_large_chair = "Lay a large chair in the outline. That leads to 3 splits, right on par."

fn drawn(tab: BrowserTab, class: Str) -> Text? {
  if tab.count(css(".{class}")) == 0 { none } else { tab.attribute(css(".{class} path.line"), "d") }
}

fn outlines(notation: Str) -> Text { pieces(notation).map(paths.outline).join("") }

fn marked_pile(tab: BrowserTab) -> Text { tab.name_of(css(".pile:has(.pile-mark)")) }

fn duck_with(chairs: Str) -> BrowserTab {
  open_game(:duck, game_with(:duck, pieces("chair {chairs}")))
}

test "asking changes nothing, and the outline stays until a piece is walked into it" {
  tab = open_tab("/play/duck")
  for _ in 0..2 {
    ask_for_hint(tab)
    expect drawn(tab, "outlined") == outlines("chair L0@2,4") and coach(tab) == lay_large_chair
  }

  expect figures(tab) == ["0", "3", "96"] and tab.attribute("Undo", "aria-disabled") == "true"
  press_keys(tab, "n p down down")
  expect drawn(tab, "outlined") == outlines("chair L0@2,4") and coach(tab) == lay_large_chair
  expect tab.count(css(".pile-mark")) == 0
  press_keys(tab, "left")
  expect tab.count(css(".marks")) == 0 and coach(tab).starts_with("That fits.")
}

test "the button asks too, and Redo outlasts it" {
  tab = open_tab("/play/duck")
  press_keys(tab, "n s ctrl+z")
  tab.click("Hint")
  expect coach(tab) == "Looking for a hint…"
  wait(1s)
  expect coach(tab) == lay_large_chair
  tab.click("Redo")
  expect piles(tab) == "×1 ×4 ×0"
}

test "a refusal takes the place of a hint's words until the next command, and its outline stays" {
  tab = open_tab("/play/duck")
  ask_for_hint(tab)
  tab.press("s")
  expect coach(tab) == "Choose a piece first."
  expect drawn(tab, "outlined") == outlines("chair L0@2,4")
  tab.press("n")
  expect coach(tab) == lay_large_chair
}

test "an outline stays through a drag, in which Hint does nothing" {
  tab = open_tab("/play/duck")
  carry(tab, "2 large chairs", 17.0, 5.0)
  tab.press("h")
  tab.pointer_up()
  wait(1s)
  expect tab.count(css(".marks")) == 0
  ask_for_hint(tab)
  carry(tab, "2 large chairs", 8.0, 6.0)
  tab.pointer_up()
  expect coach(tab) == lay_large_chair and tab.count(css(".placed")) == 1
  tab.pointer_down()
  tab.point_at(css("#mat"), 6.0, 8.0)
  expect tab.count(css(".outlined")) == 1
  tab.pointer_up()
  expect tab.count(css(".marks")) == 0 and figures(tab)[2] == "48"
}

test "a dead end is called one, and its piece is marked until it's moved" {
  tab = duck_with("L0@2,2")
  ask_for_hint(tab)
  expect coach(tab) == "This is a dead end. Put back the marked large chair."
  press_keys(tab, "n")
  expect drawn(tab, "marked") == outlines("chair L0@2,2")
  press_keys(tab, "left")
  expect tab.count(css(".marks")) == 0
  ask_for_hint(tab)
  expect coach(tab) == "Some cells are striped. Put back the marked large chair."
}

test "a search that's cut short says that it couldn't tell" {
  set_time_limit(120s)
  tab = open_game(:hand_of_hands, game_with(:hand_of_hands, pieces("mitten L1f@13,24")))
  ask_for_hint(tab)
  expect coach(tab) == "I couldn't tell if this can be won. Put back the marked large mitten."
}

test "a pile's mark moves on, until the tray has the piece" {
  tab = open_tab("/play/duck")
  press_keys(tab, "{"escape n s ".repeat(10)}")
  expect piles(tab) == "×0 ×0 ×32" and figures(tab)[0] == "10"
  ask_for_hint(tab)
  for pile in ["32 small", "28 small", "24 small", "20 small", "4 medium"] {
    expect coach(tab)
      == "Merge the marked pile. The outline is a large chair: 3 splits, right on par."
    expect marked_pile(tab) == "{pile} chairs"
    tab.click("{pile} chairs")
    tab.click("Merge")
  }

  expect coach(tab) == lay_large_chair and tab.count(css(".pile-mark")) == 0
}

test "four to merge are marked, and the hint after that has a pile to split" {
  tab = open_tab("/play/duck")
  press_keys(tab, "n p down down left s")
  ask_for_hint(tab)
  expect coach(tab) == "The four marked pieces make a bigger one. Select one of them, and merge."
  quarters = pieces("chair L0@2,4")[0].quarters() else panic("it isn't small")
  expect drawn(tab, "marked") == quarters.map(paths.outline).join("")
  press_keys(tab, "m")
  expect tab.count(css(".marks")) == 0
  ask_for_hint(tab)
  expect coach(tab)
    == "Split the marked pile. The outline is a medium chair: 3 splits, right on par."
  expect marked_pile(tab) == "1 large chair"
}

test "a score is told against par, and a small piece's mark has a ring" {
  over = duck_with("L0@2,4 S1@4,0")
  ask_for_hint(over)
  expect coach(over) == "Lay a medium chair in the outline. That leads to 4 splits, 1 over par."
  expect over.count(css(".marks circle")) == 0
  under = open_game(:heart, game_with(:heart, best_known(:heart)[..23]))
  ask_for_hint(under)
  expect coach(under) == "Lay a small chair in the outline. That leads to 7 splits, 2 under par."
  expect under.count(css(".marks circle.line")) == 1
}

test "an answer for a board that has changed is never shown" {
  tab = open_tab("/play/duck")
  press_keys(tab, "n h p")
  wait(5s)
  expect tab.count(css(".marks")) == 0 and coach(tab).contains("striped cells")
}

test "starting over, another tab's move and a reload each clear a hint, or the wait for one" {
  (tab, other) = (open_tab("/play/duck"), open_tab("/play/duck"))
  press_keys(tab, "n s")
  if each(true, false) { ask_for_hint(tab) } else { tab.press("h") }
  each(tab.click("Start over"), press_keys(other, "n r"), tab.reload())
  wait(5s)
  expect tab.count(css(".marks")) == 0 and coach(tab).starts_with("Drag pieces")
}

test "after a win, Hint is dimmed and says why" {
  tab = open_game(:duck, game_with(:duck, pieces(par_solution(:duck))))
  expect tab.attribute("Hint", "aria-disabled") == "true"
  tab.press("h")
  expect coach(tab) == "You've won, so there's nothing left to hint at."
}

test "a player who fills each outline is right on par" {
  set_time_limit(120s)
  tab = open_tab("/play/duck")
  for _ in pieces(par_solution(:duck)) { lay_by_mouse(tab, ask_for_outline(tab, :duck)) }
  expect tab.is_visible("Right on par")
}
