import test_tabs { BrowserTab, css, open_tab, role }
import ../drawing/paths { area_of }
import ../play/command { Command }
import ../testing/games { game_with, pieces }
import ../testing/tabs { coach, figures, open_game, piles, press_keys, saved_pieces }
import ./commands

with test_tabs

test "splits and merges change the piles and the score, but not the area" {
  tab = open_tab("/")
  tab.click(css(".level", showing: "Duck"))
  expect figures(tab) == ["0", "3", "96"] and piles(tab) == "×2 ×0 ×0"
  tab.click("2 large chairs")
  tab.click("Split")
  tab.click("Split")
  expect figures(tab) == ["2", "3", "96"] and piles(tab) == "×1 ×3 ×4"
  expect coach(tab) == "Split into 4 small chairs."
  expect tab.is_visible("8 pieces, and always 96 cells in all")
  expect ["48", "12", "3"].map(area => tab.count(css(".bar [style*='flex-grow: {area}']")))
    == [1, 3, 4]
  tab.click("Merge")
  expect figures(tab) == ["1", "3", "96"] and piles(tab) == "×1 ×4 ×0"
  expect tab.is_visible("5 pieces, and always 96 cells in all")
}

test "a move that can't be made is explained" {
  tab = open_tab("/play/duck")
  press_keys(tab, "s")
  expect coach(tab) == "Choose a piece first."
  press_keys(tab, "n m")
  expect coach(tab) == "A large piece is as large as they get."
  press_keys(tab, "s s s")
  expect coach(tab) == "A small piece is as small as they get."
  tab.click("3 medium chairs")
  press_keys(tab, "m")
  expect coach(tab) == "A merge takes four matching pieces, and you have 3."
}

test "the keys place a piece, and the cells that stick out are striped" {
  tab = open_tab("/play/duck")
  press_keys(tab, "n p down down left")
  expect figures(tab) == ["0", "3", "48"] and coach(tab).starts_with("That fits.")
  press_keys(tab, "left")
  expect coach(tab) == "8 striped cells are covered twice, or outside the silhouette."
  expect area_of(tab.attribute(css(".faults"), "d") else "", :square) == 8
  tab.click("Undo")
  expect figures(tab) == ["0", "3", "48"]
  tab.click("Put back")
  expect figures(tab) == ["0", "3", "96"] and tab.count(css(".placed")) == 0
}

test "an arrow brings a piece from the tray to where Place would lay it, and no further" {
  (tab, other) = (open_tab("/play/duck"), open_tab("/play/duck", browser: "for comparing"))
  press_keys(tab, "n {each("left", "down")}")
  press_keys(other, "n p")
  expect saved_pieces(tab, :duck) == saved_pieces(other, :duck) and figures(tab)[2] == "52"
  expect coach(tab) == "4 striped cells are covered twice, or outside the silhouette."
}

test "one striped cell is spoken of in the singular" {
  tab = open_game(:duck, game_with(:duck, pieces("chair S0@1,3")))
  expect coach(tab) == "1 striped cell is covered twice, or outside the silhouette."
}

test "N selects each piece in turn, oldest first, and then starts again" {
  tab = open_tab("/play/duck")
  press_keys(tab, "n s escape")
  (large, medium) = ("1 large chair", "4 medium chairs")
  for pile in [large, medium, medium, medium, medium, large] {
    tab.press("n")
    expect tab.name_of(css(".pile[aria-pressed='true']")) == pile
  }
}

test "the advice and the outline follow what's selected" {
  tab = open_tab("/play/duck")
  for (keys, advice, outlines) in [
    ("", "Drag pieces from the tray to fill the dark shape.", 0),
    ("n", "Drag it onto the mat, or tap where it should go.", 0),
    ("p down down left", "That fits.", 1),
    ("escape", "Drag pieces from the tray to fill the dark shape.", 0),
  ] {
    press_keys(tab, keys)
    expect coach(tab).starts_with(advice) and tab.count(css(".selection")) == outlines
  }

  expect tab.name_of(css("#mat")) == "The mat, with 48 cells of the silhouette bare"
}

// What's striped, which tells apart the ways that a large boot can lie in the middle of the key.
fn stripes_after(keys: Str) -> Text {
  tab = open_tab("/play/door_key", browser: "for comparing")
  tab.click("Start over")
  press_keys(tab, "n p {keys}")
  tab.attribute(css(".faults"), "d") else ""
}

test "Shift+R turns the other way from R, and F is neither" {
  expect Set.of(["", "r", "shift+r", "f"].map(stripes_after)).size == 4
  expect stripes_after("shift+r") == stripes_after("r r r")
}

test "the Turn, Flip and Place buttons do what their keys do" {
  (label, key) = each(("Turn", "r"), ("Flip", "f"))
  tab = open_tab("/play/door_key")
  tab.click("3 large boots")
  tab.click("Place")
  tab.click(label)
  expect tab.attribute(css(".faults"), "d") == stripes_after(key)
}

test "Flip's icon has its mirror upright, since a piece flips from left to right" {
  strokes = open_tab("/play/duck").attribute(css("[data-tip='Flip'] path"), "d") else ""

  // The icon is 24 wide, and the mirror is a dashed line through its middle.
  expect strokes.contains("M12 2v2") and not strokes.contains("12H2")
}

test "Backspace puts a piece back, and the undo and redo keys go back and forth" {
  tab = open_tab("/play/duck")
  press_keys(tab, "n p down down left")
  for (keys, bare, in_tray) in [
    ("backspace", "96", "×2 ×0 ×0"),
    ("ctrl+z", "48", "×1 ×0 ×0"),
    ("ctrl+shift+z", "96", "×2 ×0 ×0"),
    ("ctrl+z s backspace", "60", "×1 ×1 ×0"),
  ] {
    press_keys(tab, keys)
    expect figures(tab)[2] == bare and piles(tab) == in_tray
  }

  // A new move has taken the place of the one that was undone.
  press_keys(tab, "ctrl+shift+z")
  expect coach(tab) == "There's nothing to change."
}

test "the page says how to select and move a piece without a mouse" {
  tab = open_tab("/play/duck")
  tab.press_in("Keys", "enter")
  expect tab.has_text(role(:dialog), "Select the next piece")
  expect tab.has_text(role(:dialog), "Move left")

  // The game waits while they're read, and hears the keys again afterward.
  press_keys(tab, "n s escape n p")
  expect tab.count(role(:dialog)) == 0 and figures(tab)[0] == "0" and piles(tab) == "×1 ×0 ×0"
}

test "every command has a key that the page lists, or a button" {
  tab = open_tab("/play/duck")
  buttons = tab.texts(css("button"))
  tab.click("Keys")
  listed = tab.texts(css("dialog dt"))
  for command in Command.all {
    entry = commands.keys.first_where(key => key.id == command) else panic("it has no name")
    expect if entry.keys == "" { buttons.has(entry.label) } else { listed.has(entry.label) }
  }
}

fn dimmed(tab: BrowserTab) -> Text { tab.texts(css("button[aria-disabled='true']")).join(", ") }

test "just the buttons that can't be used are dimmed, and starting over can be undone" {
  tab = open_tab("/play/duck")
  expect dimmed(tab) == "Undo, Redo, Start over, Turn, Flip, Split, Merge, Place"
  press_keys(tab, "n p")
  expect dimmed(tab) == "Redo, Merge"
  press_keys(tab, "s s")
  expect dimmed(tab) == "Redo, Split"
  tab.click("Start over")
  expect figures(tab) == ["0", "3", "96"] and piles(tab) == "×2 ×0 ×0"
  tab.click("Undo")
  expect figures(tab)[0] == "2" and tab.count(css(".placed")) == 7
  tab.click("Redo")
  expect figures(tab)[0] == "0" and tab.count(css(".placed")) == 0
}

test "a flip that leaves a boat as it was costs neither Undo nor Redo a step" {
  tab = open_tab("/play/star")
  press_keys(tab, "n p right")
  moved = saved_pieces(tab, :star)
  press_keys(tab, "ctrl+z f")
  expect dimmed(tab) == "Merge"
  tab.press("ctrl+shift+z")
  expect saved_pieces(tab, :star) == moved
  press_keys(tab, "ctrl+z ctrl+z")
  expect tab.count(css(".placed")) == 0 and dimmed(tab).starts_with("Undo")
}

test "flipping a boat in the tray is no step to undo, but a flip that changes its cells is one" {
  tab = open_tab("/play/star")
  press_keys(tab, "n f")
  expect dimmed(tab).starts_with("Undo")
  press_keys(tab, "p r")
  turned = saved_pieces(tab, :star)
  tab.press("f")
  expect Set.of(saved_pieces(tab, :star)[0].cells()) != Set.of(turned[0].cells())
  tab.press("ctrl+z")
  expect saved_pieces(tab, :star) == turned
}

test "a merge says whether it joined in place, or took pieces off the mat" {
  tab = open_tab("/play/duck")
  press_keys(tab, "n p down down left s m")
  expect coach(tab) == "Merged into 1 large chair. You get a split back."
  expect figures(tab) == ["0", "3", "48"] and piles(tab) == "×1 ×0 ×0"
  press_keys(tab, "s backspace m")
  expect coach(tab) == "Merged into 1 large chair in the tray, using 3 from the mat."
  expect figures(tab) == ["0", "3", "96"] and piles(tab) == "×2 ×0 ×0"
}

test "each family has its own piles, and a merge never mixes them" {
  tab = open_tab("/play/hand_of_hands")
  expect figures(tab) == ["0", "25", "528"] and piles(tab) == "×2 ×0 ×0 ×5 ×0 ×0"
  for pile in ["2 large boots", "5 large mittens"] {
    tab.click(pile)
    expect tab.attribute(css(".pile[aria-pressed='true']"), "aria-label") == pile
    press_keys(tab, "s s")
  }

  tab.click("3 medium boots")
  press_keys(tab, "m")
  expect coach(tab) == "A merge takes four matching pieces, and you have 3."
  tab.click("4 small boots")
  press_keys(tab, "m")
  expect piles(tab) == "×1 ×4 ×0 ×4 ×3 ×4"
  expect tab.is_visible("16 pieces, and always 528 cells in all")
}

test "the count of splits is marked once it's over par" {
  tab = open_tab("/play/duck")
  press_keys(tab, "n s s escape n s")
  expect figures(tab)[0] == "3" and tab.count(css(".over")) == 0
  press_keys(tab, "s")
  expect tab.texts(css(".over")) == ["4"]
}

test "an address that's no level says so" {
  expect open_tab("/play/unicorn").is_visible("There's no puzzle here")
}

test "each screen gives the tab its own title" {
  (address, title) = each(
    ("/", "Pieces Made of Themselves"),
    ("/play/door_key", "Key · Pieces Made of Themselves"),
    ("/play/unicorn", "No such puzzle"),
  )
  expect open_tab(address).title() == title
}
