import random
import test_tabs { BrowserTab, css, open_tab }
import ../rules/levels { Level }
import ./helpers { figures, piles, press_keys }

with test_tabs

test "a game is still there after a reload, and after a look at the other puzzles" {
  tab = open_tab("/play/duck")
  press_keys(tab, "n p down down left s backspace")
  expect figures(tab) == ["1", "3", "60"] and piles(tab) == "×1 ×1 ×0"
  if each(true, false) {
    tab.reload()
  } else {
    tab.click("Puzzles")
    tab.click("Start with the duck")
  }

  expect figures(tab) == ["1", "3", "60"] and piles(tab) == "×1 ×1 ×0"
}

// The score and the piles, and then how each piece is drawn, in the tray and up through the mat.
fn showing(tab: BrowserTab) -> List<Text> {
  tab.press("escape")
  var seen: List<Text> = figures(tab) + [piles(tab)]
  for (holder, piece) in [(".pile", " .piece"), (".placed", "")] {
    for i in 1..=tab.count(css(holder)) {
      nth = "{holder}:nth-of-type({i})"
      seen.push(tab.attribute(css("{nth} .face"), "class") else "")
      seen.push(tab.attribute(css("{nth}{piece}"), "style") else "")
    }
  }

  seen
}

test "however a game is played and left, it's found as it was" {
  set_time_limit(120s)
  level = each(Level.duck, :fox, :swan, :hand_of_hands)
  address = "/play/{level.name}"
  keys = "n n n s s m p p r f left up up backspace ctrl+z".words().list()
  var rng = random.new(u32(Int(level))), tab = open_tab(address)
  for round in 0..8 {
    tab.press("n")
    for _ in 0..20 { tab.press(keys[rng.below(keys.size)]) }
    before = showing(tab)
    match round % 4 {
      0 => tab.reload()
      1 => {
        tab.click("Puzzles")
        tab.back()
      }
      2 => {
        tab.visit("/play/heart")
        press_keys(tab, "n s")
        tab.visit(address)
      }
      else => {
        tab.close()
        tab = open_tab(address)
      }
    }

    expect showing(tab) == before
  }
}
