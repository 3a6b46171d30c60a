import random
import test_tabs { BrowserTab, css, open_blank_tab, open_tab, role }
import ../rules/levels { Level }
import ../testing/tabs { figures, piles, press_keys, store_board }

with test_tabs

test "a game is still there after a reload, and after a look at the other puzzles" {
  tab = open_tab("/play/duck")
  press_keys(tab, "n p down down left s backspace")
  expect figures(tab) == ["1", "3", "60"] and piles(tab) == "×1 ×1 ×0"
  if each(true, false) {
    tab.reload()
  } else {
    tab.click("Puzzles")
    tab.click("Start with the duck")
  }

  expect figures(tab) == ["1", "3", "60"] and piles(tab) == "×1 ×1 ×0"
}

// The score and the piles, and then how each piece is drawn, in the tray and up through the mat.
fn showing(tab: BrowserTab) -> List<Text> {
  tab.press("escape")
  var seen: List<Text> = figures(tab) + [piles(tab)]
  for (holder, piece) in [(".pile", " .piece"), (".placed", "")] {
    for i in 1..=tab.count(css(holder)) {
      nth = "{holder}:nth-of-type({i})"
      seen.push(tab.attribute(css("{nth} .face"), "class") else "")
      seen.push(tab.attribute(css("{nth}{piece}"), "style") else "")
    }
  }

  seen
}

test "however a game is played and left, it's found as it was" {
  set_time_limit(120s)
  level = each(Level.duck, :fox, :swan, :hand_of_hands)
  address = "/play/{level.name}"
  keys = "n n n s s m p p r f left up up backspace ctrl+z".words().list()
  var rng = random.new(u32(Int(level))), tab = open_tab(address)
  for round in 0..4 {
    tab.press("n")
    for _ in 0..25 { tab.press(keys[rng.below(keys.size)]) }
    before = showing(tab)
    match round {
      0 => tab.reload()
      1 => {
        tab.click("Puzzles")
        tab.back()
      }
      2 => {
        tab.visit("/play/heart")
        press_keys(tab, "n s")
        tab.visit(address)
      }
      else => {
        tab.close()
        tab = open_tab(address)
      }
    }

    expect showing(tab) == before
  }
}

test "two tabs play one game, and neither undoes the other's moves" {
  (first, second) = (open_tab("/play/duck"), open_tab("/play/duck"))
  press_keys(first, "n s")
  expect piles(second) == "×1 ×4 ×0"
  first.press("ctrl+z")
  expect piles(first) == "×2 ×0 ×0" and piles(second) == "×2 ×0 ×0"
  first.press("ctrl+shift+z")
  press_keys(second, "n s")
  first.press("ctrl+z")
  expect piles(first) == "×0 ×8 ×0" and piles(second) == "×0 ×8 ×0"
}

test "starting over is saved too" {
  tab = open_tab("/play/duck")
  press_keys(tab, "n s")
  tab.click("Start over")
  tab.reload()
  expect piles(tab) == "×2 ×0 ×0"
}

// A real sample, which later versions have to go on reading.
const split_duck = """
  \{"tiles":[
  \{"family":"chair","scale":"large","turns":0,"is_flipped":false,"x":2,"y":4,"is_placed":true},
  \{"family":"chair","scale":"medium","turns":0,"is_flipped":false,"x":2,"y":0,"is_placed":true},
  \{"family":"chair","scale":"medium","turns":0,"is_flipped":true,"x":2,"y":2,"is_placed":false},
  \{"family":"chair","scale":"medium","turns":1,"is_flipped":false,"x":4,"y":0,"is_placed":false},
  \{"family":"chair","scale":"medium","turns":3,"is_flipped":false,"x":4,"y":8,"is_placed":false}]}
  """

test "a saved game is read back" {
  tab = open_blank_tab()
  store_board(tab, :duck, split_duck)
  tab.visit("/play/duck")
  expect figures(tab) == ["1", "3", "36"]
}

test "a tab that missed another's moves doesn't save over them" {
  tab = open_tab("/play/duck")
  store_board(tab, :duck, split_duck, is_heard: false)
  press_keys(tab, "n p")
  expect figures(tab) == ["1", "3", "36"]
  tab.reload()
  expect figures(tab) == ["1", "3", "36"]
}

test "what can't be resumed is put aside, and the level starts afresh" {
  text = each("nonsense", split_duck.replace("large", "small"), split_duck.replace("4,", "4e99,"))
  tab = open_blank_tab()
  store_board(tab, :duck, text)
  tab.visit("/play/duck")
  expect figures(tab) == ["0", "3", "96"]
  press_keys(tab, "n s")
  tab.reload()
  expect figures(tab)[0] == "1" and tab.stored(:local, "board.duck.unread") == text
}

test "if a game can't be saved, the player is told, and can play on" {
  tab = open_tab("/play/duck")
  tab.set_storage_full(true)
  press_keys(tab, "n s s")
  expect figures(tab)[0] == "2" and tab.has_text(role(:alert), "save")
  tab.set_storage_full(false)
  tab.press("p")
  tab.reload()
  expect figures(tab)[0] == "2" and tab.count(css(".placed")) == 1
}
