import random
import test_tabs { BrowserTab, css, open_blank_tab, open_tab, role }
import ../play/game { Game }
import ../play/layers { layers }
import ../play/refusal { refusal }
import ../rules/levels { Level }
import ../rules/records { better_solution }
import ../rules/solutions { par_solution }
import ../testing/games { best_known, game_with, pieces, saved_text, won_board }
import ../testing/players { lay_by_keys, select_ducks_body, solve, solve_by_keys, split_ducks_body }
import ../testing/tabs { ask_for_outline, figures, open_game, press_keys, store_board, win_card }

with test_tabs

// What the first screen says under a level's name, and then its mark, as a screen reader hears it.
fn standing(tab: BrowserTab, level: Level) -> List<Text> {
  line = ".level[href='/play/{level.name}'] small"
  mark = css("{line} [role=img]")
  if tab.count(mark) == 0 {
    tab.texts(css(line))
  } else {
    tab.texts(css(line)) + [tab.name_of(mark)]
  }
}

fn totals(tab: BrowserTab) -> List<Text> { tab.texts(css(".totals")) }

// Plays the best solution that's known, from the start.
fn win(tab: BrowserTab, level: Level) {
  solve_by_keys(tab, level, better_solution(level) else par_solution(level))
}

test "a board that's one piece short leaves the first screen as it was" {
  tab = open_tab("/")
  expect totals(tab) == [] and standing(tab, :duck) == ["Par 3"]
  before = tab.screen()
  tab.click("Start with the duck")
  solve_by_keys(tab, :duck, par_solution(:duck).cut_last(' ').0)
  expect figures(tab) == ["3", "3", "3"]
  tab.click("Puzzles")
  expect tab.screen() == before
}

test "a best outlasts starting over and a reload" {
  tab = open_tab("/play/duck")
  win(tab, :duck)
  tab.click("Start over")
  tab.reload()
  expect tab.count(css(".placed")) == 0
  tab.click("Puzzles")
  expect standing(tab, :duck) == ["Par 3 · Best 3", "on par"] and totals(tab) == ["1 of 16 filled"]
}

test "a worse win leaves the best alone, and the next level doesn't get it" {
  set_time_limit(120s)
  tab = open_tab("/play/duck")
  win(tab, :duck)
  split_ducks_body(tab)
  expect win_card(tab)
    == ["Filled, 1 over par", "It took 4 splits, and par is 3.", "Your best is 3 splits."]
  tab.click("Next: Heart")
  tab.click("Puzzles")
  expect standing(tab, :duck) == ["Par 3 · Best 3", "on par"] and standing(tab, :heart) == ["Par 9"]
}

test "a first screen in another tab keeps up as a best improves" {
  set_time_limit(120s)
  (gallery, tab) = (open_tab("/"), open_tab("/play/duck"))
  solve(tab, "chair L0@2,4")
  split_ducks_body(tab)
  solve(tab, par_solution(:duck).replace("L0@2,4 ", ""))
  expect win_card(tab) == ["Filled, 1 over par", "It took 4 splits, and par is 3."]
  expect standing(gallery, :duck) == ["Par 3 · Best 4"] and totals(gallery) == ["1 of 16 filled"]
  select_ducks_body(tab)
  tab.click("Merge")
  expect standing(gallery, :duck) == ["Par 3 · Best 3", "on par"]
}

// Lays each piece that a hint outlines, on a level that's as it was dealt.
fn follow_hints(tab: BrowserTab, level: Level) {
  var game = Game(level.puzzle())
  while game.score() is none { lay_by_keys(tab, edit game, ask_for_outline(tab, level)) }
}

test "a win by hints counts, a better one outlasts Undo, and par's card then names it" {
  set_time_limit(400s)
  (gallery, tab) = (open_tab("/"), open_tab("/play/heart"))
  follow_hints(tab, :heart)
  expect win_card(tab)
    == ["Right on par", "It took 9 splits, and par is 9.", "There's a way with fewer."]
  expect standing(gallery, :heart) == ["Par 9 · Best 9", "on par"]
  tab.click("Start over")
  win(tab, :heart)
  tab.click("Undo")
  expect win_card(tab) == []
  tab.click("Puzzles")
  expect standing(tab, :heart) == ["Par 9 · Best 7", "under par"]
  expect totals(tab) == ["1 of 16 filled, 1 under par"]

  tab.back()
  tab.click("Start over")
  solve_by_keys(tab, :heart, par_solution(:heart))
  expect win_card(tab)
    == ["Right on par", "It took 9 splits, and par is 9.", "Your best is 7 splits."]
}

test "wins in two tabs both outlast them" {
  set_time_limit(120s)
  (first, second) = (open_tab("/play/duck"), open_tab("/play/heart"))
  win(first, :duck)
  win(second, :heart)
  first.close()
  second.close()
  tab = open_tab("/")
  expect standing(tab, :duck) == ["Par 3 · Best 3", "on par"]
  expect standing(tab, :heart) == ["Par 9 · Best 7", "under par"]
  expect totals(tab) == ["2 of 16 filled, 1 under par"]
}

test "a board that was left won counts, whether the first screen or its level is opened first" {
  // The page left just this before it kept bests.
  (tab, won) = (open_blank_tab(), saved_text(won_board(:sailboat)))
  store_board(tab, :sailboat, won)
  if each(true, false) {
    tab.visit("/")
    expect standing(tab, :sailboat) == ["Par 4 · Best 3", "under par"]
    expect tab.stored(:local, "board.sailboat") == won
  }

  tab.visit("/play/sailboat")
  tab.click("Start over")
  tab.visit("/")
  expect standing(tab, :sailboat) == ["Par 4 · Best 3", "under par"]
  expect totals(tab) == ["1 of 16 filled, 1 under par"]
}

test "a tab that still has the old page can win, and its Start over loses nothing" {
  tab = open_tab("/")
  store_board(tab, :duck, saved_text(won_board(:duck)))
  expect standing(tab, :duck) == ["Par 3 · Best 3", "on par"]
  store_board(tab, :duck, saved_text(Level.duck.puzzle().start()))
  tab.reload()
  expect standing(tab, :duck) == ["Par 3 · Best 3", "on par"]
}

test "a saved board that isn't a win gives no best, and the first screen leaves it alone" {
  won = saved_text(won_board(:duck))
  board = each(
    "nonsense",
    saved_text(won_board(:heart)),
    won.replace("medium", "small"),
    won.replace("\"x\":12", "\"x\":11"),
  )
  tab = open_blank_tab()
  store_board(tab, :duck, board)
  tab.visit("/")
  expect standing(tab, :duck) == ["Par 3"] and totals(tab) == [] and tab.count(role(:alert)) == 0
  expect tab.stored_keys(:local) == ["board.duck"] and tab.stored(:local, "board.duck") == board
}

test "a saved best that no win has is ignored, and doesn't keep a real one out" {
  tab = open_blank_tab()
  for splits in [0, 2, 11] { tab.store(:local, "best.duck.{splits}", "") }
  tab.visit("/")
  expect standing(tab, :duck) == ["Par 3"] and totals(tab) == []
  tab.click("Start with the duck")
  win(tab, :duck)
  expect win_card(tab) == ["Right on par", "It took 3 splits, and par is 3."]
  tab.click("Start over")
  tab.reload()
  tab.click("Puzzles")
  expect standing(tab, :duck) == ["Par 3 · Best 3", "on par"] and totals(tab) == ["1 of 16 filled"]
}

test "bests that were saved before any was checked still count, beside a false one" {
  tab = open_blank_tab()
  for key in ["best.heart.7", "best.duck.4", "best.heart.0"] { tab.store(:local, key, "") }
  tab.visit("/")
  expect standing(tab, :heart) == ["Par 9 · Best 7", "under par"]
  expect standing(tab, :duck) == ["Par 3 · Best 4"]
  expect totals(tab) == ["2 of 16 filled, 1 under par"]
}

// The scores of real wins: the best one that's known, as its pieces are split where they lie.
fn winning_scores(level: Level) -> List<Int> {
  var game = game_with(level, best_known(level)), scores = List<Int>()
  loop {
    scores.push(game.score() else panic("it's still won"))
    game.select(layers(game)[0])
    if refusal(game, :split) is not none { return scores }
    game.run(:split)
  }
}

test "on every level, a saved number shows just when a win is known to take that many splits" {
  set_time_limit(240s)
  real = Map.of(Level.all, level => (level, winning_scores(level)))
  tab = open_tab("/")
  for splits in 0..=36 {
    // A board that's won in some other score, or on another level, vouches for nothing.
    for level in Level.all {
      won = saved_text(won_board(if splits % 2 == 0 { level } else { :duck }))
      text = ["", "nonsense", won][splits % 3]
      tab.store(:local, "best.{level.name}.{splits}", text, is_heard: false)
      tab.store(:local, "best.{level.name}.{splits - 1}", none, is_heard: false)
    }

    tab.reload()
    expect tab.texts(css(".level small")).map(line => line.cut_text(" · ").1 == "Best {splits}")
      == Level.all.map(level => real[level].has(splits))
    expect tab.count(css(".best")) == real.count((_, scores) => scores.has(splits))
  }
}

test "sixteen boards that were left won all count" {
  set_time_limit(120s)
  tab = open_blank_tab()
  for level in Level.all { store_board(tab, level, saved_text(won_board(level))) }
  tab.visit("/")
  expect totals(tab) == ["16 of 16 filled, 13 under par"]
  expect standing(tab, :hand_of_hands) == ["Par 25 · Best 24", "under par"]
}

test "keeping a best costs Undo and Redo no step" {
  var game = game_with(:sailboat, pieces(par_solution(:sailboat)))
  won = saved_text(game.board)
  game.select(layers(game)[0])
  game.run(:right)
  tab = open_game(:sailboat, game)
  press_keys(tab, "n left")
  expect win_card(tab)[0] == "Right on par" and tab.stored(:local, "board.sailboat") == won
  tab.press("ctrl+z")
  expect tab.attribute("Undo", "aria-disabled") == "true" and win_card(tab) == []

  // Nor does another tab's best.
  tab.store(:local, "best.sailboat.3", "")
  tab.press("ctrl+shift+z")
  expect figures(tab) == ["4", "4", "0"] and tab.attribute("Redo", "aria-disabled") == "true"
}

test "a tab that missed another's best doesn't raise it, and shows it on its next screen" {
  tab = open_tab("/play/sailboat")
  tab.store(:local, "best.sailboat.3", "", is_heard: false)
  solve_by_keys(tab, :sailboat, par_solution(:sailboat))
  expect win_card(tab).last() == "Your best is 3 splits."
  tab.store(:local, "best.fox.5", "", is_heard: false)
  tab.click("Start over")
  tab.store(:local, "best.heart.7", "", is_heard: false)
  tab.click("Puzzles")
  expect standing(tab, :sailboat)[0] == "Par 4 · Best 3"
  expect totals(tab) == ["3 of 16 filled, 2 under par"]
}

test "if a best can't be saved, the player plays on with it, and it's saved once there's room" {
  tab = open_tab("/play/duck")
  tab.set_storage_full(true)
  win(tab, :duck)
  expect win_card(tab)[0] == "Right on par" and tab.has_text(role(:alert), "save")
  tab.click("Start over")
  tab.click("Puzzles")
  expect standing(tab, :duck) == ["Par 3 · Best 3", "on par"]
  expect tab.stored(:local, "best.duck.3") is none
  tab.click("Start with the duck")
  tab.set_storage_full(false)
  press_keys(tab, "n s")
  tab.visit("/")
  expect standing(tab, :duck) == ["Par 3 · Best 3", "on par"]
}

test "however two tabs play one level, a third shows the fewest splits of any card that they showed" {
  set_time_limit(120s)
  var rng = random.new(u32(each(0..4))), game = game_with(:duck, best_known(:duck))
  for _ in 0..3 {
    game.select(layers(game)[0])
    game.run(:split)
  }

  tabs = [open_game(:duck, game), open_tab("/play/duck")]
  gallery = open_tab("/")
  keys = ["n s", "n m", "n m", "n n m", "n backspace ctrl+z", "ctrl+z", "ctrl+shift+z"]
  var fewest = 6
  for _ in 0..40 {
    tab = tabs[rng.below(2)]
    for key in keys[rng.below(keys.size)].words() {
      tab.press(key)
      if win_card(tab) != [] {
        fewest = min(fewest, figures(tab)[0].to_int() else panic("it's a number"))
      }

      expect standing(gallery, :duck)[0] == "Par 3 · Best {fewest}"
    }

    if rng.below(10) == 0 { tab.reload() }
  }
}
