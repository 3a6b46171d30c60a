// The table in windows of every size. table/table_view.css has the layouts.
import test_tabs { BoundingBox, BrowserTab, css, open_blank_tab }
import ../play/layers { layers }
import ../rules/levels { Level }
import ../rules/records { better_solution }
import ../rules/solutions { par_solution }
import ../testing/games { best_known, game_with, pieces, saved_text }
import ../testing/players { solve_by_keys }
import ../testing/tabs {
  ask_for_hint, coach, expect_laid_out, figures, open_game, open_on_phone, press_keys, store_board,
  win_card,
}

with test_tabs

fn shorter_side(box: BoundingBox) -> F64 { min(box.width, box.height) }

test "the mat and every control fit on a screen of any size, without scrolling" {
  (width, height) = each((320, 568), (390, 800), (568, 320), (844, 390), (768, 1024), (1280, 800))
  tab = open_on_phone("/play/{each("duck", "hand_of_hands")}", width, height)
  expect_laid_out(tab, "h1, a, button, #mat, .score, .coach", width, height)
  expect tab.bounding_boxes(css(".pile, .tools button")).all(box => shorter_side(box) >= 40.0)

  // A pointer's place on the mat is worked out as if it's square.
  mat = tab.bounding_box(css("#mat"))
  expect (mat.width - mat.height).abs() < 1.0
  expect mat.width >= F64(min(width, height)) * if width == 768 { 0.45 } else { 0.7 }
}

// Resizes the window through a range of widths and heights, on both sides of each change of layout.
fn expect_to_fit_any_window(tab: BrowserTab, parts: Str) {
  for width in [320, 375, 480, 568, 600, 736, 740, 960, 1280] {
    for height in [320, 375, 545, 553, 585, 609, 641, 667, 800, 1024] {
      if width < 568 and height < 545 { continue }
      tab.resize(width, height)
      expect_laid_out(tab, parts, width, height)
    }
  }
}

test "the advice is never cut off, whatever the window" {
  set_time_limit(120s)
  tab = open_on_phone("/play/{each("duck", "hand_of_hands")}", 390, 800)
  expect_to_fit_any_window(tab, "h1, #mat, .score, .tray, .tools, .coach")
}

test "the Hint button and a hint's longest words are never cut off, whatever the window" {
  set_time_limit(120s)
  (level, placed, words, is_touch) = each(
    (Level.hand_of_hands, "mitten L2f@19,27", "Split the marked pile.", false),
    (Level.swan, "sphinx L1@14,0 L0f@14,8", "Split the marked pile.", true),
    (Level.hand_of_hands, "mitten M1f@15,16", "I couldn't tell", true),
    (Level.whirlwind, "sphinx S2@-4,1 S0f@-2,3 S0f@-5,3 S3f@-9,5", "The four marked pieces", false),
  )
  tab = open_blank_tab()
  if is_touch { tab.add_touch_screen() }
  store_board(tab, level, saved_text(game_with(level, pieces(placed)).board))
  tab.visit("/play/{level.name}")
  ask_for_hint(tab)
  expect coach(tab).starts_with(words)
  expect_to_fit_any_window(tab, "h1, header :is(a, button), #mat, .score, .tray, .tools, .coach")
}

test "the tallest win card is never cut off, whatever the window" {
  set_time_limit(120s)
  tab = open_on_phone("/play/whirlwind", 390, 800)
  store_board(tab, :whirlwind, saved_text(Level.whirlwind.puzzle().solved))
  expect tab.is_visible("There's a way with fewer.")
  expect_to_fit_any_window(tab, "h1, #mat, .score, .win")
}

test "a card that names the best fits wherever it would without" {
  set_time_limit(120s)
  (level, best, heading) = each(
    (Level.pyramid, 5, "Right on par"),
    (Level.hand_of_hands, 24, "Right on par"),
    (Level.heart, 7, "You beat par!"),
    (Level.duck, 3, "Filled, 1 over par"),
  )
  var game = game_with(
    level,
    if level == :pyramid { pieces(par_solution(level)) } else { best_known(level) },
  )
  if level != :pyramid {
    game.select(layers(game)[0])
    game.run(:split)
  }

  tab = open_on_phone("/play/{level.name}", 320, 545)
  store_board(tab, level, saved_text(game.board))
  without = tab.bounding_box(css(".win"))
  expect win_card(tab)[0] == heading and tab.count(css(".best")) == 0
  tab.store(:local, "best.{level.name}.{best}", "")
  expect tab.count(css(".best")) == 1 and tab.bounding_box(css(".win")).height <= without.height
  expect_to_fit_any_window(tab, "h1, #mat, .score, .win")
}

test "in a small window the mat is 200 pixels across, and nothing scrolls sideways" {
  tab = open_on_phone("/play/{each("duck", "hand_of_hands")}", 390, 800)
  for (width, height) in [(320, 256), (360, 340), (412, 400), (480, 320), (500, 480)] {
    tab.resize(width, height)
    expect shorter_side(tab.bounding_box(css("#mat"))) >= 200.0
    expect not tab.overflows_horizontally(css("html"))
  }
}

// Nothing is cut off at the sides or the end of the page, or spills out of its own box.
fn expect_in_reach(tab: BrowserTab, width: Int) {
  page = tab.bounding_box(css("main"))
  parts = "h1, header :is(a, button), #mat, .score, .pile, .win, .tools button, .coach, .area"
  expect_laid_out(tab, parts, width, page.height.ceil().to_int() else panic("it has a height"))
  expect not tab.overflows_horizontally(css(".score, .pile, .win, .tools button"))
}

test "from 320 by 256 up, the mat is a square of 200 pixels or more, and all else is in reach" {
  set_time_limit(240s)
  (level, is_won) =
    each((Level.duck, false), (Level.hand_of_hands, false), (Level.hand_of_hands, true))

  // With a mouse, the header has one more button.
  tab = open_game(level, game_with(level, if is_won { best_known(level) } else { [] }))

  // "Put back" is the widest label.
  press_keys(tab, "n p")
  for width in [320, 360, 412, 479, 480, 539, 559, 560, 630, 737] {
    for height in [256, 291, 340, 478, 625] {
      tab.resize(width, height)
      mat = tab.bounding_box(css("#mat"))
      expect shorter_side(mat) >= 200.0 and (mat.width - mat.height).abs() < 1.0
      expect_in_reach(tab, width)
    }
  }
}

test "in the roomier of the small windows, nothing has to be scrolled to" {
  tab = open_on_phone("/play/{each("duck", "hand_of_hands")}", 390, 800)
  for (width, height) in [(412, 400), (480, 320), (500, 480), (540, 320), (640, 300)] {
    tab.resize(width, height)
    expect_laid_out(tab, "h1, a, button, #mat, .score, .coach", width, height)
  }
}

test "in the roomier of the small windows, the tallest win card needn't be scrolled to" {
  tab = open_on_phone("/play/pyramid", 390, 800)
  store_board(tab, :pyramid, saved_text(game_with(:pyramid, pieces(par_solution(:pyramid))).board))
  for (width, height) in [(400, 340), (412, 400), (479, 470), (480, 320), (500, 480), (640, 300)] {
    tab.resize(width, height)
    expect_laid_out(tab, "h1, #mat, .score, .win", width, height)
    expect not tab.overflows_horizontally(css(".win, .win a"))
  }
}

test "the longest word of a title leaves every button in reach, beside a scroll bar" {
  tab = open_game(:whirlwind, game_with(:whirlwind, []))
  tab.resize(320 - 15, each(256, 400))
  expect_in_reach(tab, 320 - 15)
}

test "in the smallest window, each family's piles make a column beside the mat, largest on top" {
  tab = open_on_phone("/play/hand_of_hands", 320, 256)
  expect_laid_out(tab, ".pile", 320, 256)
  [boots, mittens] = ["boot", "mitten"].map(family => {
    ["large", "medium", "small"].map(
      scale => tab.bounding_box(css(".pile[aria-label*='{scale} {family}']"))
    )
  }) else panic("there are two")

  mat = tab.bounding_box(css("#mat"))
  expect mat.x + mat.width <= boots[0].x and boots[0].x + boots[0].width <= mittens[0].x
  for column in [boots, mittens] {
    expect column.all(pile => pile.x == column[0].x) and column[0].y < column[1].y < column[2].y
  }
}

test "the Keys button is hidden on a phone, but not on a tablet or where there's a mouse" {
  (width, height, is_touch, is_shown) =
    each((375, 667, true, false), (768, 1024, true, true), (375, 667, false, true))
  tab = open_blank_tab()
  if is_touch { tab.add_touch_screen() }
  tab.resize(width, height)
  tab.visit("/play/duck")
  expect tab.is_visible("Keys") == is_shown
}

test "in each layout, the pointer reaches a piece wherever it lies under the score" {
  (width, height, hanging) = each(
    (375, 667, "chair L0@-4,10 L0@9,10"),
    (360, 340, "chair L0@-4,10 L0@9,10"),
    (568, 320, "chair L1@19,-2"),
    (1280, 800, "chair L1@19,-2"),
  )
  game = game_with(:duck, pieces(hanging))
  tab = open_game(:duck, game)
  tab.resize(width, height)
  tab.set_reduced_motion(true)
  mat = tab.bounding_box(css("#mat"))
  var covered = 0
  for word in tab.bounding_boxes(css(".score :is(dt, dd)")) {
    (x, y) = (word.x + 2.0, word.y + word.height / 2.0)
    spot = game.mat.spot_at((x - mat.x) / mat.width, (y - mat.y) / mat.height)
    if not game.board.placed().any(piece => piece.contains(spot)) { continue }
    tab.point_at(css("main"), x, y)
    expect tab.count(css(".placed:hover")) == 1
    covered += 1
  }

  expect covered > 0
}

test "on the smallest phone, in the dark, a win's words and link show beside the filled mat" {
  set_time_limit(120s)
  (width, height) = each((320, 568), (568, 320))
  tab = open_on_phone("/play/sailboat", width, height)
  tab.set_dark_mode(true)
  solve_by_keys(tab, :sailboat, better_solution(:sailboat) else "")
  expect tab.texts(css(".win.golden h2")) == ["You beat par!"]
  expect_laid_out(tab, "#mat, .score, .win", width, height)
  tab.tap("Next: Fox")
  expect figures(tab) == ["0", "5", "240"]
}
