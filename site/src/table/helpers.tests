import test_tabs { BrowserTab, css }

// Splits, par and bare cells.
pub fn figures(tab: BrowserTab) -> List<Text> { tab.texts(css(".score dd")) }

pub fn piles(tab: BrowserTab) -> Text { tab.texts(css(".pile b")).join(" ") }

pub fn coach(tab: BrowserTab) -> Text { tab.texts(css(".coach")).join("") }

pub fn press_keys(tab: BrowserTab, keys: Str) {
  for key in keys.words() { tab.press(key) }
}
