import test_tabs { css, open_tab }

with test_tabs

test "the gallery lists every level under its family, with its par" {
  tab = open_tab("/")
  expect tab.texts(css("h2"))[..5]
    == ["The chair", "The boat", "The boot", "The mitten", "The sphinx"]
  expect tab.texts(css(".chapter:nth-of-type(2) strong")) == ["Star", "Sailboat", "Fox"]
  expect tab.texts(css(".chapter:nth-of-type(2) small")) == ["Par 3", "Par 4", "Par 5"]
  expect tab.count(css(".level")) == 16
}
