import test_tabs { BrowserTab }
import ./rules/helpers { ironwood, lily, poppy }
import ./steps { bury, call_the_shower, open_game, text_of }

with test_tabs

fn news_on(tab: BrowserTab, day: Int) -> Text {
  tab.type("Day", "{day}")
  text_of(tab, ".news")
}

test "with no ironwood there's no shade, and nothing stirs after the poppies" {
  tab = open_game(["A1", "A2", "A3", "A4", "A5", "A6"].map(name => lily(name)))
  call_the_shower(tab)
  bury(tab, [poppy("D3"), poppy("D7")])
  expect news_on(tab, 4) == "Nobody buried an ironwood, so there will be no shade."
  for day in [5, 6] { expect news_on(tab, day) == "Nothing stirs." }
  tab.type("Day", "7")
  expect text_of(tab, ".headline") == "Violet wins by 2"
  expect text_of(tab, ".scoreboard dd") == "25 | 27"
}

test "lilies that are far from the only ironwood drink no drops" {
  tab = open_game([ironwood("E4"), lily("A1"), lily("A2"), lily("A3"), lily("A4"), lily("A5")])
  call_the_shower(tab)
  bury(tab, [poppy("A6"), poppy("C8")])
  expect news_on(tab, 5) == "Deep roots spread to 6 drops, and lilies drink no drops in the shade."
  expect text_of(tab, ".scoreboard dd") == "39 | 11"
  tab.type("Day", "7")
  expect text_of(tab, ".scoreboard dd") == "63 | 11"
}
