import test_tabs { css, open_tab }
import ./rules/helpers { lily, poppy }
import ./steps { click_plot, marker_on, open_game, pick, text_of }

with test_tabs

test "two gardeners take turns, and the game outlasts a reload" {
  tab = open_game([])
  click_plot(tab, "D5")
  expect text_of(tab, ".headline") == "Violet’s turn"
  pick(tab, "Ironwood")
  click_plot(tab, "A1")
  tab.reload()
  expect ["D5", "A1", "A2"].map(name => marker_on(tab, name)) == [:marigold, :violet, :other]
  expect text_of(tab, ".pouch span") == "Poppy ×3 | Ghost lily ×3 | Ironwood ×3"
  click_plot(tab, "G6")
  expect text_of(tab, ".pouch span") == "Poppy ×4 | Ghost lily ×3 | Ironwood ×2"
}

test "a click on a rock or a seed says why not, and costs no turn" {
  tab = open_game([poppy("D5")])
  click_plot(tab, "B1")
  expect tab.is_visible("Nothing grows on a rock.")
  click_plot(tab, "D5")
  expect tab.is_visible("That plot already has a seed.")
  expect text_of(tab, ".headline") == "Violet’s turn"
}

test "when a kind runs out, the hand takes another" {
  tab = open_game([lily("A1"), lily("A2"), lily("A3"), lily("A4"), lily("A5")])
  pick(tab, "Ghost lily")
  click_plot(tab, "A6")
  expect text_of(tab, ".pouch [aria-pressed=true] b") == "Poppy"
  expect text_of(tab, ".pouch :disabled b") == "Ghost lily"
}

test "a saved game that breaks the rules is set aside" {
  tab = open_game([poppy("A1"), poppy("A2")])
  saved = tab.stored(:local, "game") else panic("it was just stored")
  tab.store(:local, "game", saved.replace(`"plot":1`, `"plot":0`))
  tab.reload()
  expect marker_on(tab, "A1") == :other
  click_plot(tab, "A1")
  expect marker_on(tab, "A1") == :marigold
}
