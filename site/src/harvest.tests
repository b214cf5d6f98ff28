import test_tabs { wait }
import ./rules/helpers { called_by_jackrabbit }
import ./steps { caught_napping, click_plot, open_game, start_shower, text_of }

with test_tabs

test "the table splits the score so far by plant" {
  tab = start_shower()
  tab.type("Day", "5")
  expect text_of(tab, "tbody td") == "Poppy | 5 | 14 | Ghost lily | 0 | 5 | Ironwood | 12 | 0"
  expect not tab.is_visible("Play again in a new desert")
  tab.type("Day", "7")
  expect text_of(tab, "tbody td") == "Poppy | 5 | 14 | Ghost lily | 0 | 15 | Ironwood | 34 | 0"
  tab.click("Play again in a new desert")
  expect text_of(tab, ".headline") == "Violet’s turn"
}

test "playing again in a tab that slept doesn't erase the game that was begun meanwhile" {
  tab = start_shower()
  tab.type("Day", "7")
  tab.store(:local, "game", called_by_jackrabbit, is_heard: false)
  tab.click("Play again in a new desert")
  expect text_of(tab, ".headline") == "Your last seed"
  expect tab.is_visible("This game is under way in another tab. To end it, choose New game.")
}

test "a reply that was missed is shown afterward" {
  tab = open_game(caught_napping(), opponent: :jackrabbit)
  wait(1s)
  for name in ["A5", "A6"] { click_plot(tab, name) }
  tab.type("Day", "7")
  expect text_of(tab, ".hindsight")
    == "You could have won by 7, with a poppy at D2 and a poppy at E6."
}

test "that reply does win" {
  tab = open_game(caught_napping(), opponent: :jackrabbit)
  wait(1s)
  for name in ["E6", "D2"] { click_plot(tab, name) }
  tab.type("Day", "7")
  expect text_of(tab, ".headline") == "You win by 7" and text_of(tab, ".hindsight") == ""
}
