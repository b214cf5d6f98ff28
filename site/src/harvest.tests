import test_tabs { wait }
import ./rules/helpers { poppy }
import ./rules/positions { all_but_one, called_by_jackrabbit, close_race }
import ./steps { click_plot, open_game, pick, start_shower, text_of }

with test_tabs

test "the table splits the score so far by plant, and has a row for the call" {
  tab = start_shower()
  tab.type("Day", "5")
  expect text_of(tab, "tbody td")
    == "Poppy | 5 | 14 | Ghost lily | 0 | 5 | Ironwood | 12 | 0 | The call | 25 | 0"
  expect not tab.is_visible("Play again in a new desert")
  tab.type("Day", "7")
  expect text_of(tab, "tbody td")
    == "Poppy | 5 | 14 | Ghost lily | 0 | 15 | Ironwood | 34 | 0 | The call | 25 | 0"
  tab.click("Play again in a new desert")
  expect text_of(tab, ".headline") == "Violet’s turn"
}

test "a cloud that burst by itself has no row for a call" {
  tab = open_game(all_but_one() + [poppy("A1")])
  expect text_of(tab, "tbody td:first-child") == "Poppy | Ghost lily | Ironwood"
  expect text_of(tab, ".scoreboard dd") == "114 | 113"
}

test "playing again in a tab that slept doesn't erase the game that was begun meanwhile" {
  tab = start_shower()
  tab.type("Day", "7")
  tab.store(:local, "game", called_by_jackrabbit, is_heard: false)
  tab.click("Play again in a new desert")
  expect text_of(tab, ".headline") == "Your last seed"
  expect tab.is_visible("This game is under way in another tab. To end it, choose New game.")
}

test "a reply that was missed is shown afterward" {
  tab = open_game(close_race("F6"), opponent: :jackrabbit)
  wait(1s)
  for name in ["C2", "A5"] { click_plot(tab, name) }
  tab.type("Day", "7")

  // You had more flowers, so it's the bonus that beat you.
  expect text_of(tab, ".headline") == "Jackrabbit wins by 9"
  expect text_of(tab, "tbody tr:last-child td") == "The call | 0 | 25"
  expect text_of(tab, ".hindsight")
    == "You could have won by 6, with a poppy at C2 and a ghost lily at E5."
}

test "that reply does win" {
  tab = open_game(close_race("F6"), opponent: :jackrabbit)
  wait(1s)
  pick(tab, "Ghost lily")
  click_plot(tab, "E5")
  pick(tab, "Poppy")
  click_plot(tab, "C2")
  tab.type("Day", "7")
  expect text_of(tab, ".headline") == "You win by 6" and text_of(tab, ".hindsight") == ""
}
