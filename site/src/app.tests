import test_tabs { open_tab }
import ./steps { click_plot, open_game, poppy_rush, text_of }

with test_tabs

test "the guide opens and closes" {
  tab = open_tab("/")
  tab.click("How to play")
  expect tab.is_visible("Calling the shower")
  tab.click("Back to the desert")
  expect not tab.is_visible("Calling the shower")
}

test "the shortcuts pick a seed, and call the shower only after the opening" {
  tab = open_game(poppy_rush()[..5])
  tab.press("c")
  expect not tab.is_visible("Let it rain")
  tab.press("2")
  click_plot(tab, "A1")
  expect text_of(tab, ".news") == "Violet buried a ghost lily at A1."
  tab.press("c")
  expect tab.is_visible(
    "You give up this move. Violet buries two last seeds, and then a sprinkle falls."
  )
  tab.click("Let it rain")
}

test "nothing panics under random use" {
  set_time_limit(120s)
  open_game(poppy_rush(), opponent: :coyote).run_random_steps(60)
}
