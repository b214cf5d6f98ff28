import test_tabs { css, open_tab, wait }
import ./steps { click_plot, open_game, poppy_rush, text_of }

with test_tabs

test "the guide opens and closes" {
  tab = open_tab("/")
  tab.click("How to play")
  expect tab.is_visible("Calling the shower")
  expect tab.has_text(css(".guide"), "call the rain, which scores you 25 points.")
  tab.click("Back to the desert")
  expect not tab.is_visible("Calling the shower")
}

test "the shortcuts pick a seed, and call the shower only after the opening" {
  tab = open_game(poppy_rush()[..5])
  tab.press("c")
  expect not tab.is_visible("Let it rain")
  tab.press("2")
  click_plot(tab, "A1")
  expect text_of(tab, ".news") == "Violet buried a ghost lily at A1."
  tab.press("c")
  expect tab.is_visible(
    "You give up this move, and score 25 points. Violet buries two last seeds, and then a sprinkle falls."
  )
  tab.click("Let it rain")
}

test "in a window of any shape, the page fits across and all of the board shows in the rain" {
  set_time_limit(120s)
  (width, height) = each((320, 500), (390, 664), (844, 340), (800, 600), (932, 380), (1366, 800))
  tab = open_game(poppy_rush(), opponent: :jackrabbit)
  tab.set_reduced_motion(each(false, true))
  tab.resize(width, height)
  expect not tab.overflows_horizontally(css("html"))
  tab.click("Call the shower")
  tab.click("Let it rain")
  wait(2s)
  expect text_of(tab, ".headline") == "The one shower"
  seen = tab.bounding_box(css("#board"))
  expect seen.y >= 0.0 and seen.y + seen.height <= F64(height)
  tab.type("Day", "7")
  expect not tab.overflows_horizontally(css("html"))
}

test "nothing panics under random use" {
  set_time_limit(120s)
  open_game(poppy_rush(), opponent: :coyote).run_random_steps(60)
}
