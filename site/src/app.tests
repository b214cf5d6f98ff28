import test_tabs { css, open_tab, wait }
import ./rules/helpers { buried }
import ./rules/positions { close_race, ended_at, poppy_rush, won_by_16 }
import ./steps { call_the_shower, click_plot, open_game, open_saved, pan_title, text_of }

with test_tabs

test "README.md's first game goes as it says" {
  set_time_limit(120s)
  tab = open_tab("/")
  tab.set_frame_rate(2)
  for (yours, answer) in [("D3", "E4"), ("E3", "E6"), ("D6", "D8")] {
    click_plot(tab, yours)
    wait(2s)
    expect text_of(tab, ".news") == "Jackrabbit buried an ironwood at {answer}."
  }

  expect pan_title(tab, "Call") == "Call: lose by 3"
  call_the_shower(tab)
  wait(25s)
  expect text_of(tab, ".headline") == "Jackrabbit wins by 3"
  expect text_of(tab, ".scoreboard dd") == "50 | 53"
  expect text_of(tab, "tbody td:nth-child(2)") == "25 | 0 | 0 | 25"
}

test "the guide opens and closes" {
  tab = open_tab("/")
  tab.click("How to play")
  expect tab.is_visible("Calling the shower")
  expect tab.has_text(css(".guide"), "call the rain, which scores you 25 points.")
  expect tab.has_text(css(".guide"), "two games in the same desert")
  expect tab.has_text(css(".guide"), "Each gardener gets one take-back a game")
  tab.click("Back to the desert")
  expect not tab.is_visible("Calling the shower")
}

test "the shortcuts pick a seed, and call the shower only after the opening" {
  tab = open_game(poppy_rush()[..5])
  tab.press("c")
  expect not tab.is_visible("Let it rain")
  tab.press("2")
  click_plot(tab, "A1")
  expect text_of(tab, ".news") == "Violet buried a ghost lily at A1."
  tab.press("c")
  expect tab.is_visible(
    "You give up this move, and score 25 points. Violet buries two last seeds, and then a sprinkle falls."
  )
  tab.click("Let it rain")
}

test "in a window of any shape, the page fits across and all of the board shows in the rain" {
  set_time_limit(120s)
  (width, height) = each((320, 500), (390, 664), (844, 340), (800, 600), (932, 380), (1366, 800))
  tab = open_game(poppy_rush(), opponent: :jackrabbit)
  tab.set_reduced_motion(each(false, true))
  tab.resize(width, height)
  expect not tab.overflows_horizontally(css("html"))
  call_the_shower(tab)
  wait(2s)
  expect text_of(tab, ".headline") == "The one shower"
  seen = tab.bounding_box(css("#board"))
  expect seen.y >= 0.0 and seen.y + seen.height <= F64(height)
  tab.type("Day", "7")
  expect not tab.overflows_horizontally(css("html"))
}

test "nothing panics under random use" {
  set_time_limit(120s)
  open_game(poppy_rush(), opponent: :coyote).run_random_steps(60)
}

test "a match fits a phone and a laptop, from its scales to its dialog and its ending" {
  set_time_limit(120s)
  width = each(390, 1366)
  tab = open_saved(ended_at("A4", :tortoise).then(buried(close_race("F5")[..6])))
  tab.resize(width, 800)
  wait(1s)
  expect text_of(tab, ".pan").ends_with("the match, and the Tortoise will find the best one.")
  expect not tab.overflows_horizontally(css("html"))
  tab.click("New game")
  box = tab.bounding_box(css("dialog"))
  expect box.x >= 0.0
    and box.x + box.width <= F64(width)
    and not tab.overflows_horizontally(css("dialog"))
  tab.click("Cancel")
  call_the_shower(tab)
  wait(2s)
  tab.type("Day", "7")
  expect not tab.overflows_horizontally(css("html"))
  offer = tab.bounding_box("New match in a new desert")
  expect width == 390 or offer.y + offer.height <= 800.0
}

test "nothing panics under random use of a match" {
  set_time_limit(120s)
  open_saved(won_by_16(:coyote)).run_random_steps(60)
}
