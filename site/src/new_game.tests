import test_tabs { css, wait }
import ./rules/helpers { buried }
import ./rules/plots { plot_count, plot_name }
import ./rules/positions { poppy_rush, won_by_16 }
import ./steps { click_plot, open_game, open_saved, pick, start_shower, text_of }

with test_tabs

test "canceling keeps the game, and starting lets the opponent go first" {
  tab = open_game(poppy_rush())
  tab.click("New game")
  pick(tab, "Tortoise")
  tab.click("Cancel")
  expect text_of(tab, ".news") == "Violet buried an ironwood at F5."
  tab.click("New game")
  pick(tab, "Coyote")
  tab.click("I plant first")
  tab.click("Start")
  expect text_of(tab, ".headline") == "Coyote is thinking…"
  wait(1s)
  expect tab.is_visible("bursts in 15 seeds")
}

test "a move that the opponent was thinking of doesn't land in the next game" {
  tab = open_game(poppy_rush()[..1], opponent: :coyote)
  tab.click("New game")
  tab.click("Start")
  wait(2s)
  expect tab.is_visible("bursts in 16 seeds")
}

test "a new game keeps nothing of the last, so it looks just as it does after a reload" {
  has_rained = each(false, true)
  tab = if has_rained { start_shower() } else { open_game(poppy_rush()) }
  for key in ["2", "right"] { tab.press_in(css("#board"), key) }
  if has_rained {
    tab.press_in("Day", "end")
    tab.press_in("Play again in a new desert", "enter")
  } else {
    pick(tab, "Downpour")
    tab.click("New game")
    tab.click("Start")
  }

  expect tab.is_visible("bursts in 16 seeds")
  begun = tab.screen()
  tab.reload()
  expect begun == tab.screen()
}

test "a game that's begun during a bloom can be played through to a shower of its own" {
  set_time_limit(120s)
  tab = start_shower()
  tab.type("Day", "7")
  tab.type("Day", "3")
  tab.click("New game")
  pick(tab, "Tortoise")
  tab.click("Start")
  for plot in 0..plot_count {
    if text_of(tab, ".headline") == "The one shower" { break }
    click_plot(tab, plot_name(plot * 7 % plot_count))
    wait(1s)
  }

  expect text_of(tab, ".headline") == "The one shower"
  expect not tab.is_visible("Play again in a new desert")
  tab.type("Day", "7")
  expect text_of(tab, ".headline").starts_with("Tortoise wins by")
}

test "in a second game, New game offers the match as it began" {
  tab = open_saved(won_by_16(none).then(buried(poppy_rush())))
  tab.click("New game")
  expect text_of(tab, ".rivals [aria-pressed=true] b") == "A friend"
  expect text_of(tab, ".segmented [aria-pressed=true]") == "A match of two"
  expect tab.is_checked("Marigold plants first")
  pick(tab, "Coyote")
  expect tab.is_checked("I plant first") and not tab.is_visible("Marigold plants first")
}
