import test_tabs { BrowserTab, css, wait }
import ./rules/helpers { all_but_one, buried, first_game }
import ./steps {
  click_plot, click_twice, hold_key, open_game, open_saved, poppy_rush, text_of, the_six,
}

with test_tabs

// Tries D5 with an arrow key, asks to call, and holds Enter on the answer.
fn hold_enter_on(tab: BrowserTab, answer: Str) {
  tab.hover("How to play")
  tab.press_in(css("#board"), "right")
  tab.press("c")
  tab.focus(answer)
  hold_key(tab, "enter")
}

test "Not yet leaves you your last seed, by a double click or a held Enter" {
  tab = open_game(all_but_one(), opponent: :tortoise, first: :violet)
  if each(true, false) {
    tab.click("Call the shower")
    click_twice(tab, "Not yet")
    expect text_of(tab, ".headline") == "Your turn" and tab.is_visible("bursts in 1 seed")
  } else {
    hold_enter_on(tab, "Not yet")
    expect text_of(tab, ".headline") == "Your turn" and tab.is_visible("bursts in 1 seed")
    tab.press("enter")
    expect text_of(tab, ".caption").starts_with("D5 ")
      and text_of(tab, ".caption").contains("You buried this poppy")
  }
}

test "Let it rain leaves a friend both last seeds, by a double click or a held Enter" {
  tab = open_game(the_six())
  if each(true, false) {
    tab.click("Call the shower")
    click_twice(tab, "Let it rain")
  } else {
    hold_enter_on(tab, "Let it rain")
  }

  expect text_of(tab, ".headline") == "Violet’s last two seeds"
  expect tab.attribute(css("progress"), "value") == "6"
  wait(1s)
  click_plot(tab, "D9")
  expect text_of(tab, ".caption").ends_with("Violet buried this poppy.")
}

test "in a large window, a double click on Cancel or Start buries nothing" {
  tab = open_saved(first_game(:tortoise, :marigold, buried(poppy_rush())))
  tab.resize(1920, 1080)
  playing = tab.stored(:local, "game")
  tab.click("New game")
  click_twice(tab, "Cancel")
  expect tab.stored(:local, "game") == playing
  tab.click("New game")
  click_twice(tab, "Start")
  expect tab.is_visible("bursts in 16 seeds")
  tab.click("New game")
  expect tab.texts(css(".rivals .record"))[2] == "0 won, 1 lost, 0 tied"
  expect not tab.screen().contains("counts as a loss")
}
