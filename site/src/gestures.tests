import test_tabs { BrowserTab, css, wait }
import ./paint/layout { center_of }
import ./rules/helpers { buried, first_game, lily, named }
import ./rules/positions { all_but_one, poppy_rush, the_six, won_by_35 }
import ./steps {
  click_plot, click_twice, hold_key, on_screen, open_game, open_saved, point_at_plot,
  record_against, tap_twice, text_of,
}

with test_tabs

// Tries D5 with an arrow key, asks to call, and holds Enter on the answer.
fn hold_enter_on(tab: BrowserTab, answer: Str) {
  tab.hover("How to play")
  tab.press_in(css("#board"), "right")
  tab.press("c")
  tab.focus(answer)
  hold_key(tab, "enter")
}

test "Not yet leaves you your last seed, by a double click or a held Enter" {
  tab = open_game(all_but_one(), opponent: :tortoise, first: :violet)
  if each(true, false) {
    tab.click("Call the shower")
    click_twice(tab, "Not yet")
    expect text_of(tab, ".headline") == "Your turn" and tab.is_visible("bursts in 1 seed")
  } else {
    hold_enter_on(tab, "Not yet")
    expect text_of(tab, ".headline") == "Your turn" and tab.is_visible("bursts in 1 seed")
    tab.press("enter")
    expect text_of(tab, ".caption").starts_with("D5 ")
      and text_of(tab, ".caption").contains("You buried this poppy")
  }
}

test "Let it rain leaves a friend both last seeds, by a double click or a held Enter" {
  tab = open_game(the_six())
  if each(true, false) {
    tab.click("Call the shower")
    click_twice(tab, "Let it rain")
  } else {
    hold_enter_on(tab, "Let it rain")
  }

  expect text_of(tab, ".headline") == "Violet’s last two seeds"
  expect tab.attribute(css("progress"), "value") == "6"
  wait(1s)
  click_plot(tab, "D9")
  expect text_of(tab, ".caption").ends_with("Violet buried this poppy.")
}

test "in a large window, a double click on Cancel or Start buries nothing" {
  tab = open_saved(first_game(:tortoise, :marigold, buried(poppy_rush())))
  tab.resize(1920, 1080)
  playing = tab.stored(:local, "game")
  tab.click("New game")
  click_twice(tab, "Cancel")
  expect tab.stored(:local, "game") == playing
  tab.click("New game")
  click_twice(tab, "Start")
  expect tab.is_visible("bursts in 16 seeds")
  tab.click("New game")
  expect record_against(tab, :tortoise) == "0 won, 1 lost, 0 tied"
  expect not tab.screen().contains("counts as a loss")
}

type Screen = playing | asked_to_call | setting_up | reading | between_games | replaying | finished

fn open_screen(screen: Screen, width: Int, height: Int) -> BrowserTab {
  is_phone = width == 390
  tab = match screen {
    :between_games | :replaying => open_saved(won_by_35(), is_phone: is_phone)
    :finished => open_game(all_but_one() + [lily("A4")], is_phone: is_phone)
    else => open_game(the_six(), is_phone: is_phone)
  }

  // A seed is being tried, and a dialog that C opens gives the focus back to the board. So a key
  // that got past its button would bury it.
  tab.resize(width, height)
  tab.press_in(css("#board"), "right")
  match screen {
    :asked_to_call => tab.press("c")
    :setting_up => tab.press_in("New game", "enter")
    :reading => tab.press_in("How to play", "enter")
    :replaying => tab.press_in("Play the days", "enter")
    else => {}
  }

  tab
}

// The headline, the title of any dialog, and the cloud or what the bloom's button would do.
fn outline(tab: BrowserTab) -> Text {
  shown = text_of(tab, ".headline, dialog h2, .forecast h3 small")
  if tab.count(css(".playback")) == 0 { return shown }
  "{shown} | {tab.name_of(css(".playback button"))}"
}

// Each button but those that only choose among tiles, and the outline once it has done its job.
table Button  | screen: Screen | label: Str                   | job: Str {
  take_back   | :playing       | "Take back"                  | "Violet’s turn | bursts in 11 seeds"
  call        | :playing       | "Call the shower"            | "Marigold’s turn | bursts in 10 seeds | Call the one shower?"
  not_yet     | :asked_to_call | "Not yet"                    | "Marigold’s turn | bursts in 10 seeds"
  let_it_rain | :asked_to_call | "Let it rain"                | "Violet’s last two seeds | bursts in 2 seeds"
  new_game    | :playing       | "New game"                   | "Marigold’s turn | bursts in 10 seeds | Choose your rival"
  cancel      | :setting_up    | "Cancel"                     | "Marigold’s turn | bursts in 10 seeds"
  start       | :setting_up    | "Start"                      | "Marigold’s turn | bursts in 16 seeds"
  guide       | :playing       | "How to play"                | "Marigold’s turn | bursts in 10 seeds | How to play"
  back        | :reading       | "Back to the desert"         | "Marigold’s turn | bursts in 10 seeds"
  replay      | :between_games | "Play the days"              | "Day 1 | Pause"
  pause       | :replaying     | "Pause"                      | "Day 1 | Play the days"
  second_game | :between_games | "Play the second game"       | "Violet’s turn | bursts in 16 seeds"
  play_again  | :finished      | "Play again in a new desert" | "Violet’s turn | bursts in 16 seeds"
}

fn expect_one_job(button: Button, width: Int, height: Int, gesture: fn(BrowserTab)) {
  tab = open_screen(button.screen, width, height)
  wait(1s)
  gesture(tab)
  wait(1s)
  expect outline(tab) == button.job

  // Nor has the gesture tried a seed in another plot.
  expect ["D5 ", "Drops show", "Every drop"].any(
    start => text_of(tab, ".caption").starts_with(start)
  )
}

test "a double click on any button does its job once, and nothing else" {
  set_time_limit(120s)
  button = each(Button.all)
  (width, height, apart) = each((1366, 800, 250ms), (1920, 1080, 60ms))
  expect_one_job(button, width, height, tab => click_twice(tab, button.label, apart: apart))
}

test "a double tap on any button does its job once, and nothing else" {
  set_time_limit(120s)
  button = each(Button.all)
  expect_one_job(button, 390, 800, tab => tap_twice(tab, button.label, apart: 250ms, slip: 12.0))
}

test "a key that's held on any button does its job once, and nothing else" {
  set_time_limit(120s)
  (button, key) = (each(Button.all), each("enter", "space"))
  expect_one_job(button, 1366, 800, tab => {
    tab.focus(button.label)
    hold_key(tab, key)
  })
}

test "a double click outside a dialog, or a held Escape, closes it and does nothing else" {
  set_time_limit(120s)
  (screen, is_by_key) = each(
    (Screen.asked_to_call, true),
    (Screen.setting_up, true),
    (Screen.setting_up, false),
    (Screen.reading, false),
  )
  tab = open_screen(screen, 1366, 800)
  if is_by_key {
    hold_key(tab, "escape")
  } else {
    (dialog, board) = (tab.bounding_box(css("dialog")), tab.bounding_box(css("#board")))
    plot = on_screen(tab, center_of(named("D2"))).moved(board.x, board.y)
    tab.point_at(css("dialog"), plot.x - dialog.x, plot.y - dialog.y)
    for _ in 0..2 {
      tab.pointer_down()
      tab.pointer_up()
    }
  }

  expect outline(tab) == "Marigold’s turn | bursts in 10 seeds"
  expect text_of(tab, ".caption").starts_with("D5 ")
}

test "a click is a new gesture once it's over half a second after the last, however many came before" {
  tab = open_game(poppy_rush())
  click_twice(tab, "Take back", apart: 490ms)
  for (pause, cloud) in [(490ms, "bursts in 11 seeds"), (510ms, "bursts in 12 seeds")] {
    wait(pause)
    tab.pointer_down()
    tab.pointer_up()
    expect tab.is_visible(cloud)
  }
}

test "straight after a double click, a key or a click on another plot is a new gesture" {
  tab = open_game(the_six())
  tab.click("Call the shower")
  click_twice(tab, "Not yet")
  tab.press_in("Take back", "enter")
  expect text_of(tab, ".news") == "Violet took back a ghost lily at A6."

  // The button was over D8.
  click_plot(tab, "D7")
  expect text_of(tab, ".news") == "Violet buried a poppy at D7."
}

test "a double click leaves no press waiting on the plot beneath it" {
  tab = open_game(poppy_rush())
  tab.click("Call the shower")
  click_twice(tab, "Not yet")
  wait(1s)
  tab.hover(css("aside h3 progress"))
  tab.pointer_down()
  point_at_plot(tab, "D8")
  tab.pointer_up()
  expect text_of(tab, ".headline") == "Marigold’s turn"
}

test "a second click is no less an echo for being held, or for following one that was" {
  tab = open_game(poppy_rush())
  tab.click("Call the shower")
  tab.hover("Not yet")
  for _ in 0..2 {
    tab.pointer_down()
    wait(1s)
    tab.pointer_up()
    wait(250ms)
  }

  expect outline(tab) == "Marigold’s turn | bursts in 10 seeds"
}

test "a dialog that a double click has opened can be answered at once" {
  tab = open_game(poppy_rush())
  click_twice(tab, "Call the shower")
  tab.click("Let it rain")
  expect text_of(tab, ".headline") == "Violet’s last two seeds"
}
