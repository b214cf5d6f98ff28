import test_tabs { BrowserTab, css, open_tab, wait }
import ./rules/helpers { buried, first_game, ironwood, lily, poppy }
import ./rules/positions { all_but_one, close_race, dry_ironwoods, ended_at, poppy_rush, the_six }
import ./steps {
  bury, call_the_shower, click_plot, click_twice, deaf_twin_of, hold_key, marker_on, open_game,
  open_saved, pan_text, pan_title, record_against, tap_plot, tap_twice, text_of,
}

with test_tabs

// The button is disabled and the key does nothing, also after a reload.
fn expect_refused(tab: BrowserTab) {
  saved = tab.stored(:local, "game")
  for _ in 0..2 {
    tab.press("u")
    expect tab.is_disabled("Take back") and tab.stored(:local, "game") == saved
    expect not tab.screen().contains("Another tab")
    tab.reload()
  }
}

test "friends each take back a seed of a game that was saved before there were take-backs" {
  set_time_limit(120s)
  tab = open_game(poppy_rush())
  tab.click("Take back")
  expect text_of(tab, ".news") == "Violet took back an ironwood at F5."
  expect text_of(tab, ".headline") == "Violet’s turn"
  expect text_of(tab, ".pouch span") == "Poppy ×4 | Ghost lily ×3 | Ironwood ×1"
  expect tab.is_visible("bursts in 11 seeds") and tab.is_disabled("Calling opens in 1 seed")
  expect text_of(tab, ".forecast .points") == "41 : 0 | 45 : 24 | 45 : 50"
  wait(1s)
  tab.click("Take back")
  expect_refused(tab)
  expect text_of(tab, ".news") == "Marigold took back a poppy at F4."
  expect text_of(tab, ".headline") == "Marigold’s turn" and tab.is_visible("bursts in 12 seeds")
}

test "the opponent's seed goes with yours, comes again for the same seed, and then stays" {
  set_time_limit(120s)
  tab = open_game([], opponent: :jackrabbit)
  expect tab.is_disabled("Take back")
  click_plot(tab, "A1")
  wait(1s)
  expect text_of(tab, ".news") == "Jackrabbit buried an ironwood at E4."
  expect marker_on(tab, "A1") == :marigold and marker_on(tab, "E4") == :violet
  tab.press("u")
  expect text_of(tab, ".news") == "You took back a poppy at A1."
  expect marker_on(tab, "A1") != :marigold and marker_on(tab, "E4") != :violet
  expect text_of(tab, ".pouch span").starts_with("Poppy ×4")
    and tab.is_visible("bursts in 16 seeds")
  click_plot(tab, "A1")
  wait(1s)
  expect text_of(tab, ".news") == "Jackrabbit buried an ironwood at E4."
  expect_refused(tab)
}

test "a move that the opponent is still thinking about never lands, from this tab or another" {
  set_time_limit(120s)
  tab = open_game([], opponent: :tortoise, first: :violet)
  wait(2s)
  expect text_of(tab, ".news") == "Tortoise buried an ironwood at D3."
  expect tab.is_disabled("Take back")
  other = open_tab("/")
  other.set_frame_rate(2)
  bury(tab, [lily("A1")])
  for either in [tab, other] {
    expect text_of(either, ".headline") == "Tortoise is thinking…"
  }

  tab.click("Take back")
  wait(5s)
  for either in [tab, other] {
    expect text_of(either, ".headline") == "Your turn" and either.is_visible("bursts in 15 seeds")
    expect text_of(either, ".news") == "You took back a ghost lily at A1."
  }

  expect marker_on(tab, "D3") == :violet
}

test "the opponent's call goes with the seed that it answered" {
  set_time_limit(120s)
  tab = open_game(close_race("F6")[..6], opponent: :jackrabbit)
  wait(1s)
  before = text_of(tab, ".pouch, .forecast, .scales")
  click_plot(tab, "F6")
  wait(1s)
  expect text_of(tab, ".news")
    == "Jackrabbit called the shower! It tested all 3,280 pairs of seeds you could bury, and 15 would win or tie."
  tab.click("Take back")
  for _ in 0..2 {
    wait(1s)
    expect text_of(tab, ".pouch, .forecast, .scales") == before
    tab.reload()
  }

  wait(1s)
  expect text_of(tab, ".headline") == "Your turn" and tab.is_visible("bursts in 10 seeds")
  expect text_of(tab, ".forecast .points").starts_with("20 : 47 |")
  expect pan_title(tab, "Call") == "Call: lose by 44"
  expect pan_text(tab, "Call").contains("At worst.")
  click_plot(tab, "F5")
  wait(1s)
  expect text_of(tab, ".news") == "Jackrabbit buried an ironwood at B3."
}

// From the six, Marigold calls, and Violet thinks better of her first answer.
fn call_slip_and_answer(tab: BrowserTab) {
  call_the_shower(tab)
  expect_refused(tab)
  bury(tab, [poppy("A2")])
  tab.click("Take back")
  expect text_of(tab, ".headline") == "Violet’s last two seeds"
  expect text_of(tab, ".news") == "Violet took back a poppy at A2."
  expect tab.is_disabled("The shower is called") and tab.is_disabled("Take back")
  bury(tab, dry_ironwoods())
  tab.type("Day", "7")
  expect text_of(tab, ".scoreboard dd") == "64 | 29"
}

test "a person's call stands, and so does every seed before it" {
  set_time_limit(120s)
  call_slip_and_answer(open_game(the_six()))
}

test "a match's second game gives a fresh take-back, and keeps the lead" {
  set_time_limit(120s)
  tab = open_saved(first_game(none, :marigold, buried(the_six())))
  call_slip_and_answer(tab)
  tab.click("Play the second game")
  expect tab.is_disabled("Take back")
  bury(tab, [poppy("D3")])
  tab.click("Take back")
  expect text_of(tab, ".headline") == "Violet’s turn"
  expect text_of(tab, ".pouch span") == "Poppy ×4 | Ghost lily ×3 | Ironwood ×3"
  expect text_of(tab, ".standing") == "Match: game 2 of 2. Marigold leads by 35 from game 1."
}

test "a tab that's behind takes nothing back, and shows the newer game" {
  set_time_limit(120s)
  tab = open_game(poppy_rush()[..2])
  other = deaf_twin_of(tab)
  tab.click("Take back")
  bury(tab, [lily("A1"), poppy("D7")])
  newest = tab.stored(:local, "game")
  other.store(:local, "game", newest, is_heard: false)
  other.click("Take back")
  expect other.stored(:local, "game") == newest and other.screen().contains("Another tab")
  expect ["D3", "A1", "D7"].map(name => marker_on(other, name)) == [:marigold, :violet, :marigold]
  expect marker_on(other, "C2") != :violet and other.is_visible("bursts in 13 seeds")
  wait(1s)
  other.click("Take back")
  expect text_of(other, ".news") == "Marigold took back a poppy at D7."
}

test "a tab that missed a take-back can't give it back, though it shows the same seeds" {
  tab = open_game([poppy("A1"), ironwood("E4")], opponent: :jackrabbit)
  other = deaf_twin_of(tab)
  tab.click("Take back")
  click_plot(tab, "A1")
  wait(1s)
  newest = tab.stored(:local, "game")
  other.store(:local, "game", newest, is_heard: false)
  if each(true, false) { other.click("Take back") } else { click_plot(other, "D5") }
  expect other.stored(:local, "game") == newest and other.is_disabled("Take back")
}

test "an opponent that's thinking in a tab that missed the take-back doesn't land its move" {
  tab = open_game([poppy("A1")], opponent: :jackrabbit)
  other = deaf_twin_of(tab)
  tab.click("Take back")
  newest = tab.stored(:local, "game")
  other.store(:local, "game", newest, is_heard: false)
  expect text_of(other, ".headline") == "Jackrabbit is thinking…"
  wait(2s)
  expect other.stored(:local, "game") == newest and text_of(other, ".headline") == "Your turn"
}

test "the seed that brings the shower can't be taken back" {
  tab = open_game(all_but_one())
  bury(tab, [lily("A4")])
  expect text_of(tab, ".headline") == "The one shower"
  expect_refused(tab)
}

test "holding the key down takes back one seed, and the keys still work once the button is disabled" {
  tab = open_game(poppy_rush())
  hold_key(tab, "u")
  expect text_of(tab, ".news") == "Violet took back an ironwood at F5."
  tab.click("Take back")
  tab.press("2")
  expect text_of(tab, ".pouch [aria-pressed=true] b") == "Ghost lily"
}

test "a double click or a double tap takes back one seed, and a click a second later another" {
  is_phone = each(false, true)
  tab = open_game(poppy_rush(), is_phone: is_phone)
  if is_phone { tap_twice(tab, "Take back") } else { click_twice(tab, "Take back") }
  expect text_of(tab, ".news") == "Violet took back an ironwood at F5."
  expect text_of(tab, ".headline") == "Violet’s turn" and tab.is_enabled("Take back")
  wait(1s)
  if is_phone { tab.tap("Take back") } else { tab.click("Take back") }
  expect text_of(tab, ".news") == "Marigold took back a poppy at F4."
}

test "two presses of U take back two seeds, however quick" {
  tab = open_game(poppy_rush())
  for _ in 0..2 { tab.press("u") }
  expect text_of(tab, ".news") == "Marigold took back a poppy at F4."
}

test "there's one take-back while nothing can be saved" {
  tab = open_game([], opponent: :jackrabbit)
  tab.set_storage_full(true)
  click_plot(tab, "A1")
  tab.click("Take back")
  expect text_of(tab, ".news") == "You took back a poppy at A1."
  click_plot(tab, "A2")
  expect tab.is_disabled("Take back") and tab.is_visible("bursts in 15 seeds")
}

test "leaving a match is a loss, though you took back your only seed" {
  tab = open_saved(first_game(:coyote, :marigold, buried([poppy("A1")])))
  tab.click("Take back")
  tab.click("New game")
  expect tab.is_visible("Leaving this match counts as a loss against the Coyote.")
  tab.click("Start")
  tab.click("New game")
  expect record_against(tab, :coyote) == "0 won, 1 lost, 0 tied"
}

test "the button is above the board, and leaves Call the shower on a laptop's screen" {
  set_time_limit(120s)
  width = each(360, 390, 1366)
  saved = ended_at("A4", :tortoise).then(buried(close_race("F5")[..6]))
  tab = open_saved(saved, is_phone: width < 1366)
  tab.resize(width, 800)
  wait(1s)
  (button, call) = (tab.bounding_box("Take back"), tab.bounding_box("Call the shower"))
  expect button.x >= 0.0 and button.x + button.width <= F64(width)
  expect button.y >= 0.0 and button.y + button.height <= tab.bounding_box(css("#board")).y
  expect button.y == tab.bounding_box("New game").y
  expect width < 1366 or call.y + call.height <= 800.0
}

test "on a touch screen, the plot that a seed came from takes two taps again" {
  tab = open_game([], is_phone: true)
  for _ in 0..2 { tap_plot(tab, "D5") }
  tab.tap("Take back")
  expect marker_on(tab, "D5") != :marigold
  tap_plot(tab, "D5")
  expect text_of(tab, ".news") == "Marigold took back a poppy at D5."
}
