import json
import test_tabs { BrowserTab, css, open_tab, wait }
import ./rules/helpers { buried, called, poppy }
import ./rules/positions { all_but_one, burst, close_race, ended_at, won_by_16 }
import ./steps { bury_in_new_desert, click_plot, deaf_twin_of, open_saved, record_against, text_of }

with test_tabs

const no_matches = "0 won, 0 lost, 0 tied"

// What the open New game dialog shows beside the tortoise. There's nothing against the other two.
fn only_counts(tab: BrowserTab) -> Text {
  expect tab.count(css(".rivals .record")) == 3
  for rival in [Opponent.jackrabbit, :coyote] { expect record_against(tab, rival) == no_matches }
  record_against(tab, :tortoise)
}

fn against_tortoise(tab: BrowserTab) -> Text {
  tab.click("New game")
  shown = only_counts(tab)
  tab.click("Cancel")
  shown
}

// The tortoise has called the second game, and you've buried one of your two seeds.
fn one_seed_from_losing() -> BrowserTab {
  tab = open_saved(ended_at("A4", :tortoise).then(buried(close_race("F5"))))
  wait(1s)
  click_plot(tab, "C2")
  tab
}

fn finish(tab: BrowserTab) {
  click_plot(tab, "D8")
  tab.type("Day", "7")
}

fn leave(tab: BrowserTab) {
  tab.click("New game")
  tab.click("Start")
}

const loss_warning = "Leaving this match counts as a loss against the Tortoise."

test "a match is recorded once, and leaving one is a loss only after you've buried a seed" {
  set_time_limit(120s)
  tab = one_seed_from_losing()
  other = open_tab("/")
  other.set_frame_rate(2)
  expect against_tortoise(tab) == no_matches
  click_plot(tab, "D8")
  expect text_of(tab, ".headline") == "The one shower"
  expect against_tortoise(other) == "0 won, 1 lost, 0 tied"
  tab.reload()
  tab.click("Play the days")
  wait(15s)
  for either in [tab, other] {
    either.type("Day", "7")
    expect text_of(either, ".record") == "Your matches against the Tortoise: 0 won, 1 lost, 0 tied."
  }

  tab.click("New match in a new desert")
  expect text_of(tab, ".headline") == "Your turn"
  tab.click("New game")
  expect not tab.is_visible(loss_warning)
  tab.click("Start")
  for either in [tab, other] { expect against_tortoise(either) == "0 won, 1 lost, 0 tied" }

  bury_in_new_desert(tab)
  wait(1s)
  playing = tab.stored(:local, "game")
  tab.click("New game")
  expect tab.is_visible(loss_warning)
  tab.click("Cancel")
  expect tab.stored(:local, "game") == playing and against_tortoise(tab) == "0 won, 1 lost, 0 tied"
  leave(tab)
  for either in [tab, other] { expect against_tortoise(either) == "0 won, 2 lost, 0 tied" }
}

test "a match whose last seed is the opponent's is recorded once, though both tabs play it" {
  tab = open_saved(won_by_16(:tortoise).then(called(close_race("F5"), [])))
  other = open_tab("/")
  other.set_frame_rate(2)
  wait(2s)
  for either in [tab, other] { expect against_tortoise(either) == "1 won, 0 lost, 0 tied" }
}

test "leaving between the games is a loss, and a tab that's behind doesn't add another" {
  tab = open_saved(won_by_16(:tortoise))
  other = deaf_twin_of(tab)
  tab.click("New game")
  expect tab.is_visible(loss_warning)
  tab.click("Start")
  for key in ["game", "record"] {
    other.store(:local, key, tab.stored(:local, key), is_heard: false)
  }

  leave(other)
  expect against_tortoise(other) == "0 won, 1 lost, 0 tied"

  // The match that it began is a new one, and counts by itself.
  bury_in_new_desert(other)
  leave(other)
  expect against_tortoise(other) == "0 won, 2 lost, 0 tied"
}

test "a tab that's behind can't turn a match that's over into a loss, by a seed or by leaving" {
  tab = open_saved(ended_at("A1", :tortoise).then(buried(all_but_one()[..14])))
  won = ended_at("A1", :tortoise).then(burst("A4"))
  tab.store(:local, "game", json.encode(won), is_heard: false)
  if each(true, false) { click_plot(tab, "G6") } else { leave(tab) }
  expect against_tortoise(tab) == "1 won, 0 lost, 0 tied"
}

test "a recorded match that's put back and played again doesn't count again" {
  tab = one_seed_from_losing()
  earlier = tab.stored(:local, "game")
  click_plot(tab, "D8")
  tab.store(:local, "game", earlier)
  tab.reload()
  if each(true, false) { click_plot(tab, "A1") } else { leave(tab) }
  expect against_tortoise(tab) == "0 won, 1 lost, 0 tied"
}

test "a match that ended without being recorded is recorded as it's loaded" {
  tab = open_saved(ended_at("A1", :tortoise).then(burst("A4")))
  expect against_tortoise(tab) == "1 won, 0 lost, 0 tied"
}

test "the record is kept up while nothing can be saved" {
  tab = one_seed_from_losing()
  tab.set_storage_full(true)
  click_plot(tab, "D8")
  leave(tab)
  expect against_tortoise(tab) == "0 won, 1 lost, 0 tied"
}

test "a match that can't be read is set aside, and the record stays as it was" {
  tab = one_seed_from_losing()
  sound = tab.stored(:local, "game") else panic("the match was saved")
  record = `{"results":[[7,["tortoise","won"]]]}`

  // The first of these ends the first game at A1, so the tortoise's call was a gamble.
  damaged = each(sound.replace(`"lily","plot":3}`, `"lily","plot":0}`), sound.replace(`}`, ""))
  tab.store(:local, "record", record)
  tab.store(:local, "game", damaged)
  tab.reload()
  expect text_of(tab, ".news").starts_with("Your saved game couldn’t be read")
  expect text_of(tab, ".standing") == "" and against_tortoise(tab) == "1 won, 0 lost, 0 tied"
  leave(tab)
  expect tab.stored(:local, "record") == record and tab.stored(:local, "game.unread") == damaged
}

const lost_notice = "Your record couldn’t be read, so it starts again."

fn notices_in(tab: BrowserTab, place: Str) -> Int { tab.count(css("{place} p", text: lost_notice)) }

fn expect_new_game_shows(tab: BrowserTab, counts: Str, notices: Int) {
  tab.click("New game")
  expect only_counts(tab) == counts and notices_in(tab, "dialog") == notices
  tab.click("Cancel")
}

// The record has one loss, and a new match has just begun. Leaving it makes the second loss.
fn expect_notices_until_second_match(tab: BrowserTab, notices: Int) {
  bury_in_new_desert(tab)
  expect_new_game_shows(tab, "0 won, 1 lost, 0 tied", notices)
  leave(tab)
  expect_new_game_shows(tab, "0 won, 2 lost, 0 tied", 0)
}

test "a match that's on its last screen when the record is cut short is counted again" {
  set_time_limit(120s)
  tab = open_saved(ended_at("A4", :tortoise).then(buried(all_but_one() + [poppy("F3")])))
  expect text_of(tab, ".totals td").starts_with("Game 1 | 106 | 116 | Game 2 | 107 | 121")
  sound = tab.stored(:local, "record") else panic("the match was recorded")
  tab.store(:local, "record", sound.first_bytes(sound.size - 3), is_heard: false)
  for _ in 0..2 {
    tab.reload()
    expect text_of(tab, ".record") == "Your matches against the Tortoise: 0 won, 1 lost, 0 tied."
    expect notices_in(tab, "aside") == 1
    expect_new_game_shows(tab, "0 won, 1 lost, 0 tied", 1)
  }

  leave(tab)
  wait(2s)
  expect_notices_until_second_match(tab, 1)
}

test "an unreadable record starts again, with its notice, while nothing can be saved" {
  tab = one_seed_from_losing()
  tab.store(:local, "record", "torn")
  tab.set_storage_full(true)
  finish(tab)
  expect notices_in(tab, "aside") == 1
  tab.click("New match in a new desert")
  expect_notices_until_second_match(tab, 1)
}

// When the saved record is replaced, and how the tab learns of it.
type Timing = before_last_seed | before_leaving | on_last_screen
type Learning = at_once | by_reloading | by_saving

test "however a record comes to start again, the page says so until its second match, and only then" {
  set_time_limit(120s)
  timing = each(Timing.all)
  (text, notices, learning) = each<(Text?, Int, Learning)>(
    ("torn", 1, :at_once),
    ("", 1, :by_reloading),
    (`{"results":[[7,["hare","won"]]]}`, 1, :by_saving),
    (`{"results":[]}`, 0, :by_saving),
    (none, 0, :by_reloading),
  )
  tab = one_seed_from_losing()
  if timing == :on_last_screen { finish(tab) }
  tab.store(:local, "record", text, is_heard: learning == :at_once)
  if learning == :by_reloading { tab.reload() }
  match timing {
    :before_last_seed => {
      if learning == :at_once { expect_new_game_shows(tab, no_matches, notices) }
      click_plot(tab, "D8")
      if learning == :at_once { expect against_tortoise(tab) == "0 won, 1 lost, 0 tied" }
      tab.type("Day", "7")
      expect notices_in(tab, "aside") == notices
      leave(tab)
    }
    :before_leaving => leave(tab)
    :on_last_screen => {
      expect learning == :by_saving or notices_in(tab, "aside") == notices
      tab.click("New match in a new desert")
    }
  }

  // Here the record hasn't been shown since it started again, and won't be before a second match.
  is_untold = notices == 1 and learning == :by_saving and timing != :before_last_seed
  expect tab.screen().contains(lost_notice) == is_untold
  tab.reload()
  wait(2s)
  expect_notices_until_second_match(tab, notices)
  expect tab.stored(:local, "record.unread") == if notices == 1 { text } else { none }
}
