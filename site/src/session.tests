import json
import test_tabs { BrowserTab, css, open_blank_tab, open_tab, wait }
import ./rules/helpers { buried, called, ironwood, lily, poppy }
import ./rules/positions {
  all_but_one, burst, called_before_the_bonus, called_by_jackrabbit, caught_napping, close_race,
  ended_at, one_way_out, poppy_rush, tempting_ironwood, won_by_16,
}
import ./steps {
  bury_in_new_desert, call_the_shower, click_plot, deaf_twin_of, open_game, open_saved, pan_text,
  pick, record_against, start_shower, text_of,
}

with test_tabs

test "the opponent answers a seed, and a click while it thinks does nothing" {
  tab = open_tab("/")
  click_plot(tab, "D5")
  click_plot(tab, "A1")
  expect text_of(tab, ".headline") == "Jackrabbit is thinking…"
  expect text_of(tab, ".news") == "You buried a poppy at D5."
  tab.reload()
  wait(1s)
  expect text_of(tab, ".headline") == "Your turn"
  expect tab.is_disabled("Calling opens in 4 seeds")
}

test "however quickly the opponent decides, you have time to see your own seed land" {
  tab = open_game([], opponent: :jackrabbit)
  click_plot(tab, "D5")
  wait(600ms)
  expect text_of(tab, ".news") == "You buried a poppy at D5."
  wait(200ms)
  expect text_of(tab, ".news").starts_with("Jackrabbit buried")
}

test "with the game open in two tabs, the opponent still moves once" {
  tab = open_tab("/")
  other = open_tab("/")
  click_plot(tab, "D5")
  wait(3s)
  for either in [tab, other] { expect either.is_visible("Calling opens in 4 seeds") }
  expect text_of(tab, ".news") == text_of(other, ".news")
}

test "the opponent's seed stays put if two tabs save its move in the same instant" {
  tab = open_game([poppy("D5")], opponent: :jackrabbit)
  other = deaf_twin_of(tab)
  wait(2s)
  landed = text_of(tab, ".news")
  expect landed.starts_with("Jackrabbit buried")
  tab.store(:local, "game", other.stored(:local, "game"))
  expect text_of(tab, ".news") == landed
}

test "a call can be thought better of, and once made gives the rival two seeds" {
  tab = open_game(poppy_rush())
  tab.click("Call the shower")
  tab.click("Not yet")
  expect text_of(tab, ".headline") == "Marigold’s turn"
  call_the_shower(tab)
  expect text_of(tab, ".headline") == "Violet’s last two seeds"
  expect tab.is_disabled("The shower is called")
  click_plot(tab, "A1")
  expect text_of(tab, ".headline") == "Violet’s last seed"
}

test "a call is dropped if another tab moves while it's being confirmed" {
  tab = open_game(poppy_rush())
  tab.click("Call the shower")
  click_plot(open_tab("/"), "A1")
  tab.click("Let it rain")
  expect text_of(tab, ".headline") == "Violet’s turn"
}

test "the jackrabbit takes a gamble that the tortoise won't, and tells you the odds" {
  tab = open_game(one_way_out(), opponent: :jackrabbit)
  wait(1s)
  expect text_of(tab, ".headline") == "Your last two seeds"

  // The 41 bare plots make 820 pairs, and each of a pair can have a poppy or a lily.
  expect text_of(tab, ".news")
    == "Jackrabbit called the shower! It tested all 3,280 pairs of seeds you could bury, and 1 would win or tie."
  for name in ["E5", "F6"] { click_plot(tab, name) }
  tab.type("Day", "7")
  expect text_of(tab, ".headline") == "A tie" and text_of(tab, ".scoreboard dd") == "49 | 49"
  tab.close()

  careful = open_game(one_way_out(), opponent: :tortoise)
  wait(1s)
  expect text_of(careful, ".headline") == "Your turn"
}

test "the jackrabbit plants if over 1% of your pairs would win or tie" {
  // 46 of 3,280 would.
  tab = open_game(close_race("F5"), opponent: :jackrabbit)
  wait(1s)
  expect text_of(tab, ".news").starts_with("Jackrabbit buried")
}

test "every opponent calls when the bonus makes it a sure win" {
  rival = each(Opponent.all)
  tab = open_game(caught_napping(), opponent: rival)
  wait(1s)
  expect text_of(tab, ".news")
    == "{rival.title} called the shower! It tested all 3,280 pairs of seeds you could bury, and none would win or tie."
  for name in ["D2", "E6"] { click_plot(tab, name) }
  tab.type("Day", "7")
  expect text_of(tab, ".headline") == "{rival.title} wins by 18"
  expect tab.stored(:local, "game") is some(saved) and saved.contains(`"lead":18`)
}

test "the tortoise calls when nothing can catch it" {
  seeds = [
    ironwood("A1"), poppy("E2"), ironwood("A2"), poppy("D7"), ironwood("B3"), poppy("E5"),
    lily("G1"), poppy("B2"), lily("G6"),
  ]
  tab = open_game(seeds, opponent: :tortoise)
  wait(1s)
  expect text_of(tab, ".news")
    == "Tortoise called the shower! It tested all 2,223 pairs of seeds you could bury, and none would win or tie."
}

test "the tortoise's seed doesn't leave you a sure win, and is the same in a browser" {
  tab = open_game(tempting_ironwood(), opponent: :tortoise)
  wait(2s)
  expect text_of(tab, ".news") == "Tortoise buried an ironwood at F2."
  expect text_of(tab, ".pan b").ends_with("Call: lose by 2")
}

test "an opponent's saved call is shown with its verdict, and is set aside without one" {
  tab = open_game([])
  tab.store(:local, "game", called_by_jackrabbit)
  tab.reload()
  expect text_of(tab, ".headline") == "Your last seed"
  expect text_of(tab, ".news")
    .ends_with("3,280 pairs of seeds you could bury, and 15 would win or tie.")

  (untested, _) = called_by_jackrabbit.cut_text(`,"verdict"`)
  tab.store(:local, "game", untested.replace("jackrabbit", "tortoise") + `}`)
  tab.reload()
  expect text_of(tab, ".headline") == "Your turn" and tab.is_visible("bursts in 16 seeds")
}

test "a saved game is either shown, or you're told that it couldn't be" {
  (text, is_readable) = each(
    (called_by_jackrabbit, true),
    (called_by_jackrabbit.replace(`}`, ""), false),
    (called_by_jackrabbit.replace("lily", "cactus"), false),
    (called_by_jackrabbit.replace(`"lead":-6`, `"lead":-7`), false),
    (called_before_the_bonus, false),
  )
  tab = open_game([])
  tab.store(:local, "game", text)
  for _ in 0..2 {
    expect tab.is_visible("bursts in 1 seed") == is_readable
    expect text_of(tab, ".news").starts_with("Your saved game couldn’t be read") == not is_readable
    tab.reload()
  }

  tab.click("New game")
  tab.click("Start")
  expect text_of(tab, ".news").starts_with("Pick a seed")
  expect is_readable or tab.stored(:local, "game.unread") == text
}

test "a game from before the bonus goes on with it, if the opponent hadn't called" {
  (seven_seeds, _) = called_before_the_bonus.cut_text(`,"call"`)
  tab = open_game([])
  tab.store(:local, "game", seven_seeds + `],"verdict":null}`)
  tab.reload()
  expect text_of(tab, ".news") == "You buried a ghost lily at A1."
  wait(1s)
  expect text_of(tab, ".news").ends_with("and none would win or tie.")
}

test "a tab that's behind can't undo a call, by your move or by the opponent's" {
  seeds = each(6, 7)
  tab = open_game(close_race("F6")[..seeds], opponent: :jackrabbit)
  tab.store(:local, "game", called_by_jackrabbit, is_heard: false)
  click_plot(tab, "G6")
  wait(1s)
  expect tab.stored(:local, "game") == called_by_jackrabbit
  expect text_of(tab, ".headline") == "Your last seed"
}

test "whatever a tab that's behind shows, it ends a game only after showing it and warning you" {
  tab = match each(0..3) {
    0 => open_game([])
    1 => open_game(poppy_rush())
    else => start_shower()
  }

  tab.store(:local, "game", called_by_jackrabbit, is_heard: false)
  tab.click("New game")
  tab.click("Start")
  expect tab.stored(:local, "game") == called_by_jackrabbit
  expect text_of(tab, ".headline") == "Your last seed"
  tab.click("New game")
  expect tab.is_visible("This ends the game that you’re playing.")
  tab.click("Start")
  expect tab.is_visible("bursts in 16 seeds")
}

test "a game can be begun and played while nothing can be saved" {
  tab = open_game([])
  tab.set_storage_full(true)
  click_plot(tab, "D5")
  tab.click("New game")
  pick(tab, "Coyote")
  tab.click("I plant first")
  tab.click("Start")
  wait(1s)
  expect text_of(tab, ".news").starts_with("Coyote buried") and tab.is_visible("bursts in 15 seeds")
}

const no_matches = "0 won, 0 lost, 0 tied"

// What New game shows beside the tortoise. There's nothing against the other two.
fn against_tortoise(tab: BrowserTab) -> Text {
  tab.click("New game")
  expect tab.count(css(".rivals .record")) == 3
  for rival in [Opponent.jackrabbit, :coyote] { expect record_against(tab, rival) == no_matches }
  shown = record_against(tab, :tortoise)
  tab.click("Cancel")
  shown
}

// The tortoise has called the second game, and you've buried one of your two seeds.
fn one_seed_from_losing() -> BrowserTab {
  tab = open_saved(ended_at("A4", :tortoise).then(buried(close_race("F5"))))
  wait(1s)
  click_plot(tab, "C2")
  tab
}

fn finish(tab: BrowserTab) {
  click_plot(tab, "D8")
  tab.type("Day", "7")
}

fn leave(tab: BrowserTab) {
  tab.click("New game")
  tab.click("Start")
}

const loss_warning = "Leaving this match counts as a loss against the Tortoise."

test "a match is recorded once, and leaving one is a loss only after you've buried a seed" {
  set_time_limit(120s)
  tab = one_seed_from_losing()
  other = open_tab("/")
  other.set_frame_rate(2)
  expect against_tortoise(tab) == no_matches
  click_plot(tab, "D8")
  expect text_of(tab, ".headline") == "The one shower"
  expect against_tortoise(other) == "0 won, 1 lost, 0 tied"
  tab.reload()
  tab.click("Play the days")
  wait(15s)
  for either in [tab, other] {
    either.type("Day", "7")
    expect text_of(either, ".record") == "Your matches against the Tortoise: 0 won, 1 lost, 0 tied."
  }

  tab.click("New match in a new desert")
  expect text_of(tab, ".headline") == "Your turn"
  tab.click("New game")
  expect not tab.is_visible(loss_warning)
  tab.click("Start")
  for either in [tab, other] { expect against_tortoise(either) == "0 won, 1 lost, 0 tied" }

  bury_in_new_desert(tab)
  wait(1s)
  playing = tab.stored(:local, "game")
  tab.click("New game")
  expect tab.is_visible(loss_warning)
  tab.click("Cancel")
  expect tab.stored(:local, "game") == playing and against_tortoise(tab) == "0 won, 1 lost, 0 tied"
  leave(tab)
  for either in [tab, other] { expect against_tortoise(either) == "0 won, 2 lost, 0 tied" }
}

test "a match whose last seed is the opponent's is recorded once, though both tabs play it" {
  tab = open_saved(won_by_16(:tortoise).then(called(close_race("F5"), [])))
  other = open_tab("/")
  other.set_frame_rate(2)
  wait(2s)
  for either in [tab, other] { expect against_tortoise(either) == "1 won, 0 lost, 0 tied" }
}

test "leaving between the games is a loss, and a tab that's behind doesn't add another" {
  tab = open_saved(won_by_16(:tortoise))
  other = deaf_twin_of(tab)
  tab.click("New game")
  expect tab.is_visible(loss_warning)
  tab.click("Start")
  for key in ["game", "record"] {
    other.store(:local, key, tab.stored(:local, key), is_heard: false)
  }

  leave(other)
  expect against_tortoise(other) == "0 won, 1 lost, 0 tied"

  // The match that it began is a new one, and counts by itself.
  bury_in_new_desert(other)
  leave(other)
  expect against_tortoise(other) == "0 won, 2 lost, 0 tied"
}

test "a tab that's behind can't turn a match that's over into a loss, by a seed or by leaving" {
  tab = open_saved(ended_at("A1", :tortoise).then(buried(all_but_one()[..14])))
  won = ended_at("A1", :tortoise).then(burst("A4"))
  tab.store(:local, "game", json.encode(won), is_heard: false)
  if each(true, false) { click_plot(tab, "G6") } else { leave(tab) }
  expect against_tortoise(tab) == "1 won, 0 lost, 0 tied"
}

test "a recorded match that's put back and played again doesn't count again" {
  tab = one_seed_from_losing()
  earlier = tab.stored(:local, "game")
  click_plot(tab, "D8")
  tab.store(:local, "game", earlier)
  tab.reload()
  if each(true, false) { click_plot(tab, "A1") } else { leave(tab) }
  expect against_tortoise(tab) == "0 won, 1 lost, 0 tied"
}

test "a match that ended without being recorded is recorded as it's loaded" {
  tab = open_saved(ended_at("A1", :tortoise).then(burst("A4")))
  expect against_tortoise(tab) == "1 won, 0 lost, 0 tied"
}

test "the record is kept up while nothing can be saved" {
  tab = one_seed_from_losing()
  tab.set_storage_full(true)
  click_plot(tab, "D8")
  leave(tab)
  expect against_tortoise(tab) == "0 won, 1 lost, 0 tied"
}

test "an unreadable record starts again, with its notice, while nothing can be saved" {
  tab = one_seed_from_losing()
  tab.store(:local, "record", "torn")
  tab.set_storage_full(true)
  finish(tab)
  expect notices_in(tab, "aside") == 1
  tab.click("New match in a new desert")
  bury_in_new_desert(tab)
  for (counts, expected) in [("0 won, 1 lost, 0 tied", 1), ("0 won, 2 lost, 0 tied", 0)] {
    tab.click("New game")
    expect record_against(tab, :tortoise) == counts and notices_in(tab, "dialog") == expected
    tab.click("Start")
  }
}

test "a match that can't be read is set aside, and the record stays as it was" {
  tab = one_seed_from_losing()
  sound = tab.stored(:local, "game") else panic("the match was saved")
  record = `{"results":[[7,["tortoise","won"]]]}`

  // The first of these ends the first game at A1, so the tortoise's call was a gamble.
  damaged = each(sound.replace(`"lily","plot":3}`, `"lily","plot":0}`), sound.replace(`}`, ""))
  tab.store(:local, "record", record)
  tab.store(:local, "game", damaged)
  tab.reload()
  expect text_of(tab, ".news").starts_with("Your saved game couldn’t be read")
  expect text_of(tab, ".standing") == "" and against_tortoise(tab) == "1 won, 0 lost, 0 tied"
  leave(tab)
  expect tab.stored(:local, "record") == record and tab.stored(:local, "game.unread") == damaged
}

test "a save from before there were matches opens as a single game" {
  tab = open_game([])
  (seven_seeds, _) = called_by_jackrabbit.cut_text(`,"call"`)
  race =
    seven_seeds.replace(`"opponent":"jackrabbit",`, "").replace(`"plot":43`, `"plot":42`) + `]}`
  tab.store(:local, "game", race)
  tab.reload()
  wait(1s)
  expect text_of(tab, ".headline") == "Violet’s turn" and text_of(tab, ".standing") == ""
  expect pan_text(tab, "Call").ends_with("At worst. 46 of 3,280 replies would win or tie.")
}

test "a record that can't be read starts again, and you're told" {
  tab = one_seed_from_losing()
  tab.store(:local, "record", "torn")
  tab.click("New game")
  expect tab.is_visible("Your record couldn’t be read, so it starts again.")
  tab.click("Cancel")
  click_plot(tab, "D8")
  expect against_tortoise(tab) == "0 won, 1 lost, 0 tied"
  expect tab.stored(:local, "record.unread") == "torn"
}

const notice = "Your record couldn’t be read, so it starts again."

fn notices_in(tab: BrowserTab, place: Str) -> Int { tab.count(css("{place} p", text: notice)) }

test "a record that's cut short on a match's last screen brings a notice, until a second match" {
  set_time_limit(120s)
  tab = open_saved(ended_at("A4", :tortoise).then(buried(all_but_one() + [poppy("F3")])))
  expect text_of(tab, ".totals td").starts_with("Game 1 | 106 | 116 | Game 2 | 107 | 121")
  sound = tab.stored(:local, "record") else panic("the match was recorded")
  tab.store(:local, "record", sound.first_bytes(sound.size - 3), is_heard: false)
  for _ in 0..2 {
    tab.reload()
    expect text_of(tab, ".record") == "Your matches against the Tortoise: 0 won, 1 lost, 0 tied."
    expect notices_in(tab, "aside") == 1 and against_tortoise(tab) == "0 won, 1 lost, 0 tied"
    tab.click("New game")
    expect notices_in(tab, "dialog") == 1
  }

  tab.click("Start")
  wait(2s)
  bury_in_new_desert(tab)
  leave(tab)
  expect against_tortoise(tab) == "0 won, 2 lost, 0 tied"
  tab.click("New game")
  expect notices_in(tab, "dialog") == 0
}

// When the saved record is replaced, and how the tab learns of it.
type Timing = before_last_seed | before_leaving | on_last_screen
type Learning = at_once | by_reloading | by_saving

test "however a record comes to start again, the page says so until its second match, and only then" {
  set_time_limit(120s)
  timing = each(Timing.all)
  (text, notices, learning) = each<(Text?, Int, Learning)>(
    ("torn", 1, :at_once),
    ("", 1, :by_reloading),
    (`{"results":[[7,["hare","won"]]]}`, 1, :by_saving),
    (`{"results":[]}`, 0, :by_saving),
    (none, 0, :by_reloading),
  )
  tab = one_seed_from_losing()
  if timing == :on_last_screen { finish(tab) }
  tab.store(:local, "record", text, is_heard: learning == :at_once)
  if learning == :by_reloading { tab.reload() }
  match timing {
    :before_last_seed => {
      finish(tab)
      expect notices_in(tab, "aside") == notices
      leave(tab)
    }
    :before_leaving => leave(tab)
    :on_last_screen => {
      expect learning == :by_saving or notices_in(tab, "aside") == notices
      tab.click("New match in a new desert")
    }
  }

  // Here the record hasn't been shown since it started again, and won't be before a second match.
  is_untold = notices == 1 and learning == :by_saving and timing != :before_last_seed
  expect tab.screen().contains(notice) == is_untold
  tab.reload()
  wait(2s)
  bury_in_new_desert(tab)
  for (counts, expected) in [("0 won, 1 lost, 0 tied", notices), ("0 won, 2 lost, 0 tied", 0)] {
    tab.click("New game")
    expect record_against(tab, :tortoise) == counts and notices_in(tab, "dialog") == expected
    tab.click("Start")
  }
}
