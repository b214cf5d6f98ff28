import test_tabs { open_tab, wait }
import ./rules/positions { called_before_the_bonus, called_by_jackrabbit, close_race, poppy_rush }
import ./steps { call_the_shower, click_plot, open_game, pan_text, pick, start_shower, text_of }

with test_tabs

test "a call can be thought better of, and once made gives the rival two seeds" {
  tab = open_game(poppy_rush())
  tab.click("Call the shower")
  tab.click("Not yet")
  expect text_of(tab, ".headline") == "Marigold’s turn"
  call_the_shower(tab)
  expect text_of(tab, ".headline") == "Violet’s last two seeds"
  expect tab.is_disabled("The shower is called")
  click_plot(tab, "A1")
  expect text_of(tab, ".headline") == "Violet’s last seed"
}

test "a call is dropped if another tab moves while it's being confirmed" {
  tab = open_game(poppy_rush())
  tab.click("Call the shower")
  click_plot(open_tab("/"), "A1")
  tab.click("Let it rain")
  expect text_of(tab, ".headline") == "Violet’s turn"
}

test "an opponent's saved call is shown with its verdict, and is set aside without one" {
  tab = open_game([])
  tab.store(:local, "game", called_by_jackrabbit)
  tab.reload()
  expect text_of(tab, ".headline") == "Your last seed"
  expect text_of(tab, ".news")
    .ends_with("3,280 pairs of seeds you could bury, and 15 would win or tie.")

  (untested, _) = called_by_jackrabbit.cut_text(`,"verdict"`)
  tab.store(:local, "game", untested.replace("jackrabbit", "tortoise") + `}`)
  tab.reload()
  expect text_of(tab, ".headline") == "Your turn" and tab.is_visible("bursts in 16 seeds")
}

test "a saved game is either shown, or you're told that it couldn't be" {
  (text, is_readable) = each(
    (called_by_jackrabbit, true),
    (called_by_jackrabbit.replace(`}`, ""), false),
    (called_by_jackrabbit.replace("lily", "cactus"), false),
    (called_by_jackrabbit.replace(`"lead":-6`, `"lead":-7`), false),
    (called_before_the_bonus, false),
  )
  tab = open_game([])
  tab.store(:local, "game", text)
  for _ in 0..2 {
    expect tab.is_visible("bursts in 1 seed") == is_readable
    expect text_of(tab, ".news").starts_with("Your saved game couldn’t be read") == not is_readable
    tab.reload()
  }

  tab.click("New game")
  tab.click("Start")
  expect text_of(tab, ".news").starts_with("Pick a seed")
  expect is_readable or tab.stored(:local, "game.unread") == text
}

test "a game from before the bonus goes on with it, if the opponent hadn't called" {
  (seven_seeds, _) = called_before_the_bonus.cut_text(`,"call"`)
  tab = open_game([])
  tab.store(:local, "game", seven_seeds + `],"verdict":null}`)
  tab.reload()
  expect text_of(tab, ".news") == "You buried a ghost lily at A1."
  wait(1s)
  expect text_of(tab, ".news").ends_with("and none would win or tie.")
}

test "a save from before there were matches opens as a single game" {
  tab = open_game([])
  (seven_seeds, _) = called_by_jackrabbit.cut_text(`,"call"`)
  race =
    seven_seeds.replace(`"opponent":"jackrabbit",`, "").replace(`"plot":43`, `"plot":42`) + `]}`
  tab.store(:local, "game", race)
  tab.reload()
  wait(1s)
  expect text_of(tab, ".headline") == "Violet’s turn" and text_of(tab, ".standing") == ""
  expect pan_text(tab, "Call").ends_with("At worst. 46 of 3,280 replies would win or tie.")
}

test "a tab that's behind can't undo a call, by your move or by the opponent's" {
  seeds = each(6, 7)
  tab = open_game(close_race("F6")[..seeds], opponent: :jackrabbit)
  tab.store(:local, "game", called_by_jackrabbit, is_heard: false)
  click_plot(tab, "G6")
  wait(1s)
  expect tab.stored(:local, "game") == called_by_jackrabbit
  expect text_of(tab, ".headline") == "Your last seed"
}

test "whatever a tab that's behind shows, it ends a game only after showing it and warning you" {
  tab = match each(0..3) {
    0 => open_game([])
    1 => open_game(poppy_rush())
    else => start_shower()
  }

  tab.store(:local, "game", called_by_jackrabbit, is_heard: false)
  tab.click("New game")
  tab.click("Start")
  expect tab.stored(:local, "game") == called_by_jackrabbit
  expect text_of(tab, ".headline") == "Your last seed"
  tab.click("New game")
  expect tab.is_visible("This ends the game that you’re playing.")
  tab.click("Start")
  expect tab.is_visible("bursts in 16 seeds")
}

test "a game can be begun and played while nothing can be saved" {
  tab = open_game([])
  tab.set_storage_full(true)
  click_plot(tab, "D5")
  tab.click("New game")
  pick(tab, "Coyote")
  tab.click("I plant first")
  tab.click("Start")
  wait(1s)
  expect text_of(tab, ".news").starts_with("Coyote buried") and tab.is_visible("bursts in 15 seeds")
}
