import test_tabs { open_tab, wait }
import ./rules/helpers { called, ironwood, lily, poppy }
import ./rules/opponent { Opponent }
import ./rules/positions { caught_napping, close_race, one_way_out, tempting_ironwood }
import ./steps { click_plot, deaf_twin_of, open_game, text_of }

with test_tabs

test "the opponent answers a seed, and a click while it thinks does nothing" {
  tab = open_tab("/")
  click_plot(tab, "D5")
  click_plot(tab, "A1")
  expect text_of(tab, ".headline") == "Jackrabbit is thinking…"
  expect text_of(tab, ".news") == "You buried a poppy at D5."
  tab.reload()
  wait(1s)
  expect text_of(tab, ".headline") == "Your turn"
  expect tab.is_disabled("Calling opens in 4 seeds")
}

test "however quickly the opponent decides, you have time to see your own seed land" {
  tab = open_game([], opponent: :jackrabbit)
  click_plot(tab, "D5")
  wait(600ms)
  expect text_of(tab, ".news") == "You buried a poppy at D5."
  wait(200ms)
  expect text_of(tab, ".news").starts_with("Jackrabbit buried")
}

test "with the game open in two tabs, the opponent still moves once" {
  tab = open_tab("/")
  other = open_tab("/")
  click_plot(tab, "D5")
  wait(3s)
  for either in [tab, other] { expect either.is_visible("Calling opens in 4 seeds") }
  expect text_of(tab, ".news") == text_of(other, ".news")
}

test "the opponent's seed stays put if two tabs save its move in the same instant" {
  tab = open_game([poppy("D5")], opponent: :jackrabbit)
  other = deaf_twin_of(tab)
  wait(2s)
  landed = text_of(tab, ".news")
  expect landed.starts_with("Jackrabbit buried")
  tab.store(:local, "game", other.stored(:local, "game"))
  expect text_of(tab, ".news") == landed
}

test "the jackrabbit takes a gamble that the tortoise won't, and tells you the odds" {
  tab = open_game(one_way_out(), opponent: :jackrabbit)
  wait(1s)
  expect text_of(tab, ".headline") == "Your last two seeds"

  // The 41 bare plots make 820 pairs, and each of a pair can have a poppy or a lily.
  expect text_of(tab, ".news")
    == "Jackrabbit called the shower! It tested all 3,280 pairs of seeds you could bury, and 1 would win or tie."
  for name in ["E5", "F6"] { click_plot(tab, name) }
  tab.type("Day", "7")
  expect text_of(tab, ".headline") == "A tie" and text_of(tab, ".scoreboard dd") == "49 | 49"
  tab.close()

  careful = open_game(one_way_out(), opponent: :tortoise)
  wait(1s)
  expect text_of(careful, ".headline") == "Your turn"
}

test "the jackrabbit plants if over 1% of your pairs would win or tie" {
  // 46 of 3,280 would.
  tab = open_game(close_race("F5"), opponent: :jackrabbit)
  wait(1s)
  expect text_of(tab, ".news").starts_with("Jackrabbit buried")
}

test "every opponent calls when the bonus makes it a sure win" {
  rival = each(Opponent.all)
  tab = open_game(caught_napping(), opponent: rival)
  wait(1s)
  expect text_of(tab, ".news")
    == "{rival.title} called the shower! It tested all 3,280 pairs of seeds you could bury, and none would win or tie."
  for name in ["D2", "E6"] { click_plot(tab, name) }
  tab.type("Day", "7")
  expect text_of(tab, ".headline") == "{rival.title} wins by 18"
  expect tab.stored(:local, "game") is some(saved) and saved.contains(`"lead":18`)
}

test "the tortoise calls when nothing can catch it" {
  seeds = [
    ironwood("A1"), poppy("E2"), ironwood("A2"), poppy("D7"), ironwood("B3"), poppy("E5"),
    lily("G1"), poppy("B2"), lily("G6"),
  ]
  tab = open_game(seeds, opponent: :tortoise)
  wait(1s)
  expect text_of(tab, ".news")
    == "Tortoise called the shower! It tested all 2,223 pairs of seeds you could bury, and none would win or tie."
}

test "the tortoise's seed doesn't leave you a sure win, and is the same in a browser" {
  tab = open_game(tempting_ironwood(), opponent: :tortoise)
  wait(2s)
  expect text_of(tab, ".news") == "Tortoise buried an ironwood at F2."
  expect text_of(tab, ".pan b").ends_with("Call: lose by 2")
}
