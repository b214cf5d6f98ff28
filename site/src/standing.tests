import json
import test_tabs { BrowserTab, open_tab, wait }
import ./rules/helpers { SavedGame, buried, called, first_game, lily, poppy }
import ./rules/positions {
  close_race, dry_ironwoods, ended_at, one_way_out, poppy_rush, tempting_ironwood, the_six,
  won_by_16, won_by_35,
}
import ./steps { bury, call_the_shower, click_plot, open_saved, pan_title, text_of }

with test_tabs

fn call_and_answer(tab: BrowserTab) {
  call_the_shower(tab)
  bury(tab, dry_ironwoods())
}

fn saved_in(tab: BrowserTab) -> SavedGame {
  json.decode<SavedGame>(tab.stored(:local, "game") else panic("a game has been saved"))
}

test "a first visit is one game, and New game offers a match" {
  tab = open_tab("/")
  expect text_of(tab, ".standing") == ""
  tab.click("New game")
  tab.click("A match of two")
  tab.click("Start")
  expect text_of(tab, ".standing") == "Match: game 1 of 2."
  click_plot(tab, "D5")
  tab.click("New game")
  expect tab.attribute("A match of two", "aria-pressed") == "true"
  tab.click("One game")
  tab.click("Start")
  expect text_of(tab, ".standing") == ""
}

test "two friends play the same game from each side, and tie the match" {
  set_time_limit(120s)
  tab = open_saved(first_game(none, :marigold, buried(the_six())))
  call_and_answer(tab)
  expect text_of(tab, ".headline") == "The one shower"
    and not tab.is_visible("Play the second game")
  tab.type("Day", "7")
  for _ in 0..2 {
    wait(2s)
    expect text_of(tab, ".headline") == "Marigold wins by 35"
    expect text_of(tab, ".scoreboard dd") == "64 | 29"
    expect text_of(tab, ".standing") == "Match: game 1 of 2."
    expect text_of(tab, ".big") == "Play the second game"
    tab.reload()
  }

  tab.click("Play the second game")
  tab.click("Forecasts")
  expect saved_in(tab) == won_by_35().then([])
  expect text_of(tab, ".headline") == "Violet’s turn" and tab.is_visible("bursts in 16 seeds")
  expect text_of(tab, ".pouch span") == "Poppy ×4 | Ghost lily ×3 | Ironwood ×3"
  expect text_of(tab, ".standing") == "Match: game 2 of 2. Marigold leads by 35 from game 1."
  bury(tab, the_six())
  call_and_answer(tab)
  expect text_of(tab, ".headline") == "The one shower" and text_of(tab, ".totals td") == ""
  expect text_of(tab, ".scoreboard dd") == "0 | 25"
  tab.type("Day", "7")
  for _ in 0..2 {
    expect text_of(tab, ".headline") == "The match is a tie"
    expect text_of(tab, ".scoreboard dd") == "29 | 64"
    expect text_of(tab, ".totals td") == "Game 1 | 64 | 29 | Game 2 | 29 | 64 | Total | 93 | 93"
    expect text_of(tab, ".standing") == "Match: game 2 of 2. Marigold led by 35 after game 1."
    tab.reload()
  }

  expect tab.stored(:local, "record") is none and text_of(tab, ".record") == ""

  // Marigold began that match, so Violet begins the next.
  tab.click("New match in a new desert")
  expect text_of(tab, ".standing") == "Match: game 1 of 2."
  expect text_of(tab, ".headline") == "Violet’s turn" and saved_in(tab).setup.desert_number != 1
}

test "the second game says who carries the lead, if anyone does" {
  (earlier, words) = each(
    (ended_at("C7", :coyote), "You lead by 3 from game 1."),
    (ended_at("A4", :coyote), "Coyote leads by 10 from game 1."),
    (
      first_game(none, :marigold, called(one_way_out(), [poppy("E5"), poppy("F6")])),
      "Game 1 was a tie, so nobody carries a lead.",
    ),
  )
  expect text_of(open_saved(earlier.then([])), ".standing") == "Match: game 2 of 2. {words}"
}

test "a tab that's behind can't restart or wipe a second game" {
  tab = open_saved(won_by_35())
  newest = won_by_35().then(buried(the_six()[..each(0, 2)]))
  tab.store(:local, "game", json.encode(newest), is_heard: false)
  if each(true, false) {
    tab.click("Play the second game")
  } else {
    tab.click("New game")
    expect tab.is_visible("This ends the match that you’re playing.")
    tab.click("Start")
  }

  expect saved_in(tab) == newest and text_of(tab, ".standing b") == "Match: game 2 of 2."
}

test "a tab that missed the start of the second game says so, and shows that game" {
  tab = open_saved(won_by_16(none))
  newest = won_by_16(none).then(buried([poppy("D3")]))
  tab.store(:local, "game", json.encode(newest), is_heard: false)
  tab.click("Play the second game")
  expect tab.is_visible("Another tab has moved on from that game.")
  expect text_of(tab, ".headline") == "Marigold’s turn"
  expect text_of(tab, ".news") == "Violet buried a poppy at D3."
}

test "one pair would tie the match, so the tortoise plants and the jackrabbit calls" {
  careful = open_saved(won_by_16(:tortoise).then(buried(poppy_rush())))
  wait(1s)
  expect text_of(careful, ".news").starts_with("Tortoise buried")
  careful.close()

  tab = open_saved(won_by_16(:jackrabbit).then(buried(poppy_rush())))
  wait(1s)
  expect text_of(tab, ".news")
    == "Jackrabbit called the shower! It tested all 3,444 pairs of seeds you could bury, and 1 would win or tie the match."
  bury(tab, [poppy("D2"), poppy("E6")])
  tab.type("Day", "7")
  expect text_of(tab, ".headline") == "The match is a tie"
  expect text_of(tab, ".totals td") == "Game 1 | 54 | 38 | Game 2 | 38 | 54 | Total | 92 | 92"
  expect text_of(tab, ".record") == "Your matches against the Jackrabbit: 0 won, 0 lost, 1 tied."
}

test "the tortoise calls a second game that it loses, since it's sure of the match" {
  tab = open_saved(ended_at("A4", :tortoise).then(buried(close_race("F5"))))
  wait(1s)
  tab.reload()
  expect text_of(tab, ".news")
    == "Tortoise called the shower! It tested all 3,280 pairs of seeds you could bury, and none would win or tie the match."
  bury(tab, [poppy("C2"), poppy("D8")])
  tab.type("Day", "7")
  expect text_of(tab, ".scoreboard dd") == "59 | 50"
  expect text_of(tab, ".headline") == "Tortoise wins the match by 1"
    and text_of(tab, ".hindsight") == ""
  expect text_of(tab, ".totals td") == "Game 1 | 106 | 116 | Game 2 | 59 | 50 | Total | 165 | 166"
}

test "the one pair that wins the match does, and is shown if you miss it" {
  (answer, headline, scores, hindsight) = each(
    ([poppy("C2"), poppy("D8")], "You win the match by 1", "59 | 50 | Total | 167 | 166", ""),
    (
      [lily("A1"), lily("A2")],
      "Jackrabbit wins the match by 36",
      "31 | 59 | Total | 139 | 175",
      "You could have won the match by 1, with a poppy at C2 and a poppy at D8.",
    ),
  )
  tab = open_saved(ended_at("A1", :jackrabbit).then(buried(close_race("F5"))))
  wait(1s)
  expect text_of(tab, ".news")
    .ends_with("3,280 pairs of seeds you could bury, and 1 would win or tie the match.")
  bury(tab, answer)
  tab.type("Day", "7")
  expect text_of(tab, ".headline") == headline and text_of(tab, ".hindsight") == hindsight
  expect text_of(tab, ".totals td") == "Game 1 | 108 | 116 | Game 2 | {scores}"
}

test "a reply that wins the game and not the match is one that missed" {
  tab = open_saved(ended_at("A1", :jackrabbit).then(buried(close_race("F5"))))
  wait(1s)
  bury(tab, [poppy("C2"), poppy("C7")])
  tab.type("Day", "7")

  // You take the game by 6, and were 8 behind.
  expect text_of(tab, ".headline") == "Jackrabbit wins the match by 2"
  expect text_of(tab, ".hindsight").starts_with("You could have won the match by 1,")
}

test "the tortoise's seed doesn't leave you a sure win of the match" {
  tab = open_saved(ended_at("C7", :tortoise).then(buried(tempting_ironwood())))
  wait(2s)
  expect text_of(tab, ".news").starts_with("Tortoise buried")
    and not text_of(tab, ".news").contains("an ironwood at F2")
  expect pan_title(tab, "Call").starts_with("Call: lose the match by")
}
