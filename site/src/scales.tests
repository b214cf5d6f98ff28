import test_tabs { css, wait }
import ./rules/helpers { SavedGame, buried, ironwood, lily, poppy }
import ./rules/journal { Setup }
import ./rules/opponent { Opponent }
import ./rules/positions {
  all_but_one, close_race, ended_at, one_way_out, poppy_rush, won_by_16, won_by_35,
}
import ./steps {
  bury, call_the_shower, click_plot, open_game, open_saved, pan_text, pan_title, text_of,
}

with test_tabs

test "the worst that the scales warn of really can happen" {
  tab = open_game(close_race("F5"))
  wait(1s)

  // The 41 bare plots make 820 pairs, and each of a pair can have a poppy or a lily.
  expect pan_title(tab, "Call") == "Call: lose by 9"
  expect pan_text(tab, "Call").ends_with("At worst. 46 of 3,280 replies would win or tie.")
  call_the_shower(tab)
  for name in ["C2", "D8"] { click_plot(tab, name) }
  tab.type("Day", "7")
  expect text_of(tab, ".headline") == "Marigold wins by 9"
}

test "a call that the scales say is a sure win beats the tortoise's best reply" {
  tab = open_game(poppy_rush(), opponent: :tortoise)
  wait(1s)
  expect tab.texts(css(".points"))[0] == "41 : 0"
  expect pan_title(tab, "Call") == "Call: a sure win"
  expect pan_text(tab, "Call").ends_with("By 16 at worst, whatever two seeds follow.")
  call_the_shower(tab)
  wait(2s)
  tab.type("Day", "7")
  expect text_of(tab, ".headline") == "You win by 16"
}

test "the scales say which opponents will find the best reply, and those do" {
  (rival, warning) = each(
    (Opponent.jackrabbit, "."),
    (:coyote, ", and the Coyote will find the best one."),
    (:tortoise, ", and the Tortoise will find the best one."),
  )

  // It's the race in which 46 replies would do, with the opponent going first.
  tab = open_game(close_race("F5"), opponent: rival, first: :violet)
  wait(1s)
  expect pan_text(tab, "Call").ends_with("46 of 3,280 replies would win or tie{warning}")
  if rival == :jackrabbit { return }
  call_the_shower(tab)
  wait(2s)
  tab.type("Day", "7")
  expect text_of(tab, ".headline") == "{rival.title} wins by 9"
}

test "the bonus is given beside the call button, even with the forecasts off" {
  tab = open_game(poppy_rush())
  tab.click("Forecasts")
  expect not tab.is_visible("Plant or call?") and tab.is_visible("Whoever calls scores 25 points.")
}

test "the scales dip toward a sure call, and are weighed afresh for the next gardener" {
  tab = open_game([
    poppy("E2"), ironwood("A1"), poppy("D7"), ironwood("A2"), poppy("E5"), ironwood("B3"),
    poppy("B2"), lily("G1"),
  ])
  wait(1s)
  expect pan_title(tab, "Call") == "Call: a sure win"
  expect tab.has_text(css(".scales"), "By 37 at worst")
  expect tab.attribute(css(".beam"), "style") == "rotate: 8deg;"
  click_plot(tab, "G6")
  expect tab.count(css(".pan")) == 0
  wait(1s)

  // The 39 bare plots make 741 pairs, and marigold has only lilies and ironwoods left.
  expect tab.has_text(css(".scales"), "At worst. 2,964 of 2,964 replies would win or tie.")
  expect tab.attribute(css(".beam"), "style") == "rotate: -8deg;"
}

test "the question before a call names the rain that the last two seeds will bring" {
  tab = open_game(all_but_one()[..10])
  tab.click("Call the shower")
  expect tab.has_text(css("dialog"), "and then a soaking falls.")
  tab.click("Not yet")
}

test "with one seed left, planting on promises just what the best seed then wins" {
  tab = open_game(all_but_one())
  wait(1s)
  margin = pan_title(tab, "Plant on").replace("Plant on: win by ", "")
  tab.close()

  played = open_game(all_but_one(), opponent: :tortoise)
  wait(1s)
  played.type("Day", "7")
  expect text_of(played, ".headline") == "Tortoise wins by {margin}"
}

test "in a second game the scales weigh the match, and the tiles show the game alone" {
  single = open_game(poppy_rush(), first: :violet)
  wait(1s)
  expect text_of(single, ".pan b") == "Plant on: lose by 10 | Call: a sure win"
  expect single.has_text(css(".scales"), "By 16 at worst")
  single.close()

  tab = open_saved(won_by_35().then(buried(poppy_rush())))
  wait(1s)
  expect tab.texts(css(".points"))[0] == "0 : 41"
  expect text_of(tab, ".pan b") == "Plant on: lose the match by 45 | Call: lose the match by 19"
  expect pan_text(tab, "Call")
    .ends_with("At worst. 149 of 3,444 replies would win or tie the match.")
}

test "a call that's a sure win of the match wins it, though the game is lost" {
  // The tortoise began the second game, and you carry 10 from the first.
  earlier = ended_at("A4", :tortoise)
  won_by_10 = SavedGame { ..earlier, setup: Setup { ..earlier.setup, first: :marigold } }
  tab = open_saved(won_by_10.then(buried(close_race("F5"))))
  wait(1s)
  expect text_of(tab, ".pan b") == "Plant on: win the match by 31 | Call: a sure win of the match"
  expect tab.has_text(css(".scales"), "By 1 at worst")
  call_the_shower(tab)
  wait(2s)
  tab.type("Day", "7")
  expect text_of(tab, ".scoreboard dd") == "50 | 59"
  expect text_of(tab, ".headline") == "You win the match by 1"
}

test "a call that one reply would tie is a tie at worst" {
  tab = open_game(one_way_out())
  wait(1s)
  expect pan_title(tab, "Call") == "Call: a tie"
  expect pan_text(tab, "Call").ends_with("At worst. 1 of 3,280 replies would win or tie.")
}

test "in a second game, the tie that the scales warn of is of the match" {
  tab = open_saved(won_by_16(none))
  expect text_of(tab, ".scoreboard dd") == "54 | 38"
  tab.click("Play the second game")
  bury(tab, poppy_rush())
  wait(1s)
  expect text_of(tab, ".pan b") == "Plant on: lose the match by 26 | Call: tie the match"
  expect pan_text(tab, "Call").ends_with("At worst. 1 of 3,444 replies would win or tie the match.")
}
