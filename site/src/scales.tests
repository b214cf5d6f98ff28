import test_tabs { css, wait }
import ./rules/helpers { ironwood, lily, poppy }
import ./steps { all_but_one, click_plot, close_race, open_game, text_of }

with test_tabs

test "the worst that the scales warn of really can happen" {
  tab = open_game(close_race("F5"))
  wait(1s)

  // The 41 bare plots make 820 pairs, and each of a pair can have a poppy or a lily.
  expect tab.texts(css(".pan b"))[1] == "Call: lose by 9"
  expect tab.has_text(css(".scales"), "You beat 3,234 of 3,280 replies.")
  tab.click("Call the shower")
  tab.click("Let it rain")
  for name in ["C2", "D8"] { click_plot(tab, name) }
  tab.type("Day", "7")
  expect text_of(tab, ".headline") == "Marigold wins by 9"
}

test "the scales dip toward a sure call, and are weighed afresh for the next gardener" {
  tab = open_game([
    poppy("E2"), ironwood("A1"), poppy("D7"), ironwood("A2"), poppy("E5"), ironwood("B3"),
    poppy("B2"), lily("G1"),
  ])
  wait(1s)
  expect tab.texts(css(".pan b"))[1] == "Call: win by 37"
  expect tab.attribute(css(".beam"), "style") == "rotate: 8deg;"
  click_plot(tab, "G6")
  expect tab.count(css(".pan")) == 0
  wait(1s)
  expect tab.has_text(css(".scales"), "You beat 0 of")
  expect tab.attribute(css(".beam"), "style") == "rotate: -8deg;"
}

test "the question before a call names the rain that the last two seeds will bring" {
  tab = open_game(all_but_one()[..10])
  tab.click("Call the shower")
  expect tab.has_text(css("dialog"), "and then a soaking falls.")
  tab.click("Not yet")
}

test "with one seed left, planting on promises just what the best seed then wins" {
  tab = open_game(all_but_one())
  wait(1s)
  margin = tab.texts(css(".pan b"))[0].replace("Plant on: win by ", "")
  tab.close()

  played = open_game(all_but_one(), opponent: :tortoise)
  wait(1s)
  played.type("Day", "7")
  expect text_of(played, ".headline") == "Tortoise wins by {margin}"
}
