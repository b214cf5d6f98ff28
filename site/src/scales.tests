import test_tabs { css, wait }
import ./rules/helpers { ironwood, lily, poppy }
import ./steps { click_plot, open_game, poppy_rush, text_of }

with test_tabs

test "the worst that the scales warn of really can happen" {
  tab = open_game(poppy_rush())
  wait(1s)

  // The 42 bare plots make 861 pairs, and each of a pair can have a poppy or a lily.
  expect tab.texts(css(".pan b"))[1] == "Call: lose by 9"
  expect tab.has_text(css(".scales"), "You beat 3,424 of 3,444 replies.")
  tab.click("Call the shower")
  tab.click("Let it rain")
  click_plot(tab, "D2")
  steps.point_at_plot(tab, "E6")
  expect text_of(tab, ".points") == "29 : 38"
}

test "the scales dip toward a sure call, and are weighed afresh for the next gardener" {
  tab = open_game([
    poppy("E2"), ironwood("A1"), poppy("D7"), ironwood("A2"), poppy("E5"), ironwood("B3"),
    poppy("B2"), lily("G1"),
  ])
  wait(1s)
  expect tab.texts(css(".pan b"))[1] == "Call: win by 12"
  expect tab.attribute(css(".beam"), "style") == "rotate: 8deg;"
  click_plot(tab, "G6")
  expect tab.count(css(".pan")) == 0
  wait(1s)
  expect tab.has_text(css(".scales"), "You beat 0 of")
  expect tab.attribute(css(".beam"), "style") == "rotate: -8deg;"
}
