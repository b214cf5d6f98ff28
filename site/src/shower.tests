import test_tabs { BrowserTab, becomes_true, css, wait }
import ./paint/layout { Point, center_of, flower_spot }
import ./rules/helpers { called, first_game, ironwood, lily, named, poppy }
import ./rules/positions { all_but_one, poppy_rush, the_six }
import ./steps {
  Paint, bury, call_the_shower, click_plot, color_at, open_game, open_saved, paint_at, pick,
  point_at_plot, start_shower, text_of,
}

with test_tabs

fn is_stormy(tab: BrowserTab) -> Bool { color_at(tab, Point { x: 10.0, y: 10.0 }).b < 120 }

fn is_green(tab: BrowserTab, name: Str) -> Bool {
  color = color_at(tab, center_of(named(name)).moved(-46.0, 16.0))
  color.g > color.r
}

test "the storm comes, and then the days pass by themselves" {
  set_time_limit(120s)
  tab = start_shower()
  wait(2s)
  expect is_stormy(tab) and text_of(tab, ".scoreboard dd") == "25 | 0"
  expect text_of(tab, ".news") == "A sprinkle leaves 88 drops in the soil."
  wait(6s)
  expect not is_stormy(tab) and text_of(tab, ".headline") == "Day 2"
  tab.click("Pause")
  wait(5s)
  expect text_of(tab, ".headline") == "Day 2"
  tab.click("Play the days")
  wait(12s)
  expect text_of(tab, ".headline") == "Marigold wins by 35"
}

test "a bloom that's paused as day 7 begins shows the result, and offers the next game" {
  set_time_limit(120s)
  tab = open_saved(first_game(none, :marigold, called(the_six(), [ironwood("C7")])))
  tab.press("3")
  click_plot(tab, "C8")
  expect becomes_true(20s, () => tab.is_visible("Day 7 of 7"))
  tab.click("Pause")
  expect text_of(tab, ".headline") == "Marigold wins by 35"
  expect text_of(tab, ".scoreboard dd") == "64 | 29" and tab.is_visible("Play the second game")
}

test "wherever a bloom or its replay is paused, it shows that day, or on day 7 the whole ending" {
  set_time_limit(120s)
  tab = start_shower()
  (is_still, stretch) = each((false, 1500ms), (true, 2100ms))
  tab.set_reduced_motion(is_still)
  var endings = List<Text>(), days = Set<Text>()
  for _ in 0..40 {
    wait(stretch)
    if tab.is_visible("Pause") { tab.press_in("Pause", "enter") }
    shown = tab.value("Day")
    _ = days.add(shown)
    if shown == "7" {
      endings.push(tab.screen())
      if endings.size == 2 { break }
    } else if shown != "0" {
      expect text_of(tab, ".headline") == "Day {shown}"
      expect tab.is_visible("Play again in a new desert") == not endings.is_empty()
    }

    tab.press_in("Play the days", "enter")
  }

  tab.press_in("Play the days", "enter")
  wait(15s)
  expect days.size == 8 and endings == [tab.screen(), tab.screen()]
}

test "a shower that's called from the foot of a phone's page is seen" {
  tab = open_game(poppy_rush(), opponent: :jackrabbit, is_phone: true)
  tab.resize(320, 500)
  tab.tap("Call the shower")
  tab.tap("Let it rain")
  wait(3s)
  expect text_of(tab, ".headline") == "The one shower"
  expect tab.bounding_box(css("#board")).y >= 0.0
}

test "the bloom doesn't make a phone's page scroll sideways" {
  tab = start_shower()
  tab.resize(390, 664)
  expect not tab.overflows_horizontally(css("html"))
}

test "each day has its own score and story" {
  tab = start_shower()
  for index, (points, story) in [
    ("26 | 1", "The shallow poppies sprout, and drink 2 drops."),
    ("30 | 8", "The poppies take 11 drops from their own plots and their neighbors’."),
    ("30 | 14", "The poppies take 6 drops from their own plots and their neighbors’."),
    ("32 | 14", "Deep down, 1 of 3 ironwoods found a drop and woke."),
    ("42 | 19", "Deep roots spread to 5 drops, and lilies drink 1 drop in the shade."),
    ("64 | 24", "Deep roots spread to 11 drops, and lilies drink 1 drop in the shade."),
    ("64 | 29", "The plants drank 39 of the 88 drops that fell."),
  ] {
    tab.type("Day", "{index + 1}")
    expect text_of(tab, ".scoreboard dd") == points
    expect text_of(tab, ".news") == story
  }

  point_at_plot(tab, "E4")
  expect text_of(tab, ".caption")
    == "E4 has given 1 of its 3 drops. Marigold buried this ironwood, which has scored 34."
}

test "a plot turns green on the day that it's first drunk from" {
  tab = start_shower()
  tab.type("Day", "5")
  expect ["D5", "C4", "D1"].map(name => is_green(tab, name)) == [true, false, false]
  tab.type("Day", "6")
  expect ["D5", "C4", "D1"].map(name => is_green(tab, name)) == [true, true, false]
}

test "no click, replay or reload brings a second shower, or a second bonus" {
  set_time_limit(120s)
  tab = start_shower()
  wait(2s)
  click_plot(tab, "D1")
  tab.reload()
  wait(2s)
  expect not is_stormy(tab) and text_of(tab, ".headline") == "Marigold wins by 35"
  expect text_of(tab, ".scoreboard dd") == "64 | 29"
  tab.click("Play the days")
  wait(1s)
  expect not is_stormy(tab) and text_of(tab, ".headline") == "Day 1"
  wait(14s)
  expect text_of(tab, ".headline") == "Marigold wins by 35"
  expect text_of(tab, ".scoreboard dd") == "64 | 29"
}

test "the sixteenth seed bursts the cloud, in still pictures if motion isn't wanted" {
  tab = open_game(all_but_one())
  tab.set_reduced_motion(true)
  click_plot(tab, "A1")
  wait(1s)
  expect text_of(tab, ".news") == "A downpour leaves 232 drops in the soil."
  expect not is_stormy(tab)
  wait(14s)
  expect tab.is_visible("Day 7 of 7")

  // Nobody called, so nobody has a bonus.
  expect text_of(tab, ".scoreboard dd") == "114 | 113"
  expect text_of(tab, ".headline") == "Marigold wins by 1"
}

test "the week is drunk from the rain that fell" {
  // The lily at F4 is on the wash, in the shade of E4. The poppies at G3 and G4 take four drops
  // from its plot first, which is all of a soaking and leaves two of a downpour.
  (count, story) = each(
    (12, "F4 has given 4 of its 4 drops. Violet buried this ghost lily, which has scored 0."),
    (16, "F4 has given 6 of its 6 drops. Violet buried this ghost lily, which has scored 10."),
  )
  seeds = [
    ironwood("E4"), lily("F4"), poppy("G3"), poppy("G4"), lily("A1"), lily("A2"), lily("A3"),
    lily("A4"), lily("A5"), ironwood("A6"), ironwood("B2"), ironwood("B3"), ironwood("B4"),
    ironwood("B6"),
  ]
  tab = open_game(seeds[..count - 2])
  call_the_shower(tab)
  for name in ["C1", "C8"] { click_plot(tab, name) }
  tab.type("Day", "7")
  point_at_plot(tab, "F4")
  expect text_of(tab, ".caption") == story
}

fn flower_has(tab: BrowserTab, name: Str, paint: Paint) -> Bool {
  ring = List.filled_by(8, index => flower_spot(named(name), 0).around(F64(index) / 8.0, 18.0))
  ring.any(point => paint_at(tab, point) == paint)
}

test "a flower has the color of the gardener whose plant drank the drop" {
  tab = start_shower()
  tab.type("Day", "3")
  expect flower_has(tab, "A2", :marigold) and not flower_has(tab, "A2", :violet)
  expect flower_has(tab, "D9", :violet) and not flower_has(tab, "D9", :marigold)
}

test "the bonus settles a game in which the flowers are equal" {
  // Marigold's poppy drinks 14 drops, and violet's two drink 10 and 4.
  tab = open_game([poppy("D8"), lily("G1"), lily("G2"), lily("G3"), lily("G4"), lily("G5")])
  call_the_shower(tab)
  for name in ["C5", "A5"] { click_plot(tab, name) }
  tab.type("Day", "7")
  expect text_of(tab, ".headline") == "Marigold wins by 25"
  expect text_of(tab, ".scoreboard dd") == "39 | 14"
}

test "a call brings its own rain, whichever tile was picked, and day 0 still tells of it" {
  tab = open_game(all_but_one()[..10])
  pick(tab, "Downpour")
  tab.click("Call the shower")
  expect tab.has_text(css("dialog"), "and then a soaking falls.")
  tab.click("Let it rain")
  bury(tab, [lily("D4"), lily("E3")])
  tab.type("Day", "7")
  expect text_of(tab, ".headline") == "Violet wins by 8"
  expect text_of(tab, ".scoreboard dd") == "89 | 97"
  point_at_plot(tab, "E4")
  expect text_of(tab, ".caption")
    == "E4 has given 1 of its 4 drops. Marigold buried this ironwood, which has scored 14."
  tab.type("Day", "0")
  expect text_of(tab, ".headline") == "The one shower"
  expect text_of(tab, ".news") == "A soaking leaves 136 drops in the soil."
  expect text_of(tab, ".scoreboard dd") == "25 | 0" and tab.is_visible("Play again in a new desert")
}
