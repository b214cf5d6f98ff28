import test_tabs { BrowserTab, TestColor, css, wait }
import ./paint/layout { center_of, drop_spot }
import ./rules/desert { desert }
import ./rules/game { Game, Move }
import ./rules/garden { rain_for }
import ./rules/helpers { ironwood, lily, named, poppy }
import ./rules/plots { plot_name }
import ./rules/positions { all_but_one, caught_napping, poppy_rush }
import ./steps {
  Paint, call_the_shower, click_plot, color_at, open_game, paint_at, pick, point_at_plot, tap_plot,
  text_of,
}

with test_tabs

fn drops_in(tab: BrowserTab, name: Str, count: Int) -> List<Paint> {
  List.filled_by(count, slot => paint_at(tab, drop_spot(named(name), slot, count).moved(0.0, 2.0)))
}

test "a seed that's held over a plot shows what it would gain and steal" {
  tab = open_game([ironwood("E4")])
  expect text_of(tab, ".points") == "38 : 0 | 38 : 0 | 38 : 0"

  // In a sprinkle the poppy dries out its four neighbors of loam, and the roots can't get to the
  // three plots behind. They lose the poppy's own plot too.
  point_at_plot(tab, "E3")
  expect text_of(tab, ".caption")
    == "E3 is wash, and holds 3 drops after a sprinkle. Poppy here: Marigold −16, Violet +15."
  expect text_of(tab, ".points") == "22 : 15 | 34 : 15 | 34 : 15"
}

test "the drops are those of the chosen rain, in the colors of who would drink them" {
  tab = open_game([ironwood("E4"), poppy("E3")])
  expect drops_in(tab, "D4", 2) == [:violet, :violet]
  pick(tab, "Downpour")
  expect drops_in(tab, "D4", 5) == [:violet, :violet, :marigold, :water, :water]
  tab.click("Forecasts")
  expect drops_in(tab, "D4", 5).all(paint => paint == :water)
  expect text_of(tab, ".points") == ""
}

test "marigold's drop has a dark rim, which sets it off from the loam" {
  tab = open_game([poppy("D3")])
  tab.resize(1366, 800, pixel_ratio: 2.0)
  middle = drop_spot(named("D2"), 0, 2).moved(0.0, 2.0)
  expect paint_at(tab, middle) == :marigold
  leftward = List.filled_by(12, step => color_at(tab, middle.moved(-F64(step), 0.0)))
  expect leftward.any(color => color.r < 80) and leftward[11].r > 190
}

test "the forecast counts the rival's two last seeds toward the cloud" {
  tab = open_game(poppy_rush() + [lily("A1"), lily("A2"), lily("A3")])
  expect text_of(tab, ".forecast small")
    == "bursts in 7 seeds | if called soon | if called later | if nobody calls"
  click_plot(tab, "A4")
  expect text_of(tab, ".forecast small")
    == "bursts in 6 seeds | won’t fall | if called soon | if nobody calls"
}

test "the tenth seed isn't tried in a sprinkle, which can't fall once it's buried" {
  tab = open_game(poppy_rush() + [lily("A1"), lily("A2"), lily("A3")])

  // The poppy drinks 6 drops. But a soaking wakes violet's ironwood at C7, which then loses B6, A5
  // and A6, at 2 points each.
  point_at_plot(tab, "A6")
  expect text_of(tab, ".caption")
    == "A6 is sand, and holds 2 drops after a soaking. Poppy here: Marigold +0, Violet +0."
  expect text_of(tab, ".forecast :disabled small") == "only if called now"
}

// The rain at the end of each way to play on, with a call at any turn or at none.
fn rains_ahead(game: Game) -> List<Rain> {
  if game.has_rained() { return [rain_for(game.buried)] }
  moves = [Move.call, Move.plant(game.garden.choices(game.turn)[0])]
  moves.filter(move => game.allows(move)).flat_map(move => {
    var next = copy game
    next.play(move)
    rains_ahead(next)
  })
}

fn expect_rains_of(game: Game, tab: BrowserTab) {
  possible = Rain.all.filter(kind => rains_ahead(game).has(kind))
  expect text_of(tab, ".forecast :enabled b") == possible.map(kind => kind.title).join(" | ")
  expect text_of(tab, ".caption").contains("after a {possible[0].name}.")
}

test "on every turn, the rains on offer are those that can fall on the seeds that are shown" {
  set_time_limit(120s)
  calls_at = each(9, 13, 16)
  tab = open_game([])
  var game = Game(desert(1), :marigold)
  for planting in all_but_one() {
    if game.has_rained() { break }
    if game.buried == calls_at {
      call_the_shower(tab)
      game.play(:call)
    }

    tab.hover("How to play")
    expect_rains_of(game, tab)
    pick(tab, planting.seed.title)
    point_at_plot(tab, plot_name(planting.plot))
    game.play(:plant(planting))
    expect_rains_of(game, tab)
    click_plot(tab, plot_name(planting.plot))
  }
}

test "by touch, on every turn, a seed counts toward the cloud only where it could be buried" {
  set_time_limit(120s)
  calls_at = each(9, 13, 16)
  tab = open_game([], is_phone: true)
  var game = Game(desert(1), :marigold)
  for planting in all_but_one() {
    if game.buried == calls_at {
      tab.tap("Call the shower")
      tab.tap("Let it rain")
      wait(1s)
      game.play(:call)
    }

    // B5 is a rock, and E4 has the first seed.
    for name in if game.buried == 0 { ["B5"][..] } else { ["B5", "E4"][..] } {
      tap_plot(tab, name)
      expect_rains_of(game, tab)
    }

    pick(tab, planting.seed.title)
    game.play(:plant(planting))

    // The first tap tries the seed and the second buries it, which leaves the next turn's forecast.
    tap_plot(tab, plot_name(planting.plot))
    expect_rains_of(game, tab)
    tap_plot(tab, plot_name(planting.plot))
    if game.has_rained() { break }
    expect_rains_of(game, tab)
  }
}

test "after a tap, the mouse and the arrow keys still count a seed that's over a rock" {
  tab = open_game(all_but_one()[..13])
  tap_plot(tab, "B4")
  if each(true, false) { point_at_plot(tab, "B5") } else { tab.press_in(css("#board"), "right") }
  expect text_of(tab, ".caption").starts_with("B5 is rock")
  expect text_of(tab, ".forecast :enabled b") == "Downpour"
}

test "by touch, the thirteenth seed leaves a soaking on offer until another is tried" {
  tab = open_game(all_but_one()[..12], is_phone: true)
  tap_plot(tab, "A5")
  for name in ["A5", "A5", "B5"] {
    tap_plot(tab, name)
    expect text_of(tab, ".forecast .tile:enabled")
      == "Soaking 82 : 81 if called soon | Downpour 107 : 94 if nobody calls"
    expect text_of(tab, ".forecast [aria-pressed=true] b") == "Soaking"
    expect text_of(tab, ".caption").contains("after a soaking.")
  }

  tap_plot(tab, "G1")
  expect text_of(tab, ".forecast .tile:enabled") == "Downpour 107 : 103 called or not"
}

test "by touch, the opponent's ninth seed leaves on offer the sprinkle of your sure win" {
  tab = open_game(caught_napping(), opponent: :tortoise, first: :violet, is_phone: true)
  tab.press("2")
  for _ in 0..2 { tap_plot(tab, "A3") }
  wait(2s)
  expect text_of(tab, ".news") == "Tortoise buried a poppy at B4."
  expect text_of(tab, ".points") == "41 : 7 | 45 : 36 | 45 : 87"
  expect text_of(tab, ".forecast [aria-pressed=true] b") == "Sprinkle"
  expect text_of(tab, ".pan").contains("Call: a sure win By 13 at worst")
}

test "once the shower is called, the board shows only the rain that's coming" {
  tab = open_game(poppy_rush() + [lily("A1"), lily("A2"), lily("A3")])
  pick(tab, "Downpour")
  call_the_shower(tab)
  click_plot(tab, "A4")
  expect text_of(tab, ".forecast [aria-pressed=true] b") == "Sprinkle"
  expect text_of(tab, ".forecast :disabled b") == "Soaking | Downpour"
}

test "the tiles show flowers alone until the call, and then include the caller's bonus" {
  (seeds, flowers, with_bonus) =
    each((poppy_rush(), "41 : 0", "66 : 0"), (caught_napping(), "0 : 41", "0 : 66"))
  tab = open_game(seeds)
  expect text_of(tab, ".forecast [aria-pressed=true] .points") == flowers
  call_the_shower(tab)
  tab.hover("How to play")
  expect text_of(tab, ".points") == with_bonus

  // A seed's own worth doesn't include it.
  point_at_plot(tab, "A6")
  expect text_of(tab, ".caption").contains("+0") and text_of(tab, ".caption").contains("+3")
}

// A row of pixels through one of the two numbers in the bubble over E5.
fn bubble_number(tab: BrowserTab, across: F64) -> List<TestColor> {
  start = center_of(named("E5")).moved(across - 15.0, -86.0)
  List.filled_by(12, index => color_at(tab, start.moved(2.5 * F64(index), 0.0)))
}

test "the bubble over a plot has marigold's change on the left, and violet's on the right" {
  tab = open_game([poppy("A1")])
  point_at_plot(tab, "E5")
  (left, right) = (bubble_number(tab, -24.0), bubble_number(tab, 24.0))
  tab.press("3")
  expect bubble_number(tab, -24.0) == left and bubble_number(tab, 24.0) != right
}

test "forecasts that are turned off stay off after a reload" {
  tab = open_game(poppy_rush())
  tab.click("Forecasts")
  tab.reload()
  wait(1s)
  expect not tab.is_checked("Forecasts") and text_of(tab, ".points") == ""
  expect not tab.is_visible("Plant or call?") and text_of(tab, ".pan") == ""
  expect tab.is_enabled("Call the shower")
  point_at_plot(tab, "E4")
  expect text_of(tab, ".caption") == "E4 is wash, and holds 3 drops after a sprinkle."
}
