// What the page tests do at the board.
import json
import test_tabs { BrowserTab, TestColor, css, open_blank_tab, wait }
import ./paint/layout { Point, center_of, seed_spot }
import ./rules/garden { Gardener, Planting }
import ./rules/helpers {
  SavedGame, all_but_one, buried, called, first_game, ironwood, lily, named, poppy,
}
import ./rules/journal { Setup }
import ./rules/opponent { Opponent }
import ./rules/plots { plot_name }

// The tests use desert 1, where "." is sand, "l" is loam, "w" is the wash and "#" is rock.
//
//     A      . . . . . .
//     B     # . . . # . #
//     C    . . . . l l l l
//     D   l l l l l w w l w
//     E    w w w w w l w w
//     F     l l l w . l l
//     G      . . l l . .
pub fn open_game(
  seeds: [Planting],
  opponent: Opponent? = none,
  first: Gardener = :marigold,
  is_phone: Bool = false,
) -> BrowserTab {
  setup = Setup { desert_number: 1, opponent, first }
  open_saved(SavedGame { setup, moves: buried(seeds) }, is_phone: is_phone)
}

pub fn open_saved(journal: SavedGame, is_phone: Bool = false) -> BrowserTab {
  tab = open_blank_tab()
  if is_phone { tab.add_touch_screen() }
  tab.resize(if is_phone { 390 } else { 1366 }, 800)
  tab.store(:local, "game", json.encode(journal))
  tab.visit("/")
  tab.set_frame_rate(2)
  tab
}

pub fn on_screen(tab: BrowserTab, point: Point) -> Point {
  scale = tab.bounding_box(css("#board")).width / layout.width
  Point { x: point.x * scale, y: point.y * scale }
}

pub fn point_at_plot(tab: BrowserTab, name: Str) {
  at = on_screen(tab, center_of(named(name)))
  tab.point_at(css("#board"), at.x, at.y)
}

pub fn click_plot(tab: BrowserTab, name: Str) {
  point_at_plot(tab, name)
  tab.pointer_down()
  tab.pointer_up()
}

pub fn tap_plot(tab: BrowserTab, name: Str) {
  at = on_screen(tab, center_of(named(name)))
  tab.finger_down(css("#board"), at.x, at.y)
  tab.finger_up()
}

// Clicks the middle of the target, and then whatever is at that spot by the time of the next click.
pub fn click_twice(tab: BrowserTab, target: Str, apart: Duration = 130ms) {
  tab.hover(target)
  for pause in [0s, apart] {
    wait(pause)
    tab.pointer_down()
    tab.pointer_up()
  }
}

// The same with a finger, which may come down a little lower the second time.
pub fn tap_twice(tab: BrowserTab, target: Str, apart: Duration = 130ms, slip: F64 = 0.0) {
  tab.focus(target)
  box = tab.bounding_box(target)
  middle = Point { x: box.x + box.width / 2.0, y: box.y + box.height / 2.0 }
  tap_window(tab, middle)
  wait(apart)
  tap_window(tab, middle.moved(0.0, slip))
}

fn tap_window(tab: BrowserTab, at: Point) {
  top = css(if tab.count(css("dialog")) > 0 { "dialog" } else { "html" })
  corner = tab.bounding_box(top)
  tab.finger_down(top, at.x - corner.x, at.y - corner.y)
  tab.finger_up()
}

pub fn hold_key(tab: BrowserTab, key: Str) {
  tab.key_down(key)
  for _ in 0..3 { tab.key_repeat(key) }
  tab.key_up(key)
}

pub fn pick(tab: BrowserTab, title: Str) { tab.click(css(".tile b", text: title)) }

pub fn bury(tab: BrowserTab, seeds: [Planting]) {
  for planting in seeds {
    pick(tab, planting.seed.title)
    click_plot(tab, plot_name(planting.plot))
  }
}

pub fn text_of(tab: BrowserTab, selector: Str) -> Text { tab.texts(css(selector)).join(" | ") }

pub fn color_at(tab: BrowserTab, point: Point) -> TestColor {
  at = on_screen(tab, point)
  tab.color_at(css("#board"), at.x, at.y)
}

pub type Paint = marigold | violet | water | other

pub fn paint_at(tab: BrowserTab, point: Point) -> Paint {
  TestColor { r, g, b, .. } = color_at(tab, point)
  if r > 200 and b < 80 { return :marigold }
  if b > g + 70 { return :violet }
  if b > r + 30 { :water } else { :other }
}

pub fn marker_on(tab: BrowserTab, name: Str) -> Paint {
  paint_at(tab, seed_spot(named(name)).moved(-16.0, 1.0))
}

// In a sprinkle each of marigold's poppies leaves one of violet's ironwoods too dry to wake.
pub fn poppy_rush() -> List<Planting> {
  [poppy("D3"), ironwood("C2"), poppy("D7"), ironwood("C7"), poppy("F4"), ironwood("F5")]
}

// The same with the colors swapped, and violet to move.
pub fn caught_napping() -> List<Planting> {
  [
    ironwood("C2"), poppy("D3"), ironwood("C7"), poppy("D7"), ironwood("F5"), poppy("F4"),
    lily("A1"),
  ]
}

// Violet is to move. What's at stake in a call depends on where marigold's last poppy went.
pub fn close_race(last_poppy: Str) -> List<Planting> {
  [
    ironwood("E6"),
    poppy("D7"),
    ironwood("C3"),
    poppy("D3"),
    ironwood("E4"),
    ironwood("F4"),
    poppy(last_poppy),
  ]
}

// If violet calls now, one reply ties and none wins.
pub fn one_way_out() -> List<Planting> {
  [
    ironwood("C3"), poppy("C2"), ironwood("E6"), poppy("D7"), ironwood("D4"), poppy("E4"),
    poppy("D3"),
  ]
}

pub fn the_six() -> List<Planting> {
  [ironwood("E4"), lily("E3"), poppy("A3"), poppy("D8"), lily("A1"), lily("A6")]
}

// A match's first game between friends, which marigold called and won 64 to 29.
pub fn won_by_35() -> SavedGame {
  first_game(none, :marigold, called(the_six(), [ironwood("C7"), ironwood("C8")]))
}

// A match's first game, which you called and won 54 to 38.
pub fn won_by_16(rival: Opponent) -> SavedGame {
  first_game(rival, :marigold, called(poppy_rush(), [poppy("D2"), poppy("E6")]))
}

// A match's first game, which the opponent began and you ended with a lily.
pub fn ended_at(last_lily: Str, rival: Opponent) -> SavedGame {
  first_game(rival, :violet, buried(all_but_one() + [lily(last_lily)]))
}

// In the sprinkle, marigold's ironwood drinks 1, 5 and 11 drops for 34 points, and the poppy on
// sand drinks 1 and 4. Violet's lily in the shade drinks 3 for 15, and the poppy drinks 1, 7 and 6.
// The other lilies have no shade, and marigold has 25 for the call.
pub fn start_shower() -> BrowserTab {
  tab = open_game(the_six())
  tab.click("Call the shower")
  tab.click("Let it rain")

  // The poppy at D8 leaves these too dry to wake.
  pick(tab, "Ironwood")
  click_plot(tab, "C7")
  click_plot(tab, "C8")
  tab
}
