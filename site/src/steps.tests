// What the page tests do at the board.
import json
import test_tabs { BrowserTab, TestColor, css, open_blank_tab, wait }
import ./paint/layout { Point, center_of, seed_spot }
import ./rules/garden { Gardener, Planting }
import ./rules/helpers { SavedGame, buried, named }
import ./rules/journal { Setup }
import ./rules/opponent { Opponent }
import ./rules/plots { plot_name }
import ./rules/positions { dry_ironwoods, the_six }

// The game is in desert 1, which rules/positions.tests has a map of.
pub fn open_game(
  seeds: [Planting],
  opponent: Opponent? = none,
  first: Gardener = :marigold,
  is_phone: Bool = false,
) -> BrowserTab {
  setup = Setup { desert_number: 1, opponent, first }
  open_saved(SavedGame { setup, moves: buried(seeds) }, is_phone: is_phone)
}

pub fn open_saved(journal: SavedGame, is_phone: Bool = false) -> BrowserTab {
  tab = open_blank_tab()
  if is_phone { tab.add_touch_screen() }
  tab.resize(if is_phone { 390 } else { 1366 }, 800)
  tab.store(:local, "game", json.encode(journal))
  tab.visit("/")
  tab.set_frame_rate(2)
  tab
}

// A second browser stands in for a tab that doesn't hear of the first one's saves.
pub fn deaf_twin_of(tab: BrowserTab) -> BrowserTab {
  twin = open_blank_tab(browser: "unheard")
  twin.store(:local, "game", tab.stored(:local, "game"))
  twin.visit("/")
  twin.set_frame_rate(2)
  twin
}

pub fn on_screen(tab: BrowserTab, point: Point) -> Point {
  scale = tab.bounding_box(css("#board")).width / layout.width
  Point { x: point.x * scale, y: point.y * scale }
}

pub fn point_at_plot(tab: BrowserTab, name: Str) {
  at = on_screen(tab, center_of(named(name)))
  tab.point_at(css("#board"), at.x, at.y)
}

pub fn click_plot(tab: BrowserTab, name: Str) {
  point_at_plot(tab, name)
  tab.pointer_down()
  tab.pointer_up()
}

pub fn tap_plot(tab: BrowserTab, name: Str) {
  at = on_screen(tab, center_of(named(name)))
  tab.finger_down(css("#board"), at.x, at.y)
  tab.finger_up()
}

// Clicks the middle of the target, and then whatever is at that spot by the time of the next click.
pub fn click_twice(tab: BrowserTab, target: Str, apart: Duration = 130ms) {
  tab.hover(target)
  for pause in [0s, apart] {
    wait(pause)
    tab.pointer_down()
    tab.pointer_up()
  }
}

// The same with a finger, which may come down a little lower the second time.
pub fn tap_twice(tab: BrowserTab, target: Str, apart: Duration = 130ms, slip: F64 = 0.0) {
  tab.focus(target)
  box = tab.bounding_box(target)
  middle = Point { x: box.x + box.width / 2.0, y: box.y + box.height / 2.0 }
  tap_window(tab, middle)
  wait(apart)
  tap_window(tab, middle.moved(0.0, slip))
}

fn tap_window(tab: BrowserTab, at: Point) {
  top = css(if tab.count(css("dialog")) > 0 { "dialog" } else { "html" })
  corner = tab.bounding_box(top)
  tab.finger_down(top, at.x - corner.x, at.y - corner.y)
  tab.finger_up()
}

pub fn hold_key(tab: BrowserTab, key: Str) {
  tab.key_down(key)
  for _ in 0..3 { tab.key_repeat(key) }
  tab.key_up(key)
}

pub fn pick(tab: BrowserTab, title: Str) { tab.click(css(".tile b", text: title)) }

pub fn bury(tab: BrowserTab, seeds: [Planting]) {
  for planting in seeds {
    pick(tab, planting.seed.title)
    click_plot(tab, plot_name(planting.plot))
  }
}

// Buries your first seed against an opponent, in a desert that the test hasn't seen. A click may
// hit a rock, so this tries three plots. Once one has taken the seed, the rest come out of turn.
pub fn bury_in_new_desert(tab: BrowserTab) {
  for name in ["D4", "D5", "A1"] { click_plot(tab, name) }
}

pub fn call_the_shower(tab: BrowserTab) {
  tab.click("Call the shower")
  tab.click("Let it rain")
}

pub fn text_of(tab: BrowserTab, selector: Str) -> Text { tab.texts(css(selector)).join(" | ") }

fn text_starting(tab: BrowserTab, selector: Str, start: Str) -> Text {
  tab.texts(css(selector)).first_where(text => text.starts_with(start))
    else panic("nothing there starts so")
}

// The bold words in one pan of the scales. `choice` is "Plant on" or "Call".
pub fn pan_title(tab: BrowserTab, choice: Str) -> Text { text_starting(tab, ".pan b", choice) }

// All that the pan says.
pub fn pan_text(tab: BrowserTab, choice: Str) -> Text { text_starting(tab, ".pan", choice) }

// The counts beside this opponent's name, while New game is open.
pub fn record_against(tab: BrowserTab, rival: Opponent) -> Text {
  text_starting(tab, ".rivals span", rival.title)[rival.title.size..].trim()
}

pub fn color_at(tab: BrowserTab, point: Point) -> TestColor {
  at = on_screen(tab, point)
  tab.color_at(css("#board"), at.x, at.y)
}

pub type Paint = marigold | violet | water | other

pub fn paint_at(tab: BrowserTab, point: Point) -> Paint {
  TestColor { r, g, b, .. } = color_at(tab, point)
  if r > 200 and b < 80 { return :marigold }
  if b > g + 70 { return :violet }
  if b > r + 30 { :water } else { :other }
}

pub fn marker_on(tab: BrowserTab, name: Str) -> Paint {
  paint_at(tab, seed_spot(named(name)).moved(-16.0, 1.0))
}

// In the sprinkle, marigold's ironwood drinks 1, 5 and 11 drops for 34 points, and the poppy on
// sand drinks 1 and 4. Violet's lily in the shade drinks 3 for 15, and the poppy drinks 1, 7 and 6.
// The other lilies have no shade, and marigold has 25 for the call.
pub fn start_shower() -> BrowserTab {
  tab = open_game(the_six())
  call_the_shower(tab)
  bury(tab, dry_ironwoods())
  tab
}
