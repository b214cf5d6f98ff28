import test_tabs { BrowserTab, TestColor, css }
import ./paint/layout { center_of, name_spot }
import ./rules/helpers { ironwood, lily, named, poppy }
import ./steps {
  click_plot, marker_on, on_screen, open_game, pick, point_at_plot, tap_plot, text_of,
}

with test_tabs

test "two gardeners take turns, and the game outlasts a reload" {
  tab = open_game([])
  click_plot(tab, "D5")
  expect text_of(tab, ".headline") == "Violet’s turn"
  pick(tab, "Ironwood")
  click_plot(tab, "A1")
  tab.reload()
  expect ["D5", "A1", "A2"].map(name => marker_on(tab, name)) == [:marigold, :violet, :other]
  expect text_of(tab, ".pouch span") == "Poppy ×3 | Ghost lily ×3 | Ironwood ×3"
  click_plot(tab, "G6")
  expect text_of(tab, ".pouch span") == "Poppy ×4 | Ghost lily ×3 | Ironwood ×2"
}

test "a click on a rock or a seed says why not, and costs no turn" {
  tab = open_game([poppy("D5")])
  click_plot(tab, "B1")
  expect tab.is_visible("Nothing grows on a rock.")
  click_plot(tab, "D5")
  expect tab.is_visible("That plot already has a seed.")
  expect text_of(tab, ".headline") == "Violet’s turn"
}

test "when a kind runs out, the hand takes another" {
  tab = open_game([lily("A1"), lily("A2"), lily("A3"), lily("A4"), lily("A5")])
  pick(tab, "Ghost lily")
  expect text_of(tab, ".habit").starts_with("Needs shade.")
  click_plot(tab, "A6")
  expect text_of(tab, ".pouch [aria-pressed=true] b") == "Poppy"
  expect text_of(tab, ".pouch :disabled b") == "Ghost lily"
}

test "a saved game that breaks the rules is set aside" {
  tab = open_game([poppy("A1"), poppy("A2")])
  saved = tab.stored(:local, "game") else panic("it was just stored")
  tab.store(:local, "game", saved.replace(`"plot":1`, `"plot":0`))
  tab.reload()
  expect marker_on(tab, "A1") == :other
  expect text_of(tab, ".news").starts_with("Your saved game couldn’t be read")
  click_plot(tab, "A1")
  expect marker_on(tab, "A1") == :marigold
}

test "a right click, or a press that slides off its plot, buries nothing" {
  tab = open_game([])
  tab.right_click(css("#board"))
  point_at_plot(tab, "D5")
  tab.pointer_down()
  point_at_plot(tab, "D6")
  tab.pointer_up()
  expect text_of(tab, ".headline") == "Marigold’s turn"
}

test "on a phone, the first tap on a plot tries the seed and the second buries it" {
  tab = open_game([], is_phone: true)
  expect not tab.overflows_horizontally(css("html"))
  tap_plot(tab, "D5")
  tap_plot(tab, "A1")
  expect tab.has_text(css(".caption"), "Marigold +3, Violet +0. Tap it again to bury.")
  tap_plot(tab, "A1")
  expect text_of(tab, ".news") == "Marigold buried a poppy at A1."
}

test "the first tap of a new game only tries a seed, even where the last game was last tapped" {
  tab = open_game([], is_phone: true)
  for _ in 0..2 { tap_plot(tab, "D5") }
  tab.tap("New game")
  tab.tap("Start")
  tap_plot(tab, "D5")
  expect text_of(tab, ".headline") == "Marigold’s turn"
  expect tab.has_text(css(".caption"), "Tap it again to bury.")
}

test "a seed can be buried with the keys" {
  tab = open_game([])
  for key in ["enter", "right", "right", "up", "enter"] { tab.press_in(css("#board"), key) }
  expect text_of(tab, ".news") == "Marigold buried a poppy at C5."
}

test "Escape puts the seed away, and Space buries only one that's being tried" {
  tab = open_game([])
  tab.press_in(css("#board"), "right")
  expect text_of(tab, ".caption").starts_with("D5 ")
  tab.press("escape")
  expect text_of(tab, ".caption").starts_with("Drops show")
  tab.press("space")
  expect tab.is_visible("bursts in 16 seeds")
  for key in ["right", "space"] { tab.press(key) }
  expect text_of(tab, ".news") == "Marigold buried a poppy at D5."
}

test "a touch that turns into a scroll buries nothing" {
  tab = open_game([], is_phone: true)
  tap_plot(tab, "D5")
  at = on_screen(tab, center_of(named("D5")))
  tab.finger_down(css("#board"), at.x, at.y)
  tab.cancel_touch()
  expect text_of(tab, ".headline") == "Marigold’s turn"
}

// The nine rows of pixels that a phone has for the middle of a plot's name, from its foot upward.
fn rows_of_name(tab: BrowserTab, name: Str) -> List<List<TestColor>> {
  foot = on_screen(tab, name_spot(named(name)))
  List.filled_by(9, up => {
    List.filled_by(9, across => {
      tab.color_at(css("#board"), foot.x + F64(across - 5), foot.y - F64(up))
    })
  })
}

test "on a phone, a name on the wash is dark and tall, and the deepest hole doesn't touch it" {
  set_time_limit(120s)
  tab = open_game([], is_phone: true)
  bare = rows_of_name(tab, "E4")
  expect bare.count(row => row.any(pixel => pixel.r < 80)) >= 7
  tab.close()

  sown = open_game([ironwood("E4"), lily("A1")], is_phone: true)
  expect marker_on(sown, "E4") == :marigold and rows_of_name(sown, "E4") == bare
}
