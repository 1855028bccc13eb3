// Ways to open the page, to read it and to play on it.
import json
import test_tabs { BoundingBox, BrowserTab, css, open_blank_tab, open_tab }
import ./rules/game { Game }
import ./rules/journal { Journal, Move }
import ./rules/physics { Aim, Power, Release }
import ./rules/words { result_of }

pub const canvas = css("canvas")

// Every frame has to be painted, so more would only slow the tests.
const frames_per_second = 4

// The save is stored as an earlier release would have, since a test can't reach :unsent before the
// page has loaded.
pub fn open_save(text: Str) -> BrowserTab {
  tab = open_blank_tab()
  tab.set_frame_rate(frames_per_second)
  tab.store(:local, "journal", text)
  tab.visit("/")
  tab
}

// Opens the page on the box with seed 1, after these moves.
pub fn open_game(moves: List<Move>) -> BrowserTab {
  open_save(json.encode(Journal { seed: 1, moves }))
}

// Opens the page after these moves, which end at a basket, and then opens the lost box.
pub fn open_box_after(moves: List<Move>) -> BrowserTab {
  tab = open_game(moves)
  tab.click("Open the lost box")
  tab
}

pub fn open_another_tab() -> BrowserTab {
  tab = open_tab("/")
  tab.set_frame_rate(frames_per_second)
  tab
}

pub fn reload_with_save(tab: BrowserTab, text: Str) {
  tab.store(:unsent, "journal", text, is_heard: false)
  tab.reload()
}

// A tab doesn't hear of this if it's frozen at the time.
pub fn save_from_elsewhere(tab: BrowserTab, journal: Journal, is_heard: Bool = true) {
  tab.store(:unsent, "journal", json.encode(journal), is_heard: is_heard)
}

pub fn clear_site_data(tab: BrowserTab) {
  tab.store(:local, "journal", none)
  tab.store(:unsent, "journal", none)
}

pub fn saved_journal(tab: BrowserTab) -> Journal {
  json.decode<Journal>(tab.stored(:unsent, "journal") else "")
}

// The par, the strokes and the distance to go.
pub fn sign(tab: BrowserTab) -> List<Text> { tab.texts(css(".sign dd:not(.standing)")) }

// The aim, the power and the tilt.
pub fn settings(tab: BrowserTab) -> List<Text> { tab.texts(css(".controls .dial b")) }

pub fn caption(tab: BrowserTab) -> List<Text> { tab.texts(css(".caption p")) }
pub fn bag(tab: BrowserTab) -> List<Text> { tab.texts(css(".bag button")) }
pub fn tries_left(tab: BrowserTab) -> Text { tab.texts(css(".tries")).join(" and ") }

// The numbers in an SVG attribute, such as `points`.
pub fn numbers_in(attribute: Text?) -> List<F64> {
  (attribute else "").replace(",", " ").split(' ').list().filter_map(number => number.to_float())
}

pub fn expect_shown(tab: BrowserTab, model: Game) {
  names = model.bag.map(disc => model.looks(disc).name())
  expect bag(tab) == names and sign(tab)[1] == "{model.strokes}"
  pocket = names.find(tab.texts(css(".page h2"))[0]) else panic("the disc in hand isn't in the bag")
  noted = model.notebook.filter(flight => flight.disc == model.bag[pocket])
  expect tab.texts(css(".page li span")).reversed() == noted.map(result_of)
}

pub fn is_inside(inner: BoundingBox, outer: BoundingBox) -> Bool {
  outer.x - 1.0 <= inner.x
    and inner.x + inner.width <= outer.x + outer.width + 1.0
    and outer.y - 1.0 <= inner.y
    and inner.y + inner.height <= outer.y + outer.height + 1.0
}

pub fn click_each(tab: BrowserTab, targets: [Str]) {
  for target in targets { tab.click(target) }
}

// Presses the mouse on a button, slides off it, and lets go.
pub fn give_up_press(tab: BrowserTab, button: Str, onto: Str = canvas) {
  tab.hover(button)
  tab.pointer_down()
  tab.point_at(onto, 400.0, 10.0)
  tab.pointer_up()
}

pub fn throw(tab: BrowserTab) { click_each(tab, ["Throw", "Skip ahead"]) }

// Sets the aim and the power of this throw or try, for the disc that's in hand.
pub fn set_up(tab: BrowserTab, move: Move) {
  release = match move {
    :throw(_, release) | :try_out(_, release) => release
    else => panic("that move has no settings")
  }

  tab.type("Aim", "{release.aim}")
  tab.type("Power", "{release.power}")
}

pub fn throw_like(tab: BrowserTab, move: Move) {
  set_up(tab, move)
  throw(tab)
}

pub fn throw_at(tab: BrowserTab, aim: Aim, power: Power) {
  throw_like(tab, :throw(0, Release { aim, power }))
}

// These two start with the lost box open.
pub fn choose(tab: BrowserTab, given: Str, taken: Str) {
  click_each(tab, ["Choose {given}", "Choose {taken}"])
}

pub fn make_trade(tab: BrowserTab, given: Str, taken: Str) {
  choose(tab, given, taken)
  tab.click("Trade {given} for {taken}")
}

pub fn start_over(tab: BrowserTab) {
  click_each(tab, ["Help", "Start over with a new box", "Start over"])
}
