import json
import test_tabs { BoundingBox, BrowserTab, css, open_blank_tab }
import ./rules/journal { Journal, Move }

// Opens the page on the box with seed 1, after these moves. They're stored as an earlier release
// would have, since a test can't reach :unsent before the page has loaded.
pub fn open_game(moves: List<Move>) -> BrowserTab {
  tab = open_blank_tab()
  tab.set_frame_rate(4)
  tab.store(:local, "journal", json.encode(Journal { seed: 1, moves }))
  tab.visit("/")
  tab
}

// The par, the strokes and the distance to go.
pub fn sign(tab: BrowserTab) -> List<Text> { tab.texts(css(".sign dd:not(.standing)")) }

// The aim, the power and the tilt.
pub fn settings(tab: BrowserTab) -> List<Text> { tab.texts(css(".dial b")) }

pub fn throw(tab: BrowserTab) {
  tab.click("Throw")
  tab.click("Skip ahead")
}

// Presses the mouse on a button, slides off it, and lets go.
pub fn give_up_press(tab: BrowserTab, button: Str, onto: Str = css("canvas")) {
  tab.hover(button)
  tab.pointer_down()
  tab.point_at(onto, 400.0, 10.0)
  tab.pointer_up()
}

// Opens the page after these moves, which end at a basket, and then opens the lost box.
pub fn open_box_after(moves: List<Move>) -> BrowserTab {
  tab = open_game(moves)
  tab.click("Open the lost box")
  tab
}

pub fn tries_left(tab: BrowserTab) -> Text { tab.texts(css(".tries")).join(" and ") }

pub fn is_inside(inner: BoundingBox, outer: BoundingBox) -> Bool {
  outer.x - 1.0 <= inner.x
    and inner.x + inner.width <= outer.x + outer.width + 1.0
    and outer.y - 1.0 <= inner.y
    and inner.y + inner.height <= outer.y + outer.height + 1.0
}
