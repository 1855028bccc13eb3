import json
import test_tabs { BoundingBox, BrowserTab, css, open_blank_tab }
import ./rules/disc { DiscId, disc_count }
import ./rules/game { Game }
import ./rules/journal { Journal, Move }
import ./rules/physics { Release }

// Opens the page on the box with seed 1, after these moves. They're stored as an earlier release
// would have, since a test can't reach :unsent before the page has loaded.
pub fn open_game(moves: List<Move>) -> BrowserTab {
  tab = open_blank_tab()
  tab.set_frame_rate(4)
  tab.store(:local, "journal", json.encode(Journal { seed: 1, moves }))
  tab.visit("/")
  tab
}

// The game that `open_game` should be showing.
pub fn game_after(moves: List<Move>) -> Game {
  var journal = Journal { seed: 1, moves }
  journal.replay()
}

// The par, the strokes and the distance to go.
pub fn sign(tab: BrowserTab) -> List<Text> { tab.texts(css(".sign dd:not(.standing)")) }

// The aim, the power and the tilt.
pub fn settings(tab: BrowserTab) -> List<Text> { tab.texts(css(".dial b")) }

pub fn throw(tab: BrowserTab) {
  tab.click("Throw")
  tab.click("Skip ahead")
}

// Presses the mouse on a button, slides off it, and lets go.
pub fn give_up_press(tab: BrowserTab, button: Str, onto: Str = css("canvas")) {
  tab.hover(button)
  tab.pointer_down()
  tab.point_at(onto, 400.0, 10.0)
  tab.pointer_up()
}

// Opens the page after these moves, which end at a basket, and then opens the lost box.
pub fn open_box_after(moves: List<Move>) -> BrowserTab {
  tab = open_game(moves)
  tab.click("Open the lost box")
  tab
}

pub fn tries_left(tab: BrowserTab) -> Text { tab.texts(css(".tries")).join(" and ") }

pub fn is_inside(inner: BoundingBox, outer: BoundingBox) -> Bool {
  outer.x - 1.0 <= inner.x
    and inner.x + inner.width <= outer.x + outer.width + 1.0
    and outer.y - 1.0 <= inner.y
    and inner.y + inner.height <= outer.y + outer.height + 1.0
}

// These leave a putt of two meters on the first hole.
pub const to_the_green: List<Move> = [
  :throw(0, Release { power: 70 }),
  :throw(0, Release { power: 35, tilt: 20 }),
]

// The first hole in two, with Lemon Rocket. Then Blush Bolt, Toffee Crown and Sky Turtle are on
// offer.
pub const birdie: List<Move> = [
  :throw(0, Release { aim: 20, power: 70 }),
  :throw(0, Release { power: 6 }),
]

// The disc that has this name, in the box with seed 1.
pub fn disc_named(name: Str) -> DiscId {
  game = Game(1)
  for disc in 0..disc_count {
    if game.looks(disc).name() == name { return disc }
  }

  panic("no disc has that name")
}

pub fn try_of(name: Str) -> Move { :try_out(disc_named(name), Release { power: 80 }) }
pub fn trade_of(given: Str, taken: Str) -> Move { :trade(disc_named(given), disc_named(taken)) }

// A whole round. If a change stops it from replaying, that change spoils people's saved games too.
pub const full_round: List<Move> = [
  :throw(0, Release { aim: 20, power: 70 }),
  :throw(0, Release { power: 6 }),
  :trade(0, 9),
  :throw(9, Release { aim: 6, power: 90 }),
  :throw(9, Release { aim: -6, power: 40 }),
  :trade(9, 15),
  :throw(15, Release { power: 80 }),
  :throw(15, Release { power: 12 }),
  :trade(15, 10),
  :throw(10, Release { aim: -6, power: 100 }),
  :throw(10, Release { aim: -6, power: 80 }),
  :throw(10, Release { power: 12 }),
  :trade(10, 11),
  :throw(11, Release { aim: 6, power: 80 }),
  :throw(11, Release { aim: 6, power: 40 }),
  :throw(11, Release { power: 3 }),
  :trade(11, 6),
  :throw(6, Release { aim: -20, power: 100 }),
  :throw(6, Release { power: 70 }),
  :throw(6, Release { power: 3 }),
  :trade(6, 7),
  :throw(7, Release { power: 90 }),
  :throw(7, Release { power: 9 }),
  :trade(7, 3),
  :throw(3, Release { aim: 6, power: 70 }),
  :throw(3, Release { aim: 6, power: 18 }),
  :trade(3, 9),
  :throw(9, Release { aim: 6, power: 100 }),
  :throw(9, Release { aim: -20, power: 90 }),
  :throw(9, Release { aim: 6, power: 80 }),
  :throw(9, Release { aim: -6, power: 27 }),
  :trade(9, 13),
]
