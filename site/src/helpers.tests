import json
import test_tabs { BrowserTab, css, open_blank_tab }
import ./rules/journal { Journal, Move }
import ./rules/physics { Release }

// Opens the page on the box with seed 1, after these moves.
pub fn open_game(moves: List<Move>) -> BrowserTab {
  tab = open_blank_tab()
  tab.set_frame_rate(4)
  tab.store(:local, "journal", json.encode(Journal { seed: 1, moves }))
  tab.visit("/")
  tab
}

// The par, the strokes and the distance to go.
pub fn sign(tab: BrowserTab) -> List<Text> { tab.texts(css(".sign dd")) }

// The aim, the power and the tilt.
pub fn settings(tab: BrowserTab) -> List<Text> { tab.texts(css(".dial b")) }

pub fn throw(tab: BrowserTab) {
  tab.click("Throw")
  tab.click("Skip ahead")
}

// These leave a putt of two meters on the first hole.
pub const to_the_green: List<Move> = [
  :throw(0, Release { power: 70 }),
  :throw(0, Release { power: 35, tilt: 20 }),
]
