// Taking a throw back, on the page.
import test_tabs { BrowserTab, css }
import ./helpers {
  caption, click_each, give_up_press, make_trade, open_another_tab, open_game, reload_with_save,
  set_up, settings, sign, throw, throw_at, throw_like, tries_left,
}
import ./rules/journal { Move }
import ./rules/physics { Release }
import ./rules/positions {
  birdie, birdie_drive, birdie_putt, full_round, on_hole, splash, straight_drive, trade_of,
}

with test_tabs

const unspent = "1 left this round"
const spent = "Spent this round"

fn status(tab: BrowserTab) -> Text { tab.texts(css(".mulligan small")).join(" and ") }
fn notes(tab: BrowserTab) -> List<Text> { tab.texts(css(".page h2, .page li")) }

fn expect_drive_taken_back(tab: BrowserTab) {
  expect sign(tab) == ["3", "1", "17 m"] and status(tab) == unspent
  expect tab.count(css(".track")) == 1
  tab.click("Mulligan")
  expect sign(tab) == ["3", "0", "56 m"] and settings(tab) == ["at the basket", "70%", "flat"]
  expect caption(tab) == ["Mulligan. Throw again."] and status(tab) == spent
  expect tab.count(css(".track")) == 0
  expect notes(tab) == ["Lemon Rocket", "70%, flat 55 m, ended 16 m left"]
  traced = tab.attribute(css(".tracing"), "points") else ""
  expect traced.starts_with("0.00,") and traced.ends_with(" -18.91,-51.59")
}

test "a drive that's taken back stays in the notebook, and the hole scores without it" {
  tab = open_game([])
  throw_like(tab, straight_drive)
  expect_drive_taken_back(tab)

  throw_like(tab, birdie_drive)
  throw_like(tab, birdie_putt)
  expect tab.is_visible("2 strokes on a par 3.")
  expect tab.count(css(".track")) == 2 and tab.count(css(".page li")) == 3
  tab.click("Open the lost box")
  expect tries_left(tab) == "3 tries left"
  expect tab.count(css(".given .pocket:first-child .sketch")) == 3
}

test "only the latest throw is taken back, and its settings come back with it" {
  tab = open_game([])
  throw_like(tab, birdie_drive)
  expect sign(tab) == ["3", "1", "3 m"]
  drawn = tab.attribute(css(".track"), "points")
  throw_at(tab, 40, 20)
  expect sign(tab) == ["3", "2", "6 m"]

  tab.click("Mulligan")
  expect sign(tab) == ["3", "1", "3 m"] and settings(tab) == ["40° right", "20%", "flat"]
  expect tab.count(css(".track")) == 1 and tab.attribute(css(".track"), "points") == drawn
  expect tab.is_disabled("Mulligan")
  throw_like(tab, birdie_putt)
  expect tab.is_visible("2 strokes on a par 3.")
}

test "the thrown disc comes back to hand, and neither a reload nor a new tab gives another" {
  set_time_limit(120s)
  tab = open_game(birdie + [trade_of("Lemon Rocket", "Toffee Crown")])
  tab.click("Toffee Crown")
  throw_at(tab, 0, 80)
  expect caption(tab) == ["Caught in the branches. It went 33 m."]
  tab.click("Cherry Fish")
  tab.click("Mulligan")
  for _ in 0..2 {
    expect notes(tab) == ["Toffee Crown", "80%, flat 33 m, hit a tree"]
    expect sign(tab) == ["3", "0", "69 m"] and settings(tab) == ["at the basket", "80%", "flat"]
    expect caption(tab) == ["Mulligan. Throw again."]
    tab.click("Scores")
    expect tab.texts(css(".scorecard dd")) == ["2", "−1"]
    tab.reload()
  }

  throw(tab)
  for open in [tab, open_another_tab()] {
    expect sign(open)[1] == "1" and open.is_disabled("Mulligan") and status(open) == spent
  }
}

test "there's none on a tee, in mid-flight, at the basket or on the meadow, and none is spent" {
  set_time_limit(120s)
  tab = open_game([])
  expect tab.is_disabled("Mulligan") and status(tab) == unspent
  for move in birdie {
    set_up(tab, move)
    tab.click("Throw")
    expect tab.is_disabled("Mulligan") and status(tab) == unspent
    tab.click("Skip ahead")
  }

  expect not tab.is_visible("Mulligan")
  click_each(tab, ["Open the lost box", "Try Toffee Crown"])
  throw(tab)
  expect not tab.is_visible("Mulligan")
  tab.click("Back to the lost box")
  make_trade(tab, "Lemon Rocket", "Toffee Crown")
  expect tab.is_disabled("Mulligan") and status(tab) == unspent
  throw(tab)
  expect not tab.is_disabled("Mulligan")
}

test "a splash can't be taken back, and the player is told why" {
  tab = open_game([])
  throw_like(tab, splash)
  on_shore = sign(tab)
  expect on_shore[1] == "2" and tab.is_disabled("Mulligan")
  expect status(tab) == "1 left, not for water"
  throw_at(tab, -90, 30)
  tab.click("Mulligan")
  expect sign(tab) == on_shore and caption(tab) == ["Mulligan. Throw again."]
}

test "a mulligan taken on the first hole is still spent on the ninth" {
  tab = open_game([straight_drive, :mulligan] + on_hole(9))
  expect tab.has_text(css(".sign h2"), "9") and sign(tab)[1] == "1"
  expect tab.is_disabled("Mulligan") and status(tab) == spent
}

test "the second round has just one mulligan, whether or not the first's was taken" {
  set_time_limit(120s)
  opening: List<Move> = if each(true, false) { [straight_drive, :mulligan] } else { [] }
  tab = open_game(opening + full_round)
  expect tab.is_visible("Round 2") and status(tab) == unspent
  throw_at(tab, 0, 20)
  tab.click("Mulligan")
  expect sign(tab)[1] == "0"
  throw(tab)
  expect sign(tab)[1] == "1" and tab.is_disabled("Mulligan") and status(tab) == spent
}

test "a save from before there were mulligans has one, for the throw that it ends with" {
  tab = open_game([])
  text = `{"seed":1,"moves":[{"throw":[0,{"aim":0,"power":70,"tilt":0}]}]}`
  reload_with_save(tab, text)
  expect_drive_taken_back(tab)
  expect tab.stored(:unsent, "journal")
    == `{"seed":1,"moves":[{"throw":[0,{"aim":0,"power":70,"tilt":0}]},"mulligan"]}`
}

test "the button is on the screen, big enough for a thumb, and covers nothing" {
  set_time_limit(120s)
  (width, height) = each((390, 800), (320, 568), (800, 390), (1280, 800))

  // A splash has the longest caption.
  tab = open_game([each(straight_drive, splash)])
  tab.resize(width, height)
  (button, panel) = (tab.bounding_box("Mulligan"), tab.bounding_box(css(".mulligan")))
  expect button.width >= 44.0 and button.height >= 44.0
  expect 0.0 <= panel.x <= F64(width) - panel.width and 0.0 <= panel.y <= F64(height) - panel.height
  for other in ["Throw", css(".map"), css(".sign"), css(".caption p")] {
    expect not panel.overlaps(tab.bounding_box(other))
  }
}

test "after a mulligan, by the mouse or by Space, the keys adjust the throw and make it" {
  tab = open_game([:throw(1, Release { aim: -10, power: 35, tilt: 20 })])
  if each(true, false) { tab.click("Mulligan") } else { tab.press_in("Mulligan", "space") }
  expect sign(tab)[1] == "0" and settings(tab) == ["10° left", "35%", "20° right"]
  for key in ["up", "space", "escape"] { tab.press(key) }
  expect tab.texts(css(".page li b")) == ["36%, 20° right", "35%, 20° right"]
}

test "after a press on Mulligan that was given up, Space putts" {
  tab = open_game([birdie_drive])
  if each(false, true) { tab.focus("Mulligan") }
  give_up_press(tab, "Mulligan")
  for key in ["space", "escape"] { tab.press(key) }
  expect tab.texts(css(".page li b")) == ["10%, flat", "70%, flat"]
  expect tab.is_visible("2 strokes on a par 3.")

  tab.click("Open the lost box")
  make_trade(tab, "Lemon Rocket", "Blush Bolt")
  expect status(tab) == unspent
}

test "Tab reaches Mulligan, and Space or Enter presses it, even after a press was given up" {
  tab = open_game([birdie_drive])
  if each(false, true) { give_up_press(tab, "Mulligan") }
  tab.press("tab")
  expect tab.is_focused("Mulligan")
  tab.press(each("space", "enter"))
  expect sign(tab)[1] == "0" and status(tab) == spent
}
