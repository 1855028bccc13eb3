import test_tabs { BrowserTab, css }
import ./helpers { canvas, open_box_after, open_game, settings, sign, tries_left }
import ./rules/positions { birdie, birdie_drive }

with test_tabs

// Pulls a tenth of the way across to the left, and back by half of a full pull.
fn start_pull() -> BrowserTab {
  tab = open_game([])
  box = tab.bounding_box(canvas)
  tab.point_at(canvas, 400.0, 300.0)
  tab.pointer_down()
  tab.point_at(canvas, 400.0 - box.width / 10.0, 328.0 + box.height * 0.14)
  expect settings(tab) == ["7° right", "50%", "flat"]
  tab
}

test "pulling back and letting go throws" {
  tab = start_pull()
  expect tab.is_visible("Let go to throw at 50%.")
  tab.pointer_up()
  tab.click("Skip ahead")
  expect tab.texts(css(".page li b")) == ["50%, flat"]
}

test "easing off again throws nothing, and neither does Escape" {
  tab = start_pull()
  if each(true, false) { tab.press("escape") } else { tab.point_at(canvas, 400.0, 310.0) }
  tab.pointer_up()
  expect settings(tab) == ["at the basket", "70%", "flat"] and not tab.is_disabled("Throw")
}

test "a throw by the keyboard in mid-drag isn't followed by a second" {
  tab = start_pull()
  tab.press("space")
  tab.press("escape")
  tab.pointer_up()
  expect sign(tab)[1] == "1" and not tab.is_disabled("Throw")
}

fn spread_two_fingers(tab: BrowserTab) {
  tab.finger_down(canvas, 200.0, 300.0)
  tab.finger_down(canvas, 200.0, 250.0, finger: 2)
  tab.finger_move(canvas, 200.0, 360.0)
  tab.finger_move(canvas, 200.0, 190.0, finger: 2)
  for finger in each([1, 2], [2, 1]) { tab.finger_up(finger: finger) }
}

fn expect_untouched(tab: BrowserTab) {
  expect not tab.is_disabled("Throw") and sign(tab)[1] == "0" and tab.count(css(".page li")) == 0
  expect settings(tab) == ["at the basket", "70%", "flat"]
}

test "a pinch on the course throws nothing, and one finger then throws as usual" {
  tab = open_game([])
  tab.resize(390, 800)
  spread_two_fingers(tab)
  expect_untouched(tab)

  tab.finger_down(canvas, 200.0, 300.0)
  tab.finger_move(canvas, 200.0, 360.0)
  tab.finger_up()
  tab.click("Skip ahead")
  expect tab.texts(css(".page li b")) == ["21%, flat"]
}

test "a pinch on the meadow spends no try" {
  tab = open_box_after(birdie)
  tab.resize(390, 800)
  tab.click("Try Sky Turtle")
  spread_two_fingers(tab)
  expect not tab.is_disabled("Throw") and settings(tab) == ["straight ahead", "80%", "flat"]
  tab.click("Back to the lost box")
  expect tries_left(tab) == "3 tries left"
}

test "a second finger cancels a full pull, and no drag starts until every finger has lifted" {
  tab = open_game([])
  tab.finger_down(canvas, 400.0, 200.0)
  tab.finger_move(canvas, 300.0, 500.0)
  expect settings(tab) == ["8° right", "100%", "flat"]
  tab.finger_down(canvas, 200.0, 300.0, finger: 2)
  expect_untouched(tab)
  tab.finger_up(finger: 2)
  tab.finger_move(canvas, 300.0, 600.0)
  tab.finger_down(canvas, 200.0, 300.0, finger: 2)
  tab.finger_move(canvas, 200.0, 450.0, finger: 2)
  for finger in each([1, 2], [2, 1]) { tab.finger_up(finger: finger) }
  expect_untouched(tab)
}

// Where a finger of a pinch can land. The map's point is in meters.
const landings: List<(Text, F64, F64)> = [
  (canvas, 100.0, 150.0),
  (css(".map"), 10.0, -20.0),
  ("Mulligan", 20.0, 20.0),
  ("Throw", 30.0, 20.0),
  (css(".controls"), 5.0, 5.0),
]

test "wherever two fingers land, and whichever lifts first, they spend and change nothing" {
  set_time_limit(120s)
  tab = open_game([birdie_drive])
  tab.resize(390, 600)
  before = tab.screen()
  (first, second) = (landings[each(0..landings.size)], landings[0])
  for (one, other) in [(first, second), (second, first)] {
    for lifted in [1, 2] {
      tab.finger_down(one.0, one.1, one.2)
      tab.finger_down(other.0, other.1 + 9.0, other.2, finger: 2)
      tab.finger_move(canvas, 80.0, 250.0, finger: if one.0 == canvas { 1 } else { 2 })
      tab.finger_up(finger: lifted)

      // With the other still down, this finger can't start a drag.
      tab.finger_down(canvas, 170.0, 150.0, finger: lifted)
      tab.finger_move(canvas, 170.0, 250.0, finger: lifted)
      for finger in [lifted, 3 - lifted] { tab.finger_up(finger: finger) }
      expect tab.screen() == before
    }
  }
}

test "after a pinch, a tap on the map aims again" {
  tab = open_game([])
  spread_two_fingers(tab)
  tab.finger_down(css(".map"), 10.0, -20.0)
  tab.finger_up()
  expect settings(tab)[0].ends_with("° right")
}
