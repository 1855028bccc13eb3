import test_tabs { BrowserTab, css }
import ./helpers { open_game, settings, sign }

with test_tabs

const canvas = css("canvas")

// Pulls a tenth of the way across to the left, and back by half of a full pull.
fn start_pull() -> BrowserTab {
  tab = open_game([])
  box = tab.bounding_box(canvas)
  tab.point_at(canvas, 400.0, 300.0)
  tab.pointer_down()
  tab.point_at(canvas, 400.0 - box.width / 10.0, 328.0 + box.height * 0.14)
  expect settings(tab) == ["7° right", "50%", "flat"]
  tab
}

test "pulling back and letting go throws" {
  tab = start_pull()
  expect tab.is_visible("Let go to throw at 50%.")
  tab.pointer_up()
  tab.click("Skip ahead")
  expect tab.texts(css(".page li b")) == ["50%, flat"]
}

test "easing off again throws nothing, and neither does Escape" {
  tab = start_pull()
  if each(true, false) { tab.press("escape") } else { tab.point_at(canvas, 400.0, 310.0) }
  tab.pointer_up()
  expect settings(tab) == ["at the basket", "70%", "flat"] and not tab.is_disabled("Throw")
}

test "a throw by the keyboard in mid-drag isn't followed by a second" {
  tab = start_pull()
  tab.press("space")
  tab.press("escape")
  tab.pointer_up()
  expect sign(tab)[1] == "1" and not tab.is_disabled("Throw")
}

test "a second finger neither moves the throw nor lets it go" {
  tab = open_game([])
  tab.finger_down(canvas, 400.0, 200.0)
  tab.finger_move(canvas, 400.0, 600.0)
  tab.finger_down(canvas, 200.0, 300.0, finger: 2)
  tab.finger_move(canvas, 100.0, 350.0, finger: 2)
  tab.finger_up(finger: 2)
  expect settings(tab) == ["at the basket", "100%", "flat"] and not tab.is_disabled("Throw")
  tab.finger_up()
  expect tab.is_visible("Skip ahead")
}
