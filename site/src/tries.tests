// Going to the meadow, throwing there and coming back.
import test_tabs { css, wait }
import ./helpers {
  canvas, caption, choose, click_each, open_box_after, settings, sign, throw, tries_left,
}
import ./rules/positions { birdie, par_with_a_splash, try_of }

with test_tabs

const back = "Back to the lost box"

test "a try is told and noted, and leaves the hole, the bag and the offers as they were" {
  tab = open_box_after(birdie)
  expect tries_left(tab) == "3 tries left"
  tab.click("Try Toffee Crown")
  expect settings(tab) == ["straight ahead", "80%", "flat"] and sign(tab) == ["Toffee Crown", "3"]
  expect tab.count(css("dialog, .map, .result")) == 0

  tab.click("Throw")
  wait(1s)
  expect tab.count(css(".sketch")) == 0 and not tab.is_visible(back)
  wait(5s)
  expect caption(tab) == ["Toffee Crown: 65 m, ended 3 m left."] and tab.is_disabled("Throw")
  expect tab.texts(css(".page li")) == ["80%, flat try 65 m, ended 3 m left"]

  tab.click(back)
  expect tries_left(tab) == "2 tries left"
  expect tab.texts(css(".taken .pocket:nth-child(2) .summary"))
    == ["Longest: 65 m at 80%. It banked left, then faded right."]
  expect tab.texts(css(".given .disc-card b")) == ["Lemon Rocket", "Cherry Fish", "Lilac Wren"]
  expect tab.texts(css(".taken .disc-card b")) == ["Blush Bolt", "Toffee Crown", "Sky Turtle"]

  tab.click("Close")
  expect sign(tab) == ["3", "2", "0 m"] and tab.count(css(".track")) == 2
  expect tab.texts(css(".page h2")) == ["Lemon Rocket"] and tab.is_disabled("Throw")
}

test "a reload doesn't give back the last try, though it's still in the air" {
  tab = open_box_after(birdie + [try_of("Toffee Crown")])
  tab.click("Try Cherry Fish")
  tab.type("Power", "100")
  tab.type("Tilt", "-10")
  throw(tab)
  expect caption(tab) == ["Cherry Fish: 82 m, ended 12 m left."]
  tab.click(back)
  expect tries_left(tab) == "1 try left"

  tab.click("Try Lemon Rocket")
  expect settings(tab) == ["straight ahead", "80%", "flat"]
  tab.type("Power", "70")
  tab.type("Aim", "-90")
  tab.click("Throw")
  tab.reload()
  expect tab.texts(css(".page li:is(:first-child, :last-child)"))
    == ["70%, flat try 55 m, ended 16 m left", "70%, flat 55 m, ended 16 m left"]
  expect tab.is_disabled("Throw")
  tab.click("Open the lost box")
  expect tries_left(tab) == "0 tries left" and tab.count(css("dialog .sketch")) == 5
  expect tab.count(css(".pocket button:disabled")) == 6
}

test "two throws and a penalty earn two tries" {
  tab = open_box_after(par_with_a_splash)
  expect tries_left(tab) == "2 tries left"
}

test "going back spends nothing, and the picked discs stay picked" {
  tab = open_box_after(birdie)
  choose(tab, "Lemon Rocket", "Blush Bolt")
  click_each(tab, ["Try Blush Bolt", back])
  expect tries_left(tab) == "3 tries left"
  tab.click("Try Blush Bolt")
  throw(tab)
  tab.click(back)
  expect tab.is_checked("Choose Lemon Rocket") and tab.is_checked("Choose Blush Bolt")

  // The two unused tries lapse.
  tab.click("Trade Lemon Rocket for Blush Bolt")
  expect sign(tab) == ["3", "0", "69 m"] and settings(tab)[0] == "at the basket"
  expect not tab.screen().lower_ascii().contains("tries")
}

test "a try can be made by keys, which can't change the disc or throw twice" {
  tab = open_box_after(birdie)
  tab.press_in("Try Sky Turtle", "enter")
  for key in ["2", "left", "up", "d"] { tab.press(key) }
  expect settings(tab) == ["1° left", "81%", "2° right"] and tab.is_disabled("Cherry Fish")
  for key in ["space", "space", "escape"] { tab.press(key) }
  expect sign(tab) == ["Sky Turtle", "2"] and tab.is_focused(back)
  tab.press("space")
  expect tries_left(tab) == "2 tries left" and tab.is_focused(css(".taken .pocket:last-child"))
}

test "a try can be made by a drag, even after one that was left unfinished" {
  tab = open_box_after(birdie)
  for is_left in [true, false] {
    tab.click("Try Sky Turtle")
    tab.point_at(canvas, 400.0, 200.0)
    tab.pointer_down()
    tab.point_at(canvas, 400.0, 329.0)
    expect caption(tab) == ["Let go to throw at 50%."]
    if is_left { tab.press_in(back, "enter") }
    tab.pointer_up()
  }

  tab.click("Skip ahead")
  expect sign(tab) == ["Sky Turtle", "2"] and tab.texts(css(".page li b")) == ["50%, flat"]
}

test "the same disc can be tried again, along the tracing of its last try" {
  tab = open_box_after(birdie + [try_of("Toffee Crown")])
  tab.click("Try Toffee Crown")
  expect tab.is_visible("The dotted line on the grass traces your throw at 80%, flat.")
  throw(tab)
  expect tab.texts(css(".page li span")) == ["65 m, ended 3 m left", "65 m, ended 3 m left"]
}
