import test_tabs { css, open_tab, role, wait }
import ./helpers { canvas, open_another_tab, open_box_after, open_game, sign, throw }
import ./rules/positions { birdie, on_tee }

with test_tabs

test "the first hole has sky above and grass below" {
  tab = open_tab("/")
  wait(1s)
  sky = tab.color_at(canvas, 560.0, 5.0)
  grass = tab.color_at(canvas, 400.0, 450.0)
  expect sky.b > sky.r and grass.g > grass.r > grass.b
}

test "a throw counts only once it has landed, and the controls wait for it" {
  tab = open_game([])
  tab.click("Throw")
  wait(1s)
  expect sign(tab) == ["3", "0", "56 m"]
  expect tab.is_disabled("Throw") and tab.is_disabled("Power")
  wait(6s)
  expect sign(tab)[1] == "1" and not tab.is_disabled("Throw")
}

test "a reload in mid-flight doesn't take the throw back" {
  tab = open_game([])
  tab.click("Throw")
  tab.reload()
  expect sign(tab) == ["3", "1", "17 m"]
}

test "two tabs share one game, even when one throws while the other's disc is in the air" {
  first = open_game([])
  second = open_another_tab()
  first.click("Throw")
  throw(second)
  expect sign(second)[1] == "2" and sign(first) == sign(second)
  expect not first.is_visible("Skip ahead")
}

test "a save that can't be read gives a new game" {
  tab = open_game([])
  throw(tab)
  tab.store(:unsent, "journal", `{"seed":1,"moves":[{"throw":[99,{"power":500}]}]}`)
  tab.reload()
  expect sign(tab) == ["3", "0", "56 m"]
}

test "play goes on when nothing can be saved" {
  tab = open_game([])
  tab.set_storage_full(true)
  throw(tab)
  throw(tab)
  expect sign(tab)[1] == "2"
}

test "the notice of a failed save never covers Throw, and Space throws once it's dismissed" {
  set_time_limit(120s)
  (width, height, buttons): (Int, Int, List<Text>) = each(
    (
      1280,
      800,
      ["Try Sky Turtle", "Throw", "Skip ahead", "Back to the lost box", "Try Sky Turtle"],
    ),
    (390, 800, ["Choose Lilac Wren", "Choose Sky Turtle", "Trade Lilac Wren for Sky Turtle"]),
    (
      700,
      500,
      [
        "Choose Lilac Wren",
        "Choose Sky Turtle",
        "Trade Lilac Wren for Sky Turtle",
        "Throw",
        "Skip ahead",
      ],
    ),
  )
  tab = open_box_after(birdie)
  tab.resize(width, height)
  tab.set_storage_full(true)
  for button in buttons { tab.click(button) }
  expect tab.has_text(css(".notices"), "couldn't be saved")
  (notice, button) = (tab.bounding_box(role(:alert)), tab.bounding_box("Throw"))
  expect notice.y >= 0.0 and not notice.overlaps(button) and button.y + button.height <= F64(height)

  tab.click("Dismiss")
  tab.press("space")
  expect tab.is_visible("Skip ahead")
}

test "a throw into the pond costs two strokes, and the next is from the water's edge" {
  tab = open_game(on_tee(3))
  expect tab.count(css(".track")) == 0
  tab.type("Power", "50")
  throw(tab)
  expect tab.is_visible("Splash! One penalty stroke. Play on from the last dry point.")
  expect sign(tab)[1] == "2"

  // The pond's main pool has a radius of 12 m, round (1, 36).
  x = tab.attribute(css(".lie"), "cx")?.to_float() else 0.0
  y = tab.attribute(css(".lie"), "cy")?.to_float() else 0.0
  expect 12.0 <= (x - 1.0).hypot(y + 36.0) < 12.015 and -y < 36.0
}

test "on a phone, the bag and the button that trades are on the screen" {
  tab = open_game(birdie)
  tab.resize(390, 800)
  discs = tab.bounding_box(css(".bag"))
  expect discs.y + discs.height <= 800.0 and not tab.overflows_horizontally(css("html"))
  tab.click("Open the lost box")
  button = tab.bounding_box(css("dialog footer button"))
  expect button.y + button.height <= 800.0
}

test "random clicks, keys and reloads leave three discs in the bag" {
  set_time_limit(120s)
  tab = open_game(birdie)
  tab.run_random_steps(40)
  tab.visit("/")
  expect tab.count(css(".bag button")) == 3
}
