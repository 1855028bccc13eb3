import test_tabs { css, open_tab, wait }
import ./helpers { canvas, open_game, open_save, sign, throw }
import ./rules/positions { birdie, on_tee }

with test_tabs

test "the first hole has sky above and grass below" {
  tab = open_tab("/")
  wait(1s)
  sky = tab.color_at(canvas, 560.0, 5.0)
  grass = tab.color_at(canvas, 400.0, 450.0)
  expect sky.b > sky.r and grass.g > grass.r > grass.b
}

test "README.md's first throw goes as it says, with any box" {
  tab = open_save(`{"seed":` + each("0", "7", "999999999") + `,"moves":[]}`)
  expect tab.texts(css(".sign h2")) == ["Hole 1 First Light"] and sign(tab) == ["3", "0", "56 m"]
  tab.press("space")
  wait(8s)
  expect tab.count(css(".sketch")) == 1 and tab.texts(css(".page li b")) == ["70%, flat"]
}

test "a throw counts only once it has landed, and the controls wait for it" {
  tab = open_game([])
  tab.click("Throw")
  wait(1s)
  expect sign(tab) == ["3", "0", "56 m"]
  expect tab.is_disabled("Throw") and tab.is_disabled("Power")
  wait(6s)
  expect sign(tab)[1] == "1" and not tab.is_disabled("Throw")
}

test "a throw into the pond costs two strokes, and the next is from the water's edge" {
  tab = open_game(on_tee(3))
  expect tab.count(css(".track")) == 0
  tab.type("Power", "50")
  throw(tab)
  expect tab.is_visible("Splash! One penalty stroke. Play on from the last dry point.")
  expect sign(tab)[1] == "2"

  // The pond's main pool has a radius of 12 m, round (1, 36).
  x = tab.attribute(css(".lie"), "cx")?.to_float() else 0.0
  y = tab.attribute(css(".lie"), "cy")?.to_float() else 0.0
  expect 12.0 <= (x - 1.0).hypot(y + 36.0) < 12.015 and -y < 36.0
}

test "on a phone, the bag and the button that trades are on the screen" {
  tab = open_game(birdie)
  tab.resize(390, 800)
  discs = tab.bounding_box(css(".bag"))
  expect discs.y + discs.height <= 800.0 and not tab.overflows_horizontally(css("html"))
  tab.click("Open the lost box")
  button = tab.bounding_box(css("dialog footer button"))
  expect button.y + button.height <= 800.0
}

test "random clicks, keys and reloads leave three discs in the bag" {
  set_time_limit(120s)
  tab = open_game(birdie)
  tab.run_random_steps(40)
  tab.visit("/")
  expect tab.count(css(".bag button")) == 3
}
