import test_tabs { css }
import ../helpers { numbers_in, open_game, throw }
import ../rules/physics { Release }
import ../rules/positions { on_tee }

with test_tabs

test "the map shows where the disc went, and where the player now stands" {
  tab = open_game([])
  expect tab.count(css(".track")) == 0
  throw(tab)
  expect (tab.attribute(css(".track"), "points") else "").ends_with(" -18.91,-51.59")
  expect tab.attribute(css(".lie"), "cx") == "-18.91"
    and tab.attribute(css(".lie"), "cy") == "-51.59"
}

test "a click on the map aims there" {
  tab = open_game([])

  // This is 31° right of straight ahead, and the basket is 3° left of it.
  tab.point_at(css(".map"), 17.0, -28.0)
  tab.pointer_down()
  tab.pointer_up()
  expect tab.value("Aim") == "34"
}

test "the map has each of Heron Pond's pools, in its place and at its size" {
  tab = open_game(on_tee(3))
  pools = List.filled_by(tab.count(css(".water")), i => {
    pool = css(".water:nth-of-type({i + 1})")
    ["cx", "cy", "r"].map(name => tab.attribute(pool, name) else "").join(" ")
  })

  expect pools == ["1 -36 12", "12 -44 9", "-8 -29 7", "17 -55 6"]
}

test "a throw follows the line that was traced for it on the map" {
  tab = open_game([:throw(1, Release { aim: -10, power: 35, tilt: 20 })])
  tab.click(css(".page li button"))
  tab.type("Aim", "-8")
  traced = numbers_in(tab.attribute(css(".tracing"), "points"))
  throw(tab)
  flown = numbers_in(tab.attribute(css(".track + .track"), "points"))
  expect traced.size == flown.size > 50
  for i, number in flown { expect (traced[i] - number).abs() < 0.025 }
}
