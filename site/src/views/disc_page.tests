import test_tabs { css }
import ../helpers { bag, caption, open_game, settings, sign, throw, throw_at }
import ../rules/journal { Move }
import ../rules/physics { Release }
import ../rules/positions { birdie, on_tee, to_the_green, trade_of, try_of }

with test_tabs

test "a flight is noted once it has landed, and only on its own disc's page" {
  tab = open_game([])
  expect bag(tab) == ["Lemon Rocket", "Cherry Fish", "Lilac Wren"]
  tab.click("Throw")
  expect tab.count(css(".sketch")) == 0 and tab.is_disabled("Cherry Fish")
  tab.click("Skip ahead")

  // It stops at (-18.91, 51.59), and was aimed at (-3, 56). These are worked out from that.
  expect tab.texts(css(".page li b")) == ["70%, flat"]
  expect tab.texts(css(".page li span")) == ["55 m, ended 16 m left"]
  points = tab.attribute(css(".sketch .ink"), "points") else ""
  expect points.ends_with(" -16.12,-52.53")

  tab.click("Cherry Fish")
  expect tab.count(css(".sketch")) == 0 and tab.is_visible("Never thrown. Who knows?")
  throw(tab)
  expect tab.count(css(".sketch")) == 1
}

test "picking a throw from the notebook sets its power and tilt, and traces it" {
  tab = open_game(to_the_green + [Move.throw(0, Release { power: 100 })])
  expect tab.is_visible("Too hard! The chains spat it out. It went 4 m.")
  tab.type("Aim", "-5")
  tab.click(css(".page li:nth-child(2) button"))
  expect settings(tab) == ["5° left", "35%", "20° right"]
  expect tab.is_visible("The dotted line on the grass traces your throw at 35%, 20° right.")
  expect tab.count(css(".sketch.marked")) == 1

  // The throw that bounced off the chains isn't traced.
  tab.click(css(".page li:first-child button"))
  expect tab.value("Power") == "100" and tab.count(css(".sketch.marked")) == 0
}

test "a throw that the basket stopped is listed, but isn't traced" {
  tab = open_game(on_tee(9))
  tab.click("Blush Bolt")
  tab.click(css(".page li:first-child button"))
  expect tab.texts(css(".page li:first-child")) == ["40%, flat 17 m, in the basket"]
  expect tab.value("Power") == "40" and tab.count(css(".sketch.marked")) == 0
  expect tab.attribute(css(".tracing"), "points") == ""
}

test "a try is marked in its disc's list, and traced on the next hole, but is no throw there" {
  tab = open_game(birdie + [try_of("Toffee Crown"), trade_of("Lemon Rocket", "Toffee Crown")])
  expect tab.texts(css(".sign dd"))[1] == "0" and tab.count(css(".track")) == 0
  tab.click("Toffee Crown")
  tab.type("Power", "80")
  expect tab.is_visible("The dotted line on the grass traces your throw at 80%, flat.")
  expect (tab.attribute(css(".tracing"), "points") else "").starts_with("0.00,0.00 ")

  throw(tab)
  expect tab.count(css(".track")) == 1
  expect tab.texts(css(".page li:has(.badge)")) == ["80%, flat try 65 m, ended 3 m left"]
  expect tab.count(css(".page li")) == 2
}

test "a try changes neither the finished hole's map nor the disc in hand" {
  tab = open_game(birdie + [try_of("Cherry Fish")])
  expect tab.count(css(".track")) == 2 and tab.texts(css(".page h2")) == ["Lemon Rocket"]
}

test "a throw off a trunk is told as one, in the caption, the sketch, the list and the summary" {
  tab = open_game([])
  throw_at(tab, -5, 65)
  expect caption(tab) == ["Off a trunk! It went 32 m."] and sign(tab)[2] == "24 m"
  expect tab.count(css(".sketch path")) == 1 and tab.count(css(".sketch circle")) == 0
  expect tab.texts(css(".page li span")) == ["32 m, hit a tree"]
  expect tab.texts(css(".page .summary"))
    == ["Longest: 32 m at 65%. It leaned left until it was stopped."]
}
