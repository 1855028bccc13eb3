import test_tabs { css, wait }
import ../helpers { bag, open_game }
import ../rules/positions { birdie, on_hole, trade_of, try_of }

with test_tabs

test "the notebook keeps the pages of discs that were traded away" {
  tab = open_game(on_hole(2))
  tab.click("All notes")
  expect tab.is_visible("You've thrown 2 of the box's 16 discs.")
  expect tab.texts(css("dialog li b")) == ["Lemon Rocket", "Blush Bolt"]
  expect tab.texts(css("dialog li:has(.badge) b")) == ["Blush Bolt"]
  expect tab.count(css("dialog li:first-child .sketch")) == 2
}

test "the notebook keeps the try of a disc that was never taken" {
  tab = open_game(birdie + [try_of("Toffee Crown"), trade_of("Lemon Rocket", "Sky Turtle")])
  expect bag(tab) == ["Sky Turtle", "Cherry Fish", "Lilac Wren"]
  tab.click("All notes")
  expect tab.texts(css("dialog li b")) == ["Lemon Rocket", "Toffee Crown"]
  expect tab.count(css("dialog li:last-child .sketch")) == 1
}

test "All notes leaves out a flight that's still in the air" {
  tab = open_game([])
  tab.click("Throw")
  tab.click("All notes")
  expect tab.count(css(".disc-card")) == 0
  wait(5s)
  expect tab.count(css(".disc-card .sketch")) == 1
}
