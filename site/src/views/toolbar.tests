import test_tabs { css }
import ../helpers { bag, open_game }
import ../rules/positions { birdie, on_hole, trade_of, try_of }

with test_tabs

test "the notebook keeps the pages of discs that were traded away" {
  tab = open_game(on_hole(2))
  tab.click("All notes")
  expect tab.is_visible("You've thrown 2 of the box's 16 discs.")
  expect tab.texts(css("dialog li b")) == ["Lemon Rocket", "Blush Bolt"]
  expect tab.texts(css("dialog li:has(.badge) b")) == ["Blush Bolt"]
  expect tab.count(css("dialog li:first-child .sketch")) == 2
}

test "the scorecard counts only finished holes, and keys do nothing behind it" {
  tab = open_game(on_hole(2))
  tab.click("Scores")
  expect tab.texts(css(".scorecard dd")) == ["2", "−1"]
  tab.press("left")
  tab.click("Close")
  expect tab.value("Aim") == "0"
}

test "muting is remembered" {
  tab = open_game([])
  tab.click("Mute")
  tab.reload()
  expect tab.is_visible("Unmute")
}

test "the notebook keeps the try of a disc that was never taken" {
  tab = open_game(birdie + [try_of("Toffee Crown"), trade_of("Lemon Rocket", "Sky Turtle")])
  expect bag(tab) == ["Sky Turtle", "Cherry Fish", "Lilac Wren"]
  tab.click("All notes")
  expect tab.texts(css("dialog li b")) == ["Lemon Rocket", "Toffee Crown"]
  expect tab.count(css("dialog li:last-child .sketch")) == 1
}

test "Help explains the mulligan" {
  tab = open_game([])
  tab.click("Help")
  expect tab.has_text(css(".help"), "Once a round, press Mulligan")
}
