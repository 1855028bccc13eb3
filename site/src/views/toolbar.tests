import test_tabs { css }
import ../helpers { open_game }
import ../rules/positions { on_hole }

with test_tabs

test "the scorecard counts only finished holes, and keys do nothing behind it" {
  tab = open_game(on_hole(2))
  tab.click("Scores")
  expect tab.texts(css(".scorecard dd")) == ["2", "−1"]
  tab.press("left")
  tab.click("Close")
  expect tab.value("Aim") == "0"
}

test "muting is remembered" {
  tab = open_game([])
  tab.click("Mute")
  tab.reload()
  expect tab.is_visible("Unmute")
}

test "Help explains the mulligan" {
  tab = open_game([])
  tab.click("Help")
  expect tab.has_text(css(".help"), "Once a round, press Mulligan")
}
