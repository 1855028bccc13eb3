import test_tabs { css }
import ./helpers { open_game, settings, sign, throw }

with test_tabs

test "a whole throw can be made by keys, and a second press of Space is ignored" {
  tab = open_game([])
  for key in ["3", "left", "left", "right", "up", "d", "d", "a"] { tab.press(key) }
  expect settings(tab) == ["1° left", "71%", "2° right"]
  for key in ["space", "space", "1", "escape"] { tab.press(key) }
  expect sign(tab)[1] == "1"
  expect tab.texts(css(".page h2, .page li b")) == ["Lilac Wren", "71%, 2° right"]
}

test "a slider or a button that has the focus keeps its own keys" {
  tab = open_game([])
  tab.press_in("Power", "left")
  expect settings(tab) == ["at the basket", "69%", "flat"]
  tab.press_in("Cherry Fish", "space")
  expect tab.texts(css(".page h2")) == ["Cherry Fish"] and not tab.is_disabled("Throw")
}

test "Space throws after a disc was picked with the mouse, and Escape skips after a click on Throw" {
  tab = open_game([])
  tab.click("Cherry Fish")
  tab.press("space")
  tab.press_in("Skip ahead", "space")
  tab.click("Throw")
  tab.press("escape")
  expect sign(tab)[1] == "2"
}

test "Space throws after a flight was skipped" {
  tab = open_game([])
  throw(tab)
  tab.press("space")
  expect tab.is_visible("Skip ahead")
}

test "Space throws after the scores were opened and closed with the mouse" {
  tab = open_game([])
  tab.click("Scores")
  tab.click("Close")
  tab.press("space")
  expect tab.is_visible("Skip ahead")
}
