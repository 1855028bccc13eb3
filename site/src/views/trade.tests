import json
import test_tabs { BrowserTab, css, open_tab }
import ../helpers { full_round, open_game, sign, throw, to_the_green }
import ../rules/journal { Journal }

with test_tabs

fn open_box() -> BrowserTab {
  tab = open_game(to_the_green)
  throw(tab)
  expect tab.texts(css(".result h2, .result p")) == ["Par", "3 strokes on a par 3."]
  tab.click("Open the lost box")
  tab
}

test "a trade swaps the two chosen discs, and leads to the next tee" {
  tab = open_box()
  expect tab.count(css(".given .pocket:first-child .sketch")) == 3
  expect tab.count(css("dialog .sketch")) == 3
  tab.click("Choose Lemon Rocket")
  expect tab.is_disabled("Pick one of each")
  tab.click("Choose Sky Turtle")
  tab.click("Choose Cherry Fish")
  tab.double_click("Trade Cherry Fish for Sky Turtle")
  expect tab.texts(css(".bag button")) == ["Lemon Rocket", "Sky Turtle", "Lilac Wren"]
  expect tab.texts(css(".page h2")) == ["Sky Turtle"]
  expect tab.texts(css(".sign h2")) == ["Hole 2 Crooked Elbow"] and sign(tab) == ["3", "0", "69 m"]
}

test "neither closing the box nor reloading gets round the trade" {
  tab = open_box()
  tab.press("escape")
  expect tab.count(css("dialog")) == 0 and tab.is_disabled("Throw")
  tab.reload()
  expect tab.is_visible("Open the lost box") and tab.is_disabled("Throw")
}

test "a trade in another tab closes this one's box" {
  first = open_box()
  first.click("Choose Lemon Rocket")
  second = open_tab("/")
  second.click("Open the lost box")
  second.click("Choose Lemon Rocket")
  second.click("Choose Blush Bolt")
  second.click("Trade Lemon Rocket for Blush Bolt")
  expect first.count(css("dialog")) == 0
  expect first.texts(css(".bag button")) == ["Blush Bolt", "Cherry Fish", "Lilac Wren"]
}

test "a tab that catches up to a later basket doesn't offer the old trade" {
  tab = open_game(full_round[..2])
  for button in ["Open the lost box", "Choose Lemon Rocket", "Choose Blush Bolt"] {
    tab.click(button)
  }

  later = Journal { seed: 1, moves: full_round[..5] }
  tab.store(:unsent, "journal", json.encode(later), is_heard: false)
  tab.click("Trade Lemon Rocket for Blush Bolt")
  expect not tab.is_visible("Trade Lemon Rocket for Blush Bolt")
}
