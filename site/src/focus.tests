// What Space does, and where the focus is, after each way of using the buttons.
import test_tabs { css }
import ./helpers {
  choose, give_up_press, open_box_after, open_game, save_from_elsewhere, settings, sign, throw,
}
import ./rules/journal { Journal }
import ./rules/physics { Release }
import ./rules/positions { birdie, birdie_drive, refused_trade }

with test_tabs

test "a slider or a button that has the focus keeps its own keys" {
  tab = open_game([])
  tab.press_in("Power", "left")
  expect settings(tab) == ["at the basket", "69%", "flat"]
  tab.press_in("Cherry Fish", "space")
  expect tab.texts(css(".page h2")) == ["Cherry Fish"] and not tab.is_disabled("Throw")
}

test "a button that's pressed by Space keeps the focus, and nothing is thrown" {
  tab = open_game([])
  tab.focus("Mute")
  for label in ["Unmute", "Mute"] {
    tab.press("space")
    expect tab.is_focused(label) and sign(tab)[1] == "0" and not tab.is_disabled("Throw")
  }
}

test "Space throws after a disc was picked with the mouse, and Escape skips after a click on Throw" {
  tab = open_game([])
  tab.click("Cherry Fish")
  tab.press("space")
  tab.press_in("Skip ahead", "space")
  tab.click("Throw")
  tab.press("escape")
  expect sign(tab)[1] == "2"
}

test "Space throws after a click on a slider, or on the disc's name" {
  tab = open_game([])
  tab.click(each("Power", css(".page h2")))
  tab.press("space")
  expect tab.is_visible("Skip ahead")
}

test "Space throws after a flight was skipped" {
  tab = open_game([])
  throw(tab)
  tab.press("space")
  expect tab.is_visible("Skip ahead")
}

test "Space throws after the scores were opened and closed with the mouse" {
  tab = open_game([])
  tab.click("Scores")
  tab.click("Close")
  tab.press("space")
  expect tab.is_visible("Skip ahead")
}

// Each of these is a way to get from one throw to the next with the mouse.
const errands: List<List<Text>> = [
  ["Throw", "Skip ahead"],
  ["Lilac Wren"],
  [css(".page li button")],
  [css(".map")],
  ["Mute"],
  ["Dismiss"],
  ["All notes", "Close"],
  ["Scores", "Close"],
  ["Help", "Close"],
  ["Help", "Start over with a new box", "Cancel", "Close"],
  ["Help", "Start over with a new box", "Start over"],
]

test "Space throws after whatever was done with the mouse" {
  set_time_limit(120s)

  // The refused trade brings up a toast to dismiss.
  tab = open_game([:throw(0, Release { power: 20 }), refused_trade])
  for target in errands[each(0..errands.size)] { tab.click(target) }
  tab.press("space")
  expect tab.is_visible("Skip ahead")
}

test "Space throws after a press on any button was given up" {
  set_time_limit(120s)
  tab = open_game([:throw(0, Release { power: 20 }), refused_trade])
  buttons = [
    css(".page li button"), "Dismiss", "Mulligan", "Throw", "Lilac Wren", "All notes", "Scores",
    "Help", "Mute",
  ]
  for i, button in buttons {
    // These throws mustn't finish the hole.
    tab.type("Power", "1")
    give_up_press(tab, button)
    for key in ["space", "escape"] { tab.press(key) }
    expect sign(tab)[1] == "{i + 2}"
  }
}

test "at the lost box, Space doesn't finish a press that was given up" {
  tab = open_box_after(birdie)
  choose(tab, "Lemon Rocket", "Blush Bolt")
  before = tab.screen()
  for button in ["Try Sky Turtle", "Trade Lemon Rocket for Blush Bolt"] {
    give_up_press(tab, button, onto: css(".contents > p"))
    tab.press("space")
    expect tab.screen() == before
  }

  tab.click("Try Sky Turtle")
  give_up_press(tab, "Back to the lost box")
  tab.press("space")
  expect tab.is_visible("Skip ahead")
}

test "Escape gives a dialog's focus back to its button, unless the mouse opened it" {
  tab = open_game([])
  tab.press_in("Scores", "enter")
  tab.press("escape")
  expect tab.is_focused("Scores")
  tab.click("Help")
  tab.press("escape")
  tab.press("space")
  expect tab.is_visible("Skip ahead")
}

test "Space throws after the mouse opened a dialog in mid-flight, wherever the focus had been" {
  tab = open_game([])
  tab.click("Throw")
  tab.focus("Mute")
  tab.click("Scores")
  for key in ["escape", "escape", "space"] { tab.press(key) }
  expect sign(tab)[1] == "1" and tab.is_visible("Skip ahead")
}

test "at the basket, Space still opens the lost box after a press was given up" {
  tab = open_game(birdie)
  give_up_press(tab, each("Mute", "Open the lost box"))
  tab.press("space")
  expect tab.is_visible("The lost box")
}

test "Space throws after Try or Trade, wherever the focus was before the lost box opened" {
  tab = open_game(birdie)
  tab.focus("Mute")
  tab.click("Open the lost box")
  choose(tab, "Lemon Rocket", "Blush Bolt")
  tab.press_in(each("Try Sky Turtle", "Trade Lemon Rocket for Blush Bolt"), "space")
  tab.press("space")
  expect tab.is_visible("Skip ahead")
}

test "Space throws after a mulligan was refused, and doesn't ask for it again" {
  tab = open_game([birdie_drive])
  newer = Journal { seed: 1, moves: [birdie_drive, birdie_drive] }
  save_from_elsewhere(tab, newer, is_heard: false)
  tab.press_in("Mulligan", "space")
  expect sign(tab)[1] == "2" and not tab.is_disabled("Mulligan")
  tab.press("space")
  expect tab.is_visible("Skip ahead")
}
