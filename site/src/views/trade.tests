import test_tabs { BrowserTab, css }
import ../helpers {
  bag, caption, choose, click_each, is_inside, open_box_after, open_game, settings, sign, throw,
  tries_left,
}
import ../rules/positions { birdie, to_the_green }

with test_tabs

fn putt_and_open_box() -> BrowserTab {
  tab = open_game(to_the_green)
  throw(tab)
  expect tab.texts(css(".result h2, .result p")) == ["Par", "3 strokes on a par 3."]
  tab.click("Open the lost box")
  tab
}

test "a trade swaps the two chosen discs, and leads to the next tee" {
  tab = putt_and_open_box()
  expect tab.count(css(".given .pocket:first-child .sketch")) == 3
  expect tab.count(css("dialog .sketch")) == 3
  tab.click("Choose Lemon Rocket")
  expect tab.is_disabled("Pick one of each")
  tab.click("Choose Sky Turtle")
  tab.click("Choose Cherry Fish")
  tab.double_click("Trade Cherry Fish for Sky Turtle")
  expect bag(tab) == ["Lemon Rocket", "Sky Turtle", "Lilac Wren"]
  expect tab.texts(css(".page h2")) == ["Sky Turtle"]
  expect tab.texts(css(".sign h2")) == ["Hole 2 Crooked Elbow"] and sign(tab) == ["3", "0", "69 m"]
}

test "neither closing the box nor reloading gets round the trade" {
  tab = putt_and_open_box()
  tab.press("escape")
  expect tab.count(css("dialog")) == 0 and tab.is_disabled("Throw")
  tab.reload()
  expect tab.is_visible("Open the lost box") and tab.is_disabled("Throw")
}

test "on a phone, each card and the map can be brought into full view, with no button over it" {
  set_time_limit(120s)
  tab = open_box_after(birdie)
  tab.resize(390, 800)
  if each(false, true) { choose(tab, "Lemon Rocket", "Toffee Crown") }

  // Cards only show inside this part, which scrolls.
  contents = tab.bounding_box(css(".contents"))
  expect not tab.overflows_horizontally(css("dialog, .contents"))
  for fixed in tab.bounding_boxes(css("dialog footer > *, dialog .row button")) {
    expect is_inside(fixed, tab.bounding_box(css("dialog"))) and not fixed.overlaps(contents)
  }

  var parts: List<Text> = [css(".scouting")]
  for side in [".given", ".taken"] {
    for i in 1..=3 { parts.push(css("{side} .pocket:nth-child({i}) .disc-card")) }
  }

  for part in parts {
    tab.scroll_by(css(".contents"), 0.0, tab.bounding_box(part).y - contents.y - 10.0)
    shown = tab.bounding_box(part)
    expect is_inside(shown, contents)
    expect not tab.bounding_boxes(css(".pocket button")).any(button => button.overlaps(shown))
  }
}

test "on a phone, the charts' figures are at least 12 pixels high, and none is cut off" {
  tab = open_game(birdie)
  tab.resize(390, 800)
  tab.click(each("Open the lost box", "All notes"))
  charts = tab.bounding_boxes(css(".chart"))
  for figure in tab.bounding_boxes(css(".chart text:not(.unknown)")) {
    expect figure.height >= 12.0 and charts.any(chart => is_inside(figure, chart))
  }
}

test "an ace is named, scored and noted, and Space then opens the lost box" {
  tab = open_game([])
  expect caption(tab) == ["Drag back from anywhere, and let go to throw."]
  tab.click("Lilac Wren")
  tab.type("Aim", "-7")
  expect settings(tab) == ["7° left", "70%", "flat"]
  throw(tab)
  expect tab.texts(css(".result h2, .result p")) == ["Ace!", "1 stroke on a par 3."]
  expect tab.texts(css(".standing")) == ["−2"]
  expect tab.texts(css(".page li span")) == ["56 m, in the basket"]
  tab.press("space")
  expect tries_left(tab) == "3 tries left"
}

test "closing the box drops the picked discs and the swing, but no try" {
  tab = open_box_after(birdie)
  choose(tab, "Lemon Rocket", "Blush Bolt")
  tab.type("Swing the aim", "20")
  expect tab.count(css("input:checked")) == 2 and tab.count(css(".laid")) == 1
  expect tab.texts(css(".swing b")) == ["20° right"]

  click_each(tab, ["Close", "Open the lost box"])
  expect tab.count(css("input:checked")) == 0 and tab.count(css(".laid")) == 0
  expect tab.texts(css(".swing b")) == ["at the basket"] and tries_left(tab) == "3 tries left"
}
