import test_tabs { BrowserTab, css }
import ../helpers { click_each, is_inside, open_box_after, open_game, throw }
import ../rules/game { Game }
import ../rules/journal { Move }
import ../rules/notes { sketch }
import ../rules/physics { Release }
import ../rules/positions { at_basket, birdie, disc_named, full_round, game_after }
import ./svg { svg_points }

with test_tabs

// The card has this disc's name, and tells of all its flights and no others.
fn expect_card(tab: BrowserTab, card: Str, game: Game, disc: DiscId) {
  flights = game.notebook.filter(flight => flight.disc == disc)
  expect tab.texts(css("{card} b")) == [game.looks(disc).name()]
  expect tab.texts(css("{card} .summary")) == [summary(flights)]
  expect tab.count(css("{card} .sketch")) == flights.size
  for i, flight in flights {
    for line in [".ink", ".ink + polyline"] {
      drawn = tab.attribute(css("{card} .sketch:nth-of-type({i + 1}) {line}"), "points")
      expect drawn == svg_points(sketch(flight))
    }
  }
}

test "each card in the lost box tells of its own disc, even one that was traded away" {
  (tab, game) = (open_game(at_basket(8)), game_after(at_basket(8)))
  tab.click("Open the lost box")
  for i in 0..3 {
    expect_card(tab, ".given .pocket:nth-child({i + 1})", game, game.bag[i])
    expect_card(tab, ".taken .pocket:nth-child({i + 1})", game, game.offers[i])
  }

  expect tab.texts(css(".disc-card:has(.sketch) :is(b, .summary)")) == [
    "Teal Rabbit",
    "Longest: 60 m at 70%. It banked right, then faded left.",
    "Blush Bolt",
    "Longest: 53 m at 90%. It banked left, then faded right.",
    "Lemon Rocket",
    "Longest: 55 m at 70%. It only leaned left.",
    "Sky Turtle",
    "Longest: 68 m at 80%. It banked right, then faded left.",
  ]
}

test "each card in All notes tells of its own disc" {
  (tab, game) = (open_game(full_round), game_after(full_round))
  tab.click("All notes")
  expect tab.count(css(".disc-card")) == 8
  for i, disc in [0, 9, 15, 10, 11, 6, 7, 3] {
    expect_card(tab, "dialog li:nth-child({i + 1})", game, disc)
  }
}

fn words_on(tab: BrowserTab, name: Str) -> Text {
  at = tab.texts(css(".disc-card b")).find(name) else panic("that disc has no card here")
  tab.texts(css(".disc-card .summary"))[at]
}

test "a tilted throw's words give its tilt, in the lost box, in All notes and on the disc's page" {
  tab = open_box_after(birdie)
  expect words_on(tab, "Lemon Rocket") == "Longest: 55 m at 70%. It only leaned left."
  tab.click("Try Lemon Rocket")
  tab.type("Power", "70")
  tab.type("Tilt", "30")
  throw(tab)

  words = "Longest: 61 m at 70%, tilted 30° right. From that tilt, it only rolled left."
  expect tab.texts(css(".page .summary")) == [words]
  tab.click("Back to the lost box")
  expect words_on(tab, "Lemon Rocket") == words
  click_each(tab, ["Close", "All notes"])
  expect words_on(tab, "Lemon Rocket") == words
}

const three_tries: List<Move> = [
  :try_out(disc_named("Cherry Fish"), Release { power: 100, tilt: 30 }),
  :try_out(disc_named("Blush Bolt"), Release { power: 100, tilt: -40 }),
  :try_out(disc_named("Sky Turtle"), Release { power: 80 }),
]

test "a tilted throw rolls one way and then back, where a flat one banks and fades" {
  tab = open_box_after(birdie + three_tries)
  expect ["Cherry Fish", "Blush Bolt", "Sky Turtle"].map(name => words_on(tab, name)) == [
    "Longest: 62 m at 100%, tilted 30° right. From that tilt, it rolled right, then back left.",
    "Longest: 55 m at 100%, tilted 40° left. From that tilt, it rolled left, then back right.",
    "Longest: 68 m at 80%. It banked right, then faded left.",
  ]
}

test "a tilted throw's words fit their card, on a phone too" {
  set_time_limit(120s)
  tab = open_game(birdie + three_tries)
  (button, holder) = each(("Open the lost box", ".pocket label"), ("All notes", "dialog li"))
  tab.click(button)
  for (width, height) in [(320, 568), (390, 800), (1280, 800)] {
    tab.resize(width, height)
    expect not tab.overflows_horizontally(css("dialog, .disc-card, .disc-card .summary"))
    (cards, charts) =
      (tab.bounding_boxes(css(holder)), tab.bounding_boxes(css(".disc-card .chart")))
    for i, words in tab.bounding_boxes(css(".disc-card .summary")) {
      expect is_inside(words, cards[i]) and not words.overlaps(charts[i])
    }
  }
}
