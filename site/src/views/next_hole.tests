import test_tabs { BrowserTab, css }
import ../helpers { choose, click_each, open_box_after, open_game, throw, tries_left }
import ../rules/caddie { best_throw }
import ../rules/geometry { Vector, at }
import ../rules/journal { Move }
import ../rules/physics { Release }
import ../rules/positions { at_basket, birdie, full_round, game_after, par_with_a_splash, try_of }

with test_tabs

const scouting = css(".scouting")

fn heading_of(tab: BrowserTab) -> List<Text> { tab.texts(css(".next-hole hgroup > *")) }

fn attributes(tab: BrowserTab, parent: Str, tag: Str, count: Int, names: [Str]) -> List<Text> {
  List.filled_by(count, i => {
    names
      .map(name => tab.attribute(css("{parent} > {tag}:nth-of-type({i + 1})"), name) else "")
      .join(" ")
  })
}

// The laid paths' points before they're swung, in meters from the tee.
fn paths(tab: BrowserTab) -> List<List<Vector>> {
  List.filled_by(tab.count(css(".laid")), i => {
    points = tab.attribute(css(".laid:nth-of-type({i + 1}) .path"), "points") else ""
    points.split(' ').list().map(point => {
      (x, y) = point.cut(',')
      at(x.to_float() else panic("no x"), -(y?.to_float() else panic("no y")))
    })
  })
}

// Where the browser has put the dot at each path's end, in meters from the tee. The basket, which
// is so many meters off, gives the scale.
fn ends_on_screen(tab: BrowserTab, meters_to_basket: F64) -> List<Vector> {
  dots = tab.bounding_boxes(css(".scouting :is(.laid circle, .basket, .lie)"))
    .map(box => at(box.x + box.width / 2.0, -box.y - box.height / 2.0))
  (basket, start) = (dots[dots.size - 2], dots[dots.size - 1])
  dots[..dots.size - 2].map(dot => (dot - start) * (meters_to_basket / basket.distance_to(start)))
}

test "the picked discs' clear flights are laid from the next tee, and swing together" {
  set_time_limit(120s)
  tab = open_box_after(birdie)
  expect heading_of(tab) == ["Next: Crooked Elbow", "Par 3, 69 m"] and paths(tab).is_empty()
  choose(tab, "Lemon Rocket", "Blush Bolt")
  expect paths(tab).size == 1

  tab.click("Try Blush Bolt")
  throw(tab)
  expect tab.is_visible("Blush Bolt: 65 m, ended 8 m right.")
  tab.click("Back to the lost box")
  expect tab.texts(css(".next-hole li"))
    == ["Lemon Rocket: 1 clear flight", "Blush Bolt: 1 clear flight"]
  expect tab.attribute(css(".laid:first-of-type .path"), "stroke") == "#ffdd33"
  expect tab.attribute(css(".laid:last-of-type .path"), "stroke") == "#ffc4cf"

  // The basket is at (-19, 66). Measured along that line, they end where the notebook says.
  laid = paths(tab)
  ends = laid.map(path => path[path.size - 1].turned(-at(-19.0, 66.0).heading()))
  expect ends.map(end => (rounded(end.length()), rounded(end.x))) == [(55, -16), (65, 8)]
  expect laid.all(path => path[0] == at(0.0, 0.0))

  saved = tab.stored(:unsent, "journal")
  for degrees in [0, 20, -35] {
    tab.type("Swing the aim", "{degrees}")
    shown = ends_on_screen(tab, at(-19.0, 66.0).length())
    for i, path in laid {
      expect shown[i].distance_to(path[path.size - 1].turned(F64(degrees).to_radians())) < 0.02
    }
  }

  expect tries_left(tab) == "2 tries left" and tab.stored(:unsent, "journal") == saved
  tab.click("Trade Lemon Rocket for Blush Bolt")
  expect tab.value("Aim") == "0"
}

test "flights that met the water or the basket aren't laid, and nor are other discs'" {
  tab = open_box_after(par_with_a_splash + [try_of("Cherry Fish"), try_of("Sky Turtle")])
  choose(tab, "Lemon Rocket", "Blush Bolt")
  expect paths(tab).is_empty()
  tab.click("Choose Sky Turtle")
  expect paths(tab).size == 1
}

test "the aim swings by a drag or by keys, as far as 90° either way" {
  tab = open_box_after(birdie)
  tab.point_at(scouting, 0.0, -40.0)
  expect tab.value("Swing the aim") == "0"

  // The basket is 16° left of straight ahead.
  tab.pointer_down()
  tab.point_at(scouting, 20.0, -20.0)
  expect tab.texts(css(".swing b")) == ["61° right"]
  tab.point_at(scouting, 20.0, 5.0)
  expect tab.value("Swing the aim") == "90"
  tab.point_at(scouting, -20.0, 8.0)
  tab.pointer_up()
  tab.point_at(scouting, 0.0, -40.0)
  expect tab.value("Swing the aim") == "-90"

  for key in ["left", "right", "right"] { tab.press_in("Swing the aim", key) }
  expect tab.texts(css(".swing b")) == ["88° left"]
}

test "a flight that's longer than the hole fits on its map" {
  tab = open_game(at_basket(9) + [Move.try_out(9, Release { power: 100 })])
  click_each(tab, ["Add up the round", css("dialog .primary"), "Choose Blush Bolt"])
  box = tab.bounding_box(scouting)
  expect paths(tab).any(path => path[path.size - 1].y > 56.0 + 9.0)
  for path in tab.bounding_boxes(css(".laid")) {
    expect box.x < path.x and path.x + path.width < box.x + box.width and box.y < path.y
  }
}

// The fairway, and every pool and tree, as a map draws them. Its last two circles aren't land.
fn land_on(tab: BrowserTab, svg: Str) -> List<Text> {
  count = tab.count(css("{svg} > circle")) - 2
  attributes(tab, svg, "polyline", 1, ["points", "stroke-width"])
    + attributes(tab, svg, "circle", count, ["class", "cx", "cy", "r"])
}

// A whole round, and then the next one's first hole.
fn into_round_two() -> List<Move> {
  var moves = copy full_round
  while not game_after(moves).is_trade_due() {
    moves.push(:throw(1, best_throw(game_after(moves), 1)))
  }

  moves
}

test "after the ninth basket and in a later round, the hole shown is the very one that's played" {
  set_time_limit(120s)
  is_ninth = each(true, false)
  tab = open_game(if is_ninth { at_basket(9) } else { into_round_two() })
  tab.click(css(".result button"))
  if is_ninth { tab.click(css("dialog .primary")) }
  expect heading_of(tab)
    == if is_ninth {
      ["Next: First Light", "Par 3, 56 m"]
    } else {
      ["Next: Crooked Elbow", "Par 3, 69 m"]
    }

  // As it was drawn, Crooked Elbow's basket is at -19.
  expect tab.attribute(css(".scouting .basket"), "cx") == if is_ninth { "-3" } else { "19" }
  expect tab.count(css(".scouting .water")) == if is_ninth { 2 } else { 0 }
  shown = land_on(tab, ".scouting")
  for side in [".given", ".taken"] { tab.click(css("{side} .pocket:first-child input")) }
  tab.click(css("dialog .primary"))
  expect land_on(tab, ".map") == shown and shown.size > 100
}
