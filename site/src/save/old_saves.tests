// A save is only a seed and some moves, so it means whatever the rules make of them today. These
// tests pin that. If one fails, the change alters or cuts short the games that people have saved.
import crc
import json
import random
import test_tabs { css }
import ../helpers {
  expect_shown, open_game, open_save, reload_with_save, saved_journal, sign, tries_left,
}
import ../rules/disc { fill_box }
import ../rules/geometry { Spot, to_centimeters }
import ../rules/hole { Hole, tee }
import ../rules/journal { Journal }
import ../rules/physics { Frame, Release, Touch, fly }
import ../rules/positions { game_after, on_tee }

const two_rounds: Str = embed "two_rounds.json"

fn checksum(lines: [Text]) -> u32 { crc.crc32(0, lines.join("\n")) }

fn spot_text(spot: Spot) -> Text { "{spot.x},{spot.y}" }

fn path_text(path: [Frame]) -> Text {
  path
    .map(frame => "{spot_text(frame.spot)} {frame.height} {frame.bank} {frame.touch.name}")
    .join(";")
}

fn hole_text(hole: Hole) -> Text {
  pools = hole.pools.map(pool => "{spot_text(pool.center)} {pool.radius}")
  trees = hole.trees.map(
    tree => "{spot_text(tree.place.spot())} {tree.species.name} {to_centimeters(tree.height)}"
  )
  "{spot_text(hole.basket)};{pools.join(";")};{trees.join(";")}"
}

test "a save of two rounds, with mirrored holes, trees and water, replays as it was played" {
  var journal = json.decode<Journal>(two_rounds)
  game = journal.replay()
  expect game.scores == [2, 2, 2, 3, 3, 3, 2, 2, 4, 3, 4, 4, 4, 3, 4, 3, 4, 5]
  expect checksum(game.notebook.map(flight => path_text(flight.path))) == 3224798012
}

test "the browser makes the same game of that save" with test_tabs {
  tab = open_save(two_rounds)
  expect tab.is_visible("Round 3")
  tab.click("Cherry Fish")
  expect tab.texts(css(".page li span")).reversed() == [
    "43 m, ended 3 m left", "22 m, hit a tree", "42 m, in the water",
    "43 m, ended 3 m left", "43 m, ended 3 m left", "24 m, hit a tree",
    "43 m, ended 3 m left", "42 m, in the water", "43 m, ended 3 m left",
  ]
}

test "a seed deals the same box as ever" {
  var lines = List<Text>()
  for seed in [0, 1, 999_999_999] {
    var rng = random.new(seed)
    for disc in fill_box(edit rng) {
      hidden = disc.qualities
      figures = [hidden.cruise, hidden.drag, hidden.stall, hidden.turn, hidden.fade]
      lines.push("{disc.looks.name()} {figures.map(figure => figure.to_fixed(9)).join(" ")}")
    }
  }

  expect checksum(lines) == 3127181639
}

test "a seed lays out the same holes as ever, in early rounds and late ones" {
  var lines = List<Text>()
  for seed in [0, 1, 999_999_999] {
    for round in [0, 1, 2, 100] {
      for index in round * 9..round * 9 + 9 { lines.push(hole_text(Hole(seed, index))) }
    }
  }

  expect checksum(lines) == 2273502394
}

test "a throw takes the same path as ever, whatever it meets" {
  var rng = random.new(1), lines = List<Text>(), met = Set<Touch>()
  for index, disc in fill_box(edit rng) {
    hole = Hole(1, index)
    for from in [tee, Spot { x: hole.basket.x, y: hole.basket.y - 200 }] {
      for (aim, tilt) in [(0, 0), (-15, 40), (25, -40)] {
        for power in 10..=100 by 15 {
          path = fly(disc.qualities, hole, from, Release { aim, power, tilt })
          for frame in path { met.add(frame.touch) }
          lines.push(path_text(path))
        }
      }
    }
  }

  expect met.size == Touch.all.size
  expect checksum(lines) == 3614215558
}

test "a save from before there were tries gets them, if it's waiting at a trade" with test_tabs {
  tab = open_game([])
  text = `{"seed":1,"moves":[{"throw":[0,{"aim":20,"power":70,"tilt":0}]},{"throw":[0,{"aim":0,"power":6,"tilt":0}]}]}`
  reload_with_save(tab, text)
  expect tab.texts(css(".page li"))
    == ["6%, flat 3 m, in the basket", "70%, flat 55 m, ended 16 m left"]
  tab.click("Open the lost box")
  expect tab.texts(css(".taken .disc-card b")) == ["Blush Bolt", "Toffee Crown", "Sky Turtle"]
  expect tries_left(tab) == "3 tries left"
}

test "an earlier release's save is taken up, but never over a newer one" with test_tabs {
  tab = open_save(json.encode(Journal { seed: 1, moves: on_tee(2) }))
  expect saved_journal(tab).moves == on_tee(2)
  tab.click("Throw")
  tab.reload()
  expect_shown(tab, game_after(saved_journal(tab).moves))
  expect sign(tab)[1] == "1"
}
