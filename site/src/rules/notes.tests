import ./fixtures { open_field, steady }
import ./geometry { Spot, at }
import ./hole { Hole, tee }
import ./journal { play }
import ./layouts { Layout }
import ./positions { birdie, birdie_drive, birdie_putt, game_after }
import ./tree { Tree }
import ./water { Pool }
import ./words { commentary, summary }

fn thrown(release: Release, from: Spot = tee) -> Flight {
  Flight(0, steady, Hole.without_woods(open_field), from, release)
}

test "a tracing lies where the same throw would really go from there" (release: Release) {
  earlier = thrown(Release { ..release, aim: 7 })
  again = thrown(release, from: Spot { x: 9000, y: 60_000 })
  traced = tracing(earlier, again.start().vector(), again.heading)
  expect traced.size == again.path.size
  for i, spot in again.track() { expect traced[i].distance_to(spot.vector()) < 0.02 }
}

// There's a basket straight ahead, a pond to the right, and a trunk and some leaves to the left.
const obstacle_course = Hole.without_woods(Layout {
  name: "Obstacle Course",
  par: 3,
  bends: [at(0.0, 2.0)],
  half_width: 50.0,
  pools: [Pool { center: at(20.0, 0.0).spot(), radius: 1000 }],
  sentries: [
    Tree { place: at(-3.0, 3.0), species: :oak, height: 12.0 },
    Tree { place: at(-30.0, 2.0), species: :oak, height: 8.0 },
  ],
})

test "whatever a flight met, it's only traced if the same throw would go there on open grass" {
  var met = Set<Touch>(), traced_count = 0
  for aim in [-90, -45, 0, 45, 90] {
    for power in 1..=100 {
      earlier = Flight(0, steady, obstacle_course, tee, Release { aim, power })
      for frame in earlier.path { met.add(frame.touch) }
      alike = most_alike([earlier], Release { power }) else continue
      again = thrown(Release { power })
      traced = tracing(alike, again.start().vector(), again.heading)
      expect traced.size == again.path.size
      for i, spot in again.track() { expect traced[i].distance_to(spot.vector()) < 0.02 }
      if aim == 45 { traced_count += 1 }
    }
  }

  // Nothing is in the way at 45° right.
  expect met.size == Touch.all.size and traced_count == 100
}

test "a flight that the basket or the water cut short doesn't hide an earlier, whole one" {
  (release, ending) =
    each((Release { power: 20 }, Touch.basket), (Release { aim: 90, power: 35 }, Touch.water))
  (whole, cut_short) = (thrown(release), Flight(0, steady, obstacle_course, tee, release))
  expect cut_short.end().touch == ending and obstacle(cut_short) is none
  expect most_alike([whole, cut_short], release) == whole
}

test "the flight most alike is the closest, then the latest, and never a far one" {
  flights = [
    Release { power: 50 },
    Release { power: 50, aim: 3 },
    Release { power: 60, tilt: 9 },
  ].map(release => thrown(release))
  expect most_alike(flights, Release { power: 58 }) == flights[1]
  expect most_alike(flights, Release { power: 58, tilt: 6 }) == flights[2]
  expect most_alike(flights, Release { power: 34 }) is none
  expect most_alike([], Release { power: 50 }) is none
}

test "a summary tells only what has been seen" {
  (soft, hard) = (thrown(Release { power: 30 }), thrown(Release { power: 100 }))
  expect summary([]) == "Never thrown. Who knows?"
  expect summary([soft]) == "Longest: {meters_flown(soft)} m at 30%. It only leaned left."
  expect summary([hard, soft])
    == "Longest: {meters_flown(hard)} m at 100%. It banked right, then faded left."
}

test "a disc that hit a trunk at once isn't said to fly straight" {
  flight = Flight(0, steady, obstacle_course, tee, Release { aim: -45, power: 52 })
  expect obstacle(flight) == :trunk
  expect summary([flight])
    == "Longest: {meters_flown(flight)} m at 52%. It was stopped too soon to show its curve."
}

test "a tilted throw that was stopped says so, and gives its tilt" {
  (release, words) = each(
    (
      Release { aim: -80, power: 55, tilt: -10 },
      "31 m at 55%, tilted 10° left. From that tilt, it rolled left until it was stopped.",
    ),
    (
      Release { aim: -90, power: 100, tilt: 10 },
      "31 m at 100%, tilted 10° right. From that tilt, it rolled right until it was stopped.",
    ),
    (
      Release { power: 70, tilt: 10 },
      "3 m at 70%, tilted 10° right. It was stopped too soon to show its curve.",
    ),
  )
  expect summary([Flight(0, steady, obstacle_course, tee, release)]) == "Longest: {words}"
}

test "a summary gives the tilt of the throw that it tells of" (releases: List<Release>) {
  flights = releases.map(release => Flight(0, steady, obstacle_course, tee, release))
  told = flights.max_by(meters_flown) else return
  (opening, shape) = summary(flights).cut_text(". ")
  (_, tilt_told) = opening.cut_text("%")
  match told.release.tilt {
    0 => expect tilt_told == "" and shape?.contains("tilt") == false
    tilt => {
      expect tilt_told == ", tilted {tilt.abs()}° {if tilt < 0 { "left" } else { "right" }}"
      expect shape?.starts_with("From that tilt, it ") == true
        or shape == "It was stopped too soon to show its curve."
    }
  }
}

fn shape_told(flight: Flight) -> Text {
  summary([flight]).cut_text(". ").1 else panic("there's only one sentence")
}

test "a summary tells of the curve that the throw has on open grass, or says that it was stopped" {
  var stopped_count = 0
  for aim in [-90, -45, 0, 45, 90] {
    for tilt in [-40, 0, 40] {
      for power in 1..=100 {
        release = Release { aim, power, tilt }
        flight = Flight(0, steady, obstacle_course, tee, release)
        if shape_told(flight).contains("stopped") {
          expect obstacle(flight) is not none or flight.end().touch == :basket
          stopped_count += 1
        } else {
          expect shape_told(flight) == shape_told(thrown(release))
        }
      }
    }
  }

  expect stopped_count > 100
}

test "tries are left out of a hole's throws, and of the word on its last one" {
  var game = game_after(birdie)
  for _ in 0..each(1..=3) { game.try_out(1, Release { power: 80 }) }
  expect flights_on_hole(game) == game.notebook[..2] and commentary(game) == "In the basket!"

  game.trade(0, game.offers[0])
  expect flights_on_hole(game).is_empty() and commentary(game) == ""
  game.throw(1, Release { power: 20 })
  expect flights_on_hole(game).map(flight => flight.release.power) == [20]
}

test "a throw that was taken back leaves its hole's throws, though its twin stays" {
  var game = Game(1)
  for _ in 0..each(1, 2) { play(edit game, birdie_drive) }
  before = copy game.notebook[..game.notebook.size - 1]
  game.take_mulligan()
  expect flights_on_hole(game) == before and commentary(game) == "Mulligan. Throw again."

  game.throw(0, game.notebook[0].release)
  expect game.notebook[before.size] == game.notebook[before.size + 1]
  expect flights_on_hole(game) == game.notebook[..=before.size]
  expect commentary(game).contains("It went")
}

test "a mulligan leaves the right throws at the lost box, and on the next hole" {
  var game = game_after([birdie_drive])
  game.throw(0, Release { aim: 40, power: 20 })
  game.take_mulligan()
  play(edit game, birdie_putt)
  game.try_out(1, Release { power: 80 })
  expect flights_on_hole(game).map(flight => flight.release.power) == [70, 6]

  game.trade(0, game.offers[0])
  expect flights_on_hole(game).is_empty() and commentary(game) == ""
  for power in [10, 30] { game.throw(1, Release { power }) }
  expect flights_on_hole(game).map(flight => flight.release.power) == [10, 30]
}
