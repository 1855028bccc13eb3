import ./disc { Qualities }
import ./geometry { Spot, at }
import ./hole { Hole, tee }
import ./layouts { Layout }
import ./words { summary }

const steady = Qualities { cruise: 15.0, drag: 0.015, stall: 11.5, turn: 0.18, fade: -0.45 }

const meadow =
  Hole.without_woods(Layout { name: "Meadow", par: 3, bends: [at(0.0, 500.0)], half_width: 50.0 })

fn thrown(release: Release, from: Spot = tee) -> Flight { Flight(0, steady, meadow, from, release) }

test "a tracing lies where the same throw would really go from there" (release: Release) {
  earlier = thrown(Release { ..release, aim: 7 })
  again = thrown(release, from: Spot { x: 9000, y: 60_000 })
  traced = tracing(earlier, again.start().vector(), again.heading)
  expect traced.size == again.path.size
  for i, spot in again.track() { expect traced[i].distance_to(spot.vector()) < 0.02 }
}

test "the flight most alike is the closest, then the latest, and never a far one" {
  flights = [
    Release { power: 50 },
    Release { power: 50, aim: 3 },
    Release { power: 60, tilt: 9 },
  ].map(release => thrown(release))
  expect most_alike(flights, Release { power: 58 }) == flights[1]
  expect most_alike(flights, Release { power: 58, tilt: 6 }) == flights[2]
  expect most_alike(flights, Release { power: 34 }) is none
  expect most_alike([], Release { power: 50 }) is none
}

test "a summary tells only what has been seen" {
  (soft, hard) = (thrown(Release { power: 30 }), thrown(Release { power: 100 }))
  expect summary([]) == "Never thrown. Who knows?"
  expect summary([soft]) == "Longest: {meters_flown(soft)} m at 30%. It only leaned left."
  expect summary([hard, soft])
    == "Longest: {meters_flown(hard)} m at 100%. It banked right, then faded left."
}
