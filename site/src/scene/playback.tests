import ../rules/fixtures { steady }
import ../rules/hole { Hole, tee }
import ../rules/physics { Release }

const heron_pond = Hole(1, 2)

fn thrown(release: Release) -> Flight { Flight(0, steady, heron_pond, tee, release) }

test "the disc is shown passing evenly from each frame to the next" (release: Release) {
  flight = thrown(release)
  for i in 1..flight.path.size {
    (from, to) = (flight.path[i - 1], flight.path[i])
    quarter_way = Playback { flight, seconds: (F64(i) - 0.75) / 40.0 }
    pose = quarter_way.pose()
    expect pose.place.distance_to(from.spot.vector() * 0.75 + to.spot.vector() * 0.25) < 1e-6
    expect (pose.height - F64(3 * from.height + to.height) / 400.0).abs() < 1e-6
    expect (pose.bank.to_degrees() - F64(from.bank)).abs() < 1e-6
    expect quarter_way.path_so_far() == flight.path[..i] and not quarter_way.is_over()
  }
}

test "a finished flight shows the disc where it stopped" (release: Release) {
  flight = thrown(release)
  playback = Playback.finished(flight)
  expect playback.is_over() and playback.path_so_far() == flight.path
  expect playback.pose().place.spot() == flight.end().spot
}

test "a splash is shown where the disc sinks, and no sooner" {
  flight = thrown(Release { power: 50 })
  sinks_at = F64(flight.path.size - 1) / 40.0
  expect flight.end().touch == :water
  expect Playback { flight, seconds: sinks_at - 0.01 }.bumps().is_empty()

  bumps = Playback { flight, seconds: sinks_at + 0.5 }.bumps()
  expect bumps.map(bump => bump.frame) == [flight.end()] and bumps[0].age.is_near(0.5, 1e-9)
}
