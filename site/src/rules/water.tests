fn ahead(y: Int) -> Spot { Spot { x: 0, y } }

fn resume(pools: [Pool], track: [Spot]) -> Spot { last_dry(pools, ground_crossed(ahead(0), track)) }

const near = Pool { center: ahead(1000), radius: 300 }

test "play resumes at the very edge of the water" {
  expect resume([near], [ahead(650), ahead(900)]) == ahead(700)
}

test "a bank one centimeter wide counts, though the track has no spot on it" {
  far = Pool { center: ahead(1600), radius: 300 }
  expect resume([near, far], [ahead(1250), ahead(1350)]) == ahead(1300)
}

test "a disc that crosses a pond and curls back in resumes on the far side" {
  expect resume([near], [ahead(1400), ahead(1200)]) == ahead(1300)
}

test "a throw from the shore straight into the water gains nothing" {
  expect resume([Pool { center: ahead(300), radius: 300 }], [ahead(200)]) == ahead(0)
}

test "the ground crossed has no gaps, and keeps to the track" (corners: List<(i8, i8)>) {
  track = [ahead(0)] + corners.map(((x, y)) => Spot { x, y })
  crossed = ground_crossed(ahead(0), track)
  expect track.all(spot => crossed.has(spot))
  for i in 1..crossed.size {
    expect (crossed[i].x - crossed[i - 1].x).abs() <= 1
    expect (crossed[i].y - crossed[i - 1].y).abs() <= 1
  }

  for i in 1..track.size {
    for step in steps_between(track[i - 1], track[i]) {
      expect step.vector().distance_to_segment(track[i - 1].vector(), track[i].vector()) <= 0.01
    }
  }
}
