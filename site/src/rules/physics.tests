import random
import ./disc { fill_box }
import ./fixtures { open_field, steady }
import ./geometry { at }
import ./hole { tee }
import ./layouts { Layout }
import ./water { Pool }

fn path_on(layout: Layout, release: Release, qualities: Qualities = steady) -> List<Frame> {
  fly(qualities, Hole.without_woods(layout), tee, release)
}

fn end_on(layout: Layout, release: Release) -> Frame {
  path_on(layout, release).last() else panic("a path has frames")
}

test "every disc banks one way while it's fast, and back the other way as it slows" (seed: u16) {
  var rng = random.new(seed)
  for disc in fill_box(edit rng) {
    side = rounded(disc.qualities.turn.sign())
    path = path_on(open_field, Release { power: 100 }, qualities: disc.qualities)
    banks = path.filter(frame => frame.touch == :air).map(frame => frame.bank * side)
    expect banks[15] > 0
    expect banks[banks.size - 1] < 0
  }
}

test "more power goes farther, and aim and tilt each move the disc their own way" {
  plain = end_on(open_field, Release { power: 60 }).spot
  expect end_on(open_field, Release { power: 70 }).spot.y > plain.y + 500
  expect end_on(open_field, Release { power: 60, aim: 10 }).spot.x > plain.x + 500
  expect end_on(open_field, Release { power: 60, tilt: 20 }).spot.x > plain.x + 500
  expect end_on(open_field, Release { power: 60, tilt: -20 }).spot.x < plain.x - 500
}

const wooded = Hole(1, 2)

test "every throw comes to rest, and is in the water only if it ends there" (release: Release) {
  path = fly(steady, wooded, tee, release)
  end = path[path.size - 1]
  expect path.size < most_frames
  expect (end.touch == :water) == is_wet(wooded.pools, end.spot)
  expect end.height == 0 or end.touch == :basket
}

test "a trunk knocks a disc back" {
  oak = Tree { place: at(0.0, 5.0), species: :oak, height: 12.0 }
  path = path_on(Layout { ..open_field, sentries: [oak] }, Release { power: 70 })
  expect path.any(frame => frame.touch == :trunk) and path.all(frame => frame.spot.y < 500)
}

test "a disc can be thrown away from a trunk that it lies against" {
  oak = Tree { place: at(0.0, -0.3), species: :oak, height: 12.0 }
  release = Release { power: 30 }
  expect end_on(Layout { ..open_field, sentries: [oak] }, release) == end_on(open_field, release)
}

test "leaves bring a disc down" {
  oak = Tree { place: at(2.0, 30.0), species: :oak, height: 8.0 }
  path = path_on(Layout { ..open_field, sentries: [oak] }, Release { power: 100 })
  expect path.any(frame => frame.touch == :leaves) and path.all(frame => frame.spot.y < 4500)
}

test "a disc flies over water, but sinks if it lands there" {
  pond = Layout { ..open_field, pools: [Pool { center: at(0.0, 20.0).spot(), radius: 1000 }] }
  expect end_on(pond, Release { power: 90 }).touch == :ground
  expect end_on(pond, Release { power: 35 }).touch == :water
}

test "the chains catch a putt, unless it's short, wide or too hard" {
  green = Layout { ..open_field, bends: [at(0.0, 6.0)] }
  expect end_on(green, Release { power: 18 }).touch == :basket
  expect end_on(green, Release { power: 5 }).touch == :ground
  expect end_on(green, Release { power: 18, aim: 12 }).touch == :ground

  blast = path_on(Layout { ..open_field, bends: [at(0.0, 2.0)] }, Release { power: 60 })
  expect blast.any(frame => frame.touch == :chains) and blast.last()?.touch == :ground
}
