import random
import ./disc { fill_box }
import ./flight { Flight }
import ./geometry { Spot }
import ./notes { sketch }
import ./physics { Release }

// Homeward with nothing on it, so that the throw is from another place and at another heading.
const cleared =
  Hole.without_woods(Layout { name: "Cleared", par: 5, bends: [at(-8.0, 178.0)], half_width: 10.0 })

test "a try flies as its disc would on a hole with nothing in the way" (
  seed: u16,
  release: Release,
) {
  var rng = random.new(seed)
  for disc in fill_box(edit rng) {
    tried = Flight.tried(0, disc.qualities, release)
    thrown = Flight(0, disc.qualities, cleared, Spot { x: 4000, y: 900 }, release)
    expect tried.path.all(frame => frame.touch is :air | :ground)
    expect tried.path.map(frame => (frame.height, frame.bank, frame.touch))
      == thrown.path.map(frame => (frame.height, frame.bank, frame.touch))
    expected = sketch(thrown)
    for i, point in sketch(tried) { expect point.distance_to(expected[i]) < 0.02 }
  }
}
