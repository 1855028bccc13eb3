import random
import ../rules/disc { fill_box }
import ../rules/flight { Flight }
import ../rules/physics { Release }

test "the hardest throws of every disc stop well short of the trees" (seed: u16) {
  var nearest = F64.infinity()
  for tree in tree_line {
    nearest = min(nearest, tree.place.length() - tree.crown_radius())
  }

  var rng = random.new(seed)
  for disc in fill_box(edit rng) {
    for tilt in -40..=40 by 10 {
      flight = Flight.tried(0, disc.qualities, Release { power: 100, tilt })
      expect flight.track().all(spot => spot.vector().length() < nearest - 5.0)
    }
  }
}

test "there's a marker every 25 m, as far off as it says, whichever way the player aims" {
  for marker in markers {
    expect marker.place.length().is_near(F64(marker.meters), 1e-9)
  }

  for aim in -90..=90 {
    ahead = markers.filter(
      marker => marker.place.turned(-F64(aim).to_radians()).heading().to_degrees().abs() < 15.1
    )
    expect Set.of(ahead.map(marker => marker.meters)) == Set.of([25, 50, 75, 100])
  }
}
