// Where the water is, and where play resumes after a throw into it.
import ./geometry { Spot }

// A circle of water, with its radius in centimeters. A pond is several that overlap.
pub data Pool { center: Spot, radius: Int }

pub fn Pool.covers(self, spot: Spot) -> Bool {
  (across, along) = (spot.x - @center.x, spot.y - @center.y)
  across * across + along * along < @radius * @radius
}

pub fn is_wet(pools: [Pool], spot: Spot) -> Bool { pools.any(pool => pool.covers(spot)) }

// All the ground that a disc passed over, a centimeter at a time. A fast disc goes most of a meter
// between two spots of its track, which is enough to skip a narrow bank.
pub fn ground_crossed(from: Spot, track: [Spot]) -> List<Spot> {
  claim result.first() == from
  claim result.last() == (track.last() else from)

  var crossed: List<Spot> = [from]
  for spot in track {
    crossed.append(steps_between(crossed[crossed.size - 1], spot))
  }

  crossed
}

// The spots on a straight line, without its start.
fn steps_between(from: Spot, to: Spot) -> List<Spot> {
  claim result.last() == to

  (across, along) = (to.x - from.x, to.y - from.y)
  count = max(across.abs(), along.abs())
  var steps = List<Spot>()
  for step in 1..count {
    steps.push(Spot { x: from.x + across * step / count, y: from.y + along * step / count })
  }

  steps.push(to)
  steps
}

pub fn last_dry(pools: [Pool], crossed: [Spot]) -> Spot {
  require crossed.size > 0 and not is_wet(pools, crossed[0])
  claim is_last_dry(pools, crossed, result)

  var index = crossed.size - 1
  while is_wet(pools, crossed[index]) { index -= 1 }

  crossed[index]
}

// The spot was crossed, it's dry, and all that was crossed after it is wet.
pub spec fn is_last_dry(pools: [Pool], crossed: [Spot], spot: Spot) -> Bool {
  not is_wet(pools, spot) and any index in 0..crossed.size {
    crossed[index] == spot
      and every later in index + 1..crossed.size { is_wet(pools, crossed[later]) }
  }
}
