// Where the water is, and where play resumes after a throw into it.
import ./geometry { Spot }

// A circle of water, with its radius in centimeters. A pond is several that overlap.
pub data Pool { center: Spot, radius: Int }

pub fn Pool.covers(self, spot: Spot) -> Bool {
  (across, along) = (spot.x - @center.x, spot.y - @center.y)
  across * across + along * along < @radius * @radius
}

// Ground is wet if it's less than some pool's radius from its center, so the very edge is dry.
pub fn is_wet(pools: [Pool], spot: Spot) -> Bool {
  claim result == any pool in pools {
    distance_squared(pool.center, spot) < pool.radius * pool.radius
  }

  pools.any(pool => pool.covers(spot))
}

spec fn distance_squared(a: Spot, b: Spot) -> Int {
  (b.x - a.x) * (b.x - a.x) + (b.y - a.y) * (b.y - a.y)
}

spec fn are_touching(a: Spot, b: Spot) -> Bool { -1 <= b.x - a.x <= 1 and -1 <= b.y - a.y <= 1 }

// The spot is between the two ends, and within a centimeter of the line that joins them.
spec fn is_on_line(spot: Spot, from: Spot, to: Spot) -> Bool {
  (across, along) = (to.x - from.x, to.y - from.y)
  area = (spot.x - from.x) * along - (spot.y - from.y) * across
  min(from.x, to.x) <= spot.x <= max(from.x, to.x)
    and min(from.y, to.y) <= spot.y <= max(from.y, to.y)
    and area.abs() <= max(across.abs(), along.abs())
}

// The spots go straight to each spot of the track in turn, and nowhere else.
spec fn follows_track(crossed: [Spot], from: Spot, track: [Spot]) -> Bool {
  to = track.last() else return crossed == [from]
  crossed.last() == to and any turn in 1..crossed.size {
    follows_track(crossed[..turn], from, track[..track.size - 1])
      and every spot in crossed[turn..] { is_on_line(spot, crossed[turn - 1], to) }
  }
}

// All the ground that a disc passed over, a centimeter at a time. A fast disc goes most of a meter
// between two spots of its track, which is enough to skip a narrow bank.
pub fn ground_crossed(from: Spot, track: [Spot]) -> List<Spot> {
  claim result.first() == from
  claim result.last() == (track.last() else from)
  claim every i in 1..result.size { are_touching(result[i - 1], result[i]) }
  claim follows_track(result, from, track)

  var crossed: List<Spot> = [from]
  for spot in track {
    crossed.append(steps_between(crossed[crossed.size - 1], spot))
  }

  crossed
}

// The spots on a straight line, without its start.
fn steps_between(from: Spot, to: Spot) -> List<Spot> {
  claim result.last() == to
  claim are_touching(from, result[0])
  claim every i in 1..result.size { are_touching(result[i - 1], result[i]) }
  claim every spot in result { is_on_line(spot, from, to) }

  (across, along) = (to.x - from.x, to.y - from.y)
  count = max(across.abs(), along.abs())
  var steps = List<Spot>()
  for step in 1..count {
    invariant steps.size == step - 1
    invariant every i, spot in steps {
      spot.x == from.x + across * (i + 1) / count and spot.y == from.y + along * (i + 1) / count
    }

    invariant every i in 1..steps.size { are_touching(steps[i - 1], steps[i]) }
    invariant every spot in steps { is_on_line(spot, from, to) }

    proof steps_are_short(across, step, count)
    proof steps_are_short(along, step, count)
    proof steps_keep_to_line(across, along, step, count)
    steps.push(Spot { x: from.x + across * step / count, y: from.y + along * step / count })
  }

  proof if count > 0 {
    steps_are_short(across, count, count)
    steps_are_short(along, count, count)
  }

  steps.push(to)
  steps
}

proof fn steps_are_short(distance: Int, step: Int, count: Int) {
  require 1 <= step <= count, distance.abs() <= count
  claim -1 <= distance * step / count - distance * (step - 1) / count <= 1
}

proof fn steps_keep_to_line(across: Int, along: Int, step: Int, count: Int) {
  require 1 <= step <= count, count == max(across.abs(), along.abs())
  claim -count <= (across * step / count) * along - (along * step / count) * across <= count
}

pub fn last_dry(pools: [Pool], crossed: [Spot]) -> Spot {
  require crossed.size > 0 and not is_wet(pools, crossed[0])
  claim is_last_dry(pools, crossed, result)

  var index = crossed.size - 1
  while is_wet(pools, crossed[index]) { index -= 1 }

  crossed[index]
}

// The spot was crossed, it's dry, and all that was crossed after it is wet.
pub spec fn is_last_dry(pools: [Pool], crossed: [Spot], spot: Spot) -> Bool {
  not is_wet(pools, spot) and any index in 0..crossed.size {
    crossed[index] == spot
      and every later in index + 1..crossed.size { is_wet(pools, crossed[later]) }
  }
}
