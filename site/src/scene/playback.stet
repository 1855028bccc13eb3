// A flight, partway through being shown.
import ../rules/flight { Flight }
import ../rules/geometry { Vector, to_meters }
import ../rules/physics { Frame }

// Flights are shown a little faster than life.
const frames_per_second = 40.0
const seconds_at_rest = 1.0

pub data Playback { flight: Flight, seconds: F64 = 0.0 }

// The height is in meters, and the bank is in radians.
pub data Pose { place: Vector, height: F64, bank: F64 }

// The first frame in which the disc touched something, and how many seconds ago that was.
pub data Bump { frame: Frame, age: F64 }

pub fn Playback.finished(flight: Flight) -> Playback { Playback { flight, seconds: 60.0 } }

pub fn Playback.is_over(self) -> Bool {
  @seconds >= F64(@flight.path.size) / frames_per_second + seconds_at_rest
}

pub fn Playback.index(self) -> Int {
  (@seconds * frames_per_second).floor().to_int_clamped(0, @flight.path.size - 1)
}

pub fn Playback.path_so_far(self) -> [Frame] {
  claim 0 < result.size <= @flight.path.size and result == @flight.path[..result.size]

  @flight.path[..@index() + 1]
}

pub fn Playback.pose(self) -> Pose {
  (last, next) = (@flight.path[@index()], @flight.path.get(@index() + 1) else @flight.end())
  share = (@seconds * frames_per_second).floor_mod(1.0)
  Pose {
    place: last.spot.vector() + (next.spot.vector() - last.spot.vector()) * share,
    height: to_meters(last.height) + to_meters(next.height - last.height) * share,
    bank: F64(last.bank).to_radians(),
  }
}

pub fn Playback.bumps(self) -> List<Bump> {
  path = @path_so_far()
  var bumps = List<Bump>()
  for i in 1..path.size {
    if path[i].touch != :air and path[i].touch != path[i - 1].touch {
      bumps.push(Bump { frame: path[i], age: @seconds - F64(i) / frames_per_second })
    }
  }

  bumps
}
