// One entry in the notebook: a throw, and the path that it took.
import ./disc { DiscId, Qualities }
import ./geometry { Spot }
import ./hole { Hole }
import ./physics { Frame, Release, fly, launch_heading }

pub type Flight {
  pub readonly disc: DiscId,
  pub readonly release: Release,
  pub readonly heading: F64,
  pub readonly path: List<Frame>,
}
  claim @path.size > 0

pub fn Flight.new(
  disc: DiscId,
  qualities: Qualities,
  hole: Hole,
  from: Spot,
  release: Release,
) -> Flight {
  claim result.disc == disc and result.release == release and result.start() == from
  claim identical(result.heading, launch_heading(hole, from, release.aim))
  claim result.path == fly(qualities, hole, from, release)

  heading = launch_heading(hole, from, release.aim)
  Flight { disc, release, heading, path: fly(qualities, hole, from, release) }
}

pub fn Flight.start(self) -> Spot { @path[0].spot }

pub fn Flight.end(self) -> Frame {
  claim result == @path.last()

  @path[@path.size - 1]
}

pub fn Flight.track(self) -> List<Spot> {
  claim result.size == @path.size and every i, frame in @path { result[i] == frame.spot }

  @path.map(frame => frame.spot)
}
