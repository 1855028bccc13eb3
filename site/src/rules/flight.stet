// One entry in the notebook: a throw, and the path that it took.
import ./disc { DiscId, Qualities }
import ./geometry { Spot }
import ./hole { Hole, tee }
import ./meadow { meadow }
import ./physics { Frame, Release, fly, launch_heading }

pub type Flight {
  pub readonly disc: DiscId,
  pub readonly release: Release,
  pub readonly heading: F64,
  pub readonly path: List<Frame>,
  // A try is thrown on the meadow, and is no part of any hole.
  pub readonly is_try: Bool = false,
}
  claim @path.size > 0

pub fn Flight.new(
  disc: DiscId,
  qualities: Qualities,
  hole: Hole,
  from: Spot,
  release: Release,
) -> Flight {
  claim result.disc == disc and result.release == release and result.start() == from
  claim identical(result.heading, launch_heading(hole, from, release.aim))
  claim result.path == fly(qualities, hole, from, release) and not result.is_try

  heading = launch_heading(hole, from, release.aim)
  Flight { disc, release, heading, path: fly(qualities, hole, from, release) }
}

pub fn Flight.tried(disc: DiscId, qualities: Qualities, release: Release) -> Flight {
  claim result.disc == disc and result.release == release and result.start() == tee
  claim identical(result.heading, launch_heading(meadow, tee, release.aim))
  claim result.path == fly(qualities, meadow, tee, release) and result.is_try

  Flight { ..Flight(disc, qualities, meadow, tee, release), is_try: true }
}

pub fn Flight.start(self) -> Spot { @path[0].spot }

pub fn Flight.end(self) -> Frame {
  claim result == @path.last()

  @path[@path.size - 1]
}

pub fn Flight.track(self) -> List<Spot> {
  claim result.size == @path.size and every i, frame in @path { result[i] == frame.spot }

  @path.map(frame => frame.spot)
}
