// Where the player is: at some spot on a hole, or on the meadow.
import ./geometry { Spot }
import ./hole { Hole, tee }
import ./meadow { meadow }
import ./physics { Aim, launch_heading }

pub type Venue = hole(hole: read Hole, lie: Spot) | meadow

// The spot that they throw from.
pub fn Venue.lie(self) -> Spot {
  match self {
    :hole(_, lie) => lie
    :meadow => tee
  }
}

// Which way a throw with this aim sets off.
pub fn Venue.heading(self, aim: Aim) -> F64 {
  match self {
    :hole(hole, lie) => launch_heading(hole, lie, aim)
    :meadow => launch_heading(meadow, tee, aim)
  }
}
