// Where discs are tried: flat grass, with nothing in the way.
import ./geometry { at }
import ./hole { Hole }
import ./layouts { Layout }

// Aim is measured from a basket, so there is one, straight ahead. It's farther off than a disc
// would get if it kept its top speed for as long as a flight can last.
pub const meadow = Hole.without_woods(Layout {
  name: "The meadow",
  par: 0,
  bends: [at(0.0, 1000.0)],
  half_width: 0.0,
})
