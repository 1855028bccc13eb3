// A disc and a hole for the tests that want one without dealing a box.
import ./disc { Qualities }
import ./geometry { at }
import ./layouts { Layout }

pub const steady = Qualities { cruise: 15.0, drag: 0.015, stall: 11.5, turn: 0.18, fade: -0.45 }

// There's nothing in the way, and no disc reaches its basket.
pub const open_field = Layout {
  name: "Open Field",
  par: 3,
  bends: [at(0.0, 500.0)],
  half_width: 50.0,
}
