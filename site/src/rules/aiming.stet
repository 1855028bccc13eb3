// Helps the player to set up a throw. Nothing here knows which disc is in hand.
import ./geometry { rounded }
import ./physics { Power, Release }

// These fit a curve to how far a middling disc goes.
const power_for_a_meter = 6.2
const power_exponent = 0.61

pub fn usual_range(power: Power) -> F64 {
  (F64(power) / power_for_a_meter).pow(1.0 / power_exponent)
}

// A flat throw straight at a basket that's so many meters off, with the power to the nearest 5%.
pub fn first_guess(meters: F64) -> Release {
  power = power_for_a_meter * meters.pow(power_exponent)
  Release { power: (rounded(power / 5.0) * 5).clamp(10, 100) }
}
