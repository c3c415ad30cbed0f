// The telescope that the benchmarks and the scripts in test/ read out, and its usual settings.

import readout { Position, Rule, Veto }
import readout/simulator

// There are 900, which is about the size of the ANTARES telescope.
pub fn sensors() -> List<Position> { simulator.strings(36, 25) }

// Four sensors close together, such as a burst beside one string lights up.
pub const strict = Rule {
  min_sensors: 4,
  radius: 50.0,
  within_ns: 300,
  min_charge: 2,
  before_ns: 1000,
  after_ns: 1000,
}

// Very bright light on two sensors that are next to each other.
pub const bright_pair = Rule { ..strict, min_sensors: 2, radius: 20.0, min_charge: 6 }

// The usual background has 60 hits in a slice.
pub const veto = Veto { slice_ns: 1_000_000, limit: 250, quiet: 125 }
