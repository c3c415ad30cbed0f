// Hits, rules and setups that several files of tests share.

import readout { BlindSpan, Hit, Rule, Setup, Span, Veto }
import ../stages/plain

pub fn hit(sensor: u32, time: Int, charge: u32 = 1) -> Hit { Hit { time, sensor, charge } }

pub fn dim_at(times: [Int]) -> List<Hit> { times.map(time => hit(0, time)) }

pub fn veto_of(first: Int, last: Int, vetoed: Int) -> BlindSpan {
  BlindSpan { sensor: 0, span: Span { first, last }, lost: 0, is_veto: true, vetoed }
}

pub const pair = Rule { min_sensors: 2, radius: 10.0, within_ns: 3, min_charge: 5, after_ns: 4 }
pub const flash = Rule { min_sensors: 1, radius: 0.0, within_ns: 0, min_charge: 9, before_ns: 8 }

// It has four sensors, and its readers keep in step with the other threads.
pub fn small_setup(ring_size: Size) -> Setup {
  Setup {
    sensors: plain.line_of(4),
    triggers: [pair, flash],
    ring_size,
    readers: 2,
    builders: 2,
    max_lead_ns: 0,
  }
}

pub const neighbors = Rule {
  min_sensors: 2,
  radius: 15.0,
  within_ns: 10,
  min_charge: 2,
  before_ns: 5,
  after_ns: 5,
}

// It has one reader, one builder and roomy rings.
pub fn three_sensors(triggers: [Rule] = [neighbors]) -> Setup {
  Setup { sensors: plain.line_of(3), triggers, ring_size: 100 }
}

pub const usual_veto = Veto { slice_ns: 100, limit: 4, quiet: 1 }

pub fn glow_setup(readers: Size = 1) -> Setup {
  Setup { ..three_sensors(), readers, veto: usual_veto }
}

pub type Few = Int where 1 <= it <= 3
pub type Lead = Int where 0 <= it <= 40

pub data DiskFull {}

// The ways in which a test can stop a run.
pub type Mishap = bad_batch | source_fails | on_event_fails | on_blind_fails | cancel
