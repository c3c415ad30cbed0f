// Simulated hits for a readout: steady background on every sensor, rare bursts of light, and any
// glows that are asked for.
//
// The hits depend only on the Sea's seed, rates, glows and duration, and not on how the sensors are
// shared among readers or how long a batch is.

pub module

import random { Rng }
import ./readout { Hit, Nanoseconds, Position, SensorId, Share, Span, Time }

// All of a burst's hits are at least this bright, and so is one background hit in 4,096.
pub const burst_charge: u32 = 3

// How far a burst can be seen, in meters.
pub const burst_reach = 70.0

const light_meters_per_ns = 0.22  // Light is slower in water.
const gap_bits = 10
const endless_gap = Int.max_value()  // At a rate of 0, the first never comes.

// The bursts draw from the seed's stream 0, and then come the sensors, and then the glows.
const first_glow_stream = 1 + (1 << 32)

// Times a second. Times are whole nanoseconds, so nothing can happen more often than this.
pub type Rate = Int where 0 <= it <= 1_000_000_000

pub data Sea {
  duration_ns: Time,
  seed: Int = 1,
  background_hz: Rate = 60_000,  // This is for each sensor.
  burst_hz: Rate = 100,          // This is for the whole telescope.
  batch_ns: Nanoseconds where it >= 1 = 1_000_000,
  glows: List<Glow> = [],
}

// Sea life that gives one sensor extra background hits for a while.
pub data Glow { sensor: SensorId, extra_hz: Rate, span: Span }

// A flash of light at one sensor's position, which spreads to the others.
pub data Burst { time: Time, origin: Position }

// Returns a telescope of vertical strings on a square grid. The strings are 60 m apart, and the
// sensors on each are 15 m apart.
pub fn strings(count: Size, sensors_on_each: Size) -> List<Position> {
  row = if count == 0 { 1 } else { (count - 1).isqrt() + 1 }
  List.filled_by(count * sensors_on_each, index => {
    (string, floor) = (index / sensors_on_each, index % sensors_on_each)
    Position { x: 60.0 * F64(string % row), y: 60.0 * F64(string / row), z: 15.0 * F64(floor) }
  })
}

// Returns the bursts that happen in this sea, to compare with what the triggers found.
pub fn Sea.bursts(self, sensors: [Position]) -> List<Burst> {
  var stream = Bursts(self), bursts = List<Burst>()
  while stream.next_before(@duration_ns, sensors) is some(burst) { bursts.push(burst) }
  bursts
}

// One reader's part of a sea.
pub type Source {
  sea: Sea,
  sensors: List<Position>,
  share: Share,
  gaps: Gaps,
  backgrounds: List<Background>,
  bursts: Bursts,
  glows: List<Glowing>,
  // Burst light that reaches its sensor in a later batch.
  in_flight: List<Hit> = [],
  until: Int = 0,
}

pub fn Source.new(sea: Sea, sensors: [Position], share: Share) -> Source {
  gaps = Gaps(sea.background_hz)
  backgrounds = List.filled_by(Int(share.end - share.first), index => {
    Background(random.stream(sea.seed, 1 + share.first + index), 0, gaps)
  })

  var glows = List<Glowing>()
  for index, glow in sea.glows {
    has_hits = glow.extra_hz > 0 and glow.span.first < sea.duration_ns
    if has_hits and share.first <= glow.sensor < share.end {
      glows.push(Glowing(glow, random.stream(sea.seed, first_glow_stream + index)))
    }
  }

  Source { sea, sensors: copy sensors, share, gaps, backgrounds, bursts: Bursts(sea), glows }
}

// Adds the next batch. Pass this to `readout.work` as its `read`.
pub fn Source.read(edit self, edit batch: List<Hit>) -> Time? {
  until = min(@until + @sea.batch_ns, @sea.duration_ns)
  while @bursts.next_before(until, @sensors) is some(burst) { @spread(burst) }
  var arriving = @in_flight.filter(hit => hit.time < until)
  @in_flight.retain(hit => hit.time >= until)
  for edit glowing in @glows { glowing.emit(until, edit arriving) }
  arriving.sort_by(hit => (hit.sensor, hit.time))

  var next = 0
  for index, edit background in @backgrounds {
    sensor = @share.first + u32(index)
    while arriving.get(next) is some(hit) and hit.sensor == sensor {
      background.emit(sensor, hit.time, @gaps, edit batch)
      batch.push(hit)
      next += 1
    }

    background.emit(sensor, until, @gaps, edit batch)
  }

  @until = until
  if until < @sea.duration_ns { until } else { none }
}

// A sensor gets more hits, and brighter ones, the nearer it is.
fn Source.spread(edit self, burst: Burst) {
  for sensor in @share.first..@share.end {
    (to, from) = (@sensors[sensor], burst.origin)
    meters = ((to.x - from.x).powi(2) + (to.y - from.y).powi(2) + (to.z - from.z).powi(2)).sqrt()
    if not (meters < burst_reach) { continue }
    arrival = burst.time + whole(meters / light_meters_per_ns)
    count = 1 + whole(6.0 * (1.0 - meters / burst_reach))
    for index in 0..count {
      time = arrival + 9 * index
      charge = burst_charge + u32(count - 1 - index)
      if time < @sea.duration_ns { @in_flight.push(Hit { time, sensor: u32(sensor), charge }) }
    }
  }
}

fn whole(number: F64) -> Int { number.floor().to_int() else panic("the number is small") }

// The times between things that happen at random. Looking one up is much faster than taking a
// logarithm for each hit.
type Gaps { quantiles: [Int; 1 << gap_bits] }

fn Gaps.new(rate: Rate) -> Gaps {
  var quantiles = [endless_gap; 1 << gap_bits]
  if rate > 0 {
    for index, edit gap in quantiles {
      chance = (F64(index) + 0.5) / F64(1 << gap_bits)
      gap = whole(0.5 - chance.ln() * 1e9 / F64(rate))
    }
  }

  Gaps { quantiles }
}

// This uses only the top bits.
fn Gaps.pick(self, bits: u64) -> Int { @quantiles[Int(bits >> (64 - gap_bits))] }

// There are only 1,024 gaps, so sensors that start together would often have their first hits in
// the same nanosecond. A sum of five gaps has values enough, even at 1 Hz. So the first four hits
// are scattered evenly over the time before the fifth, which is how hits that come at random are
// spread.
const scattered_hits = 4

// `scattered` has the times and charges of the hits before `next_time`, with the earliest last.
type Background { rng: Rng, next_time: Int, scattered: List<(Int, u32)> = [] }

fn Background.new(take rng: Rng, start: Int, gaps: Gaps) -> Background {
  first_gap = gaps.pick(rng.next())
  if first_gap == endless_gap { return Background { rng, next_time: endless_gap } }
  draws = List.filled_by(scattered_hits, _ => rng.next())
  length = first_gap + draws.sum(bits => gaps.pick(bits))
  scattered = draws.map(bits => (start + random.new(bits).below(length + 1), charge_of(bits)))
  Background { rng, next_time: start + length, scattered: scattered.sorted_by(hit => -hit.0) }
}

// Adds a sensor's background hits from before `until`.
fn Background.emit(edit self, sensor: u32, until: Int, gaps: Gaps, edit batch: List<Hit>) {
  while @scattered.last() is some((time, charge)) and time < until {
    batch.push(Hit { time, sensor, charge })
    _ = @scattered.pop()
  }

  var rng = @rng, time = @next_time
  while time < until {
    bits = rng.next()
    batch.push(Hit { time, sensor, charge: charge_of(bits) })
    time += gaps.pick(bits)
  }

  (@rng, @next_time) = (rng, time)
}

// Each charge is 64 times as rare as the last. This uses only the bottom bits.
fn charge_of(bits: u64) -> u32 { 1 + u32(bits.trailing_zeros()) / 6 }

// A glow is a second background, which begins and ends.
type Glowing { glow: Glow, gaps: Gaps, light: Background }

fn Glowing.new(glow: Glow, take rng: Rng) -> Glowing {
  gaps = Gaps(glow.extra_hz)
  Glowing { glow, gaps, light: Background(rng, glow.span.first, gaps) }
}

fn Glowing.emit(edit self, until: Int, edit hits: List<Hit>) {
  @light.emit(@glow.sensor, min(until - 1, @glow.span.last) + 1, @gaps, edit hits)
}

// Every reader has its own copy of this, and so sees the same bursts.
type Bursts { rng: Rng, gaps: Gaps, next_time: Int }

fn Bursts.new(sea: Sea) -> Bursts {
  var rng = random.stream(sea.seed, 0)
  gaps = Gaps(sea.burst_hz)
  next_time = gaps.pick(rng.next())
  Bursts { rng, gaps, next_time }
}

fn Bursts.next_before(edit self, until: Int, sensors: [Position]) -> Burst? {
  if @next_time >= until { return none }
  burst = Burst { time: @next_time, origin: try @rng.choice(sensors) }
  @next_time += @gaps.pick(@rng.next())
  burst
}
