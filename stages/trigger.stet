// Looks for nearby sensors that fire together, and says which windows of time to keep.

import ./hits { Hit, SensorId, Span }

// Where a sensor is, in meters.
pub data Position { x: F64, y: F64, z: F64 }

// A length of time in nanoseconds. Three of these and a Time still add up to an Int.
pub type Nanoseconds = Int where 0 <= it <= 1 << 60

// What a trigger looks for. A sensor fires when it has a hit with at least `min_charge`. The
// trigger fires at that hit if `min_sensors` different sensors, including that one, have fired in
// the last `within_ns`, and all lie within `radius` meters of one of them.
//
// It then keeps the time that it looked back over, with `before_ns` and `after_ns` on either side.
pub data Rule {
  min_sensors: Int where it >= 1,
  radius: F64 where it >= 0.0,
  within_ns: Nanoseconds,
  min_charge: u32 = 0,
  before_ns: Nanoseconds = 0,
  after_ns: Nanoseconds = 0,
}

// How long before a hit the window that it causes begins.
pub fn Rule.lookback(self) -> Int { @within_ns + @before_ns }

type Sensor { position: Position, fired_at: Int = 0, is_recent: Bool = false }

pub type Trigger {
  rule: Rule,
  sensors: List<Sensor>,
  // The sensors that have fired lately, each once. One that's too old stays until a search meets
  // it.
  recent: List<SensorId> = [],
  // The summaries that go past the time that every reader has reached.
  waiting: List<Summary> = [],
}

type Summary { hits: Frozen<List<Hit>>, searched: Size = 0 }

pub fn Trigger.new(rule: Rule, positions: [Position]) -> Trigger {
  Trigger { rule, sensors: positions.map(position => Sensor { position }) }
}

// Takes a reader's bright hits, in time order, to be searched once every reader has got that far.
pub fn Trigger.add(edit self, hits: Frozen<List<Hit>>) { @waiting.push(Summary { hits }) }

// Searches the time before `until`, all of whose hits must have been added. Returns the windows to
// keep, in order, with those that overlap already joined.
pub fn Trigger.search(edit self, until: Int) -> List<Span> {
  var ready = List<Hit>()
  for edit summary in @waiting {
    while summary.hits.get(summary.searched) is some(hit) and hit.time < until {
      if hit.charge >= @rule.min_charge { ready.push(hit) }
      summary.searched += 1
    }
  }

  @waiting.retain(summary => summary.searched < summary.hits.size)
  ready.sort_by_int(hit => hit.time)

  // Hits with the same time can be taken in any order, since the last of a group sees them all.
  var windows = List<Span>()
  for hit in ready {
    @note(hit)
    if not @fires_at(hit) { continue }
    window = Span { first: max(hit.time - @rule.lookback(), 0), last: hit.time + @rule.after_ns }
    if edit windows.last() is some(latest) and window.first <= latest.last {
      latest = Span { first: latest.first, last: window.last }
    } else {
      windows.push(window)
    }
  }

  windows
}

fn Trigger.note(edit self, hit: Hit) {
  edit sensor = @sensors[hit.sensor]
  sensor.fired_at = hit.time
  if sensor.is_recent { return }
  sensor.is_recent = true
  @recent.push(hit.sensor)
}

fn Trigger.fires_at(edit self, hit: Hit) -> Bool {
  since = hit.time - @rule.within_ns
  if @is_center(hit.sensor, since) { return true }

  // That search went through the whole list, so only sensors that fired in time are left in it.
  // Fewer than `min_sensors` of them are near this one, and only those can be its group's center.
  if @recent.size < @rule.min_sensors { return false }
  for index in 0..@recent.size {
    other = @recent[index]
    if other != hit.sensor and @are_near(other, hit.sensor) and @is_center(other, since) {
      return true
    }
  }

  false
}

// Returns whether enough sensors near `center` have fired at or after `since`, and forgets the
// older ones that it meets.
fn Trigger.is_center(edit self, center: SensorId, since: Int) -> Bool {
  var count = 0, index = 0
  while index < @recent.size {
    other = @recent[index]
    if @sensors[other].fired_at < since {
      @sensors[other].is_recent = false
      _ = @recent.swap_remove(index)
      continue
    }

    count += Int(@are_near(center, other))
    if count == @rule.min_sensors { return true }
    index += 1
  }

  false
}

fn Trigger.are_near(self, one: SensorId, other: SensorId) -> Bool {
  a = @sensors[one].position
  b = @sensors[other].position
  (x, y, z) = (a.x - b.x, a.y - b.y, a.z - b.z)
  x * x + y * y + z * z <= @rule.radius * @rule.radius
}
