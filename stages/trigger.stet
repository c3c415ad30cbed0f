// Looks for nearby sensors that fire together, and says which windows of time to keep.

import ./hits { Hit, SensorId, Span }
import ./order { Sorter }

// Where a sensor is, in meters.
pub data Position { x: F64, y: F64, z: F64 }

// A length of time in nanoseconds. Three of these and a Time still add up to an Int.
pub type Nanoseconds = Int where 0 <= it <= 1 << 60

// What a trigger looks for. A sensor fires when it has a hit with at least `min_charge`. The
// trigger fires at that hit if `min_sensors` different sensors, including that one, have fired in
// the last `within_ns`, and all lie within `radius` meters of one of them.
//
// It then keeps the time that it looked back over, with `before_ns` and `after_ns` on either side.
pub data Rule {
  min_sensors: Int where it >= 1,
  radius: F64 where it >= 0.0,
  within_ns: Nanoseconds,
  min_charge: u32 = 0,
  before_ns: Nanoseconds = 0,
  after_ns: Nanoseconds = 0,
}

// How long before a hit the window that it causes begins.
pub fn Rule.lookback(self) -> Int { @within_ns + @before_ns }

// The bright hits of a batch that covers the time `since..until`, in any order.
pub data Summary { hits: Frozen<List<Hit>>, since: Int, until: Int }

type Sensor {
  position: Position,
  fired_at: Int = 0,
  is_recent: Bool = false,
  counted_in: Int = 0,  // The latest glance that counted it.
}

// A glance looks back over this many hits, and this many are taken for each try at a shortcut.
const glance_size = 32
const glances_at_once = 3

pub type Trigger {
  rule: Rule,
  sensors: List<Sensor>,
  // The sensors that have fired lately, each once. One that's too old stays until a search meets
  // it.
  recent: List<SensorId> = [],
  // The summaries that no search has reached.
  waiting: List<Summary> = [],
  // What's left of those that a search ended in.
  remainders: List<Remainder> = [],
  glances: Int = 0,
  // These are kept only so that their memory is used again.
  ready: List<Hit> = [],
  sorter: Sorter = Sorter(),
}

// Its hits are sorted, so that each short search needn't read them all again.
type Remainder { hits: List<Hit>, searched: Size = 0 }

pub fn Trigger.new(rule: Rule, positions: [Position]) -> Trigger {
  Trigger { rule, sensors: positions.map(position => Sensor { position }) }
}

// Takes a summary, to be searched once every reader has got that far.
pub fn Trigger.add(edit self, take summary: Summary) { @waiting.push(summary) }

// Searches the time before `until`, all of whose hits must have been added. Returns the windows to
// keep, in order, with those that overlap already joined.
pub fn Trigger.search(edit self, until: Int) -> List<Span> {
  // Hits with the same time can be taken in any order, since the last of a group sees them all.
  var hits = @take_before(until)
  @sorter.sort(edit hits)
  var windows = List<Span>(), index = 0, noted = 0, glanced = 0
  while @next_crowded(hits, index) is some(crowded) {
    @note_up_to(hits[noted..=crowded])
    (index, noted) = (crowded + 1, crowded + 1)
    if not @fires_at(hits[crowded]) { continue }

    // A burst fires at most of its hits, but only the first and last of those matter.
    var window = @window_at(hits[crowded])
    if index >= glanced {
      glanced = index
      while glanced < hits.size and @window_at(hits[glanced]).first <= window.last { glanced += 1 }
      if @find_late_firing(hits[..glanced], index) is some(late) {
        window.last = @window_at(hits[late]).last
        index = late + 1
      }
    }

    if edit windows.last() is some(latest) and window.first <= latest.last {
      latest.last = window.last
    } else {
      windows.push(window)
    }
  }

  @note_up_to(hits[noted..])
  @ready = hits
  windows
}

// Removes and returns the hits from before `until` that are bright enough for this trigger.
fn Trigger.take_before(edit self, until: Int) -> List<Hit> {
  min_charge = @rule.min_charge
  var ready = @ready.take()
  ready.clear()
  for summary in @waiting {
    if summary.until <= until {
      for hit in summary.hits.value {
        if hit.charge >= min_charge { ready.push(hit) }
      }
    } else if summary.since < until {
      var hits = summary.hits.filter(hit => hit.charge >= min_charge)
      @sorter.sort(edit hits)
      @remainders.push(Remainder { hits })
    }
  }

  for edit remainder in @remainders {
    left = remainder.hits[remainder.searched..]
    count = left.partition_point(hit => hit.time < until)
    ready.extend(left[..count])
    remainder.searched += count
  }

  @waiting.retain(summary => summary.since >= until and summary.until > until)
  @remainders.retain(remainder => remainder.searched < remainder.hits.size)
  ready
}

fn Trigger.window_at(self, hit: Hit) -> Span {
  Span { first: max(hit.time - @rule.lookback(), 0), last: hit.time + @rule.after_ns }
}

// Whether enough hits may have come just before this one for the trigger to fire. Most are alone.
inline fn Trigger.is_crowded(self, hits: [Hit], index: Int) -> Bool {
  earlier = hits.get(index - (@rule.min_sensors - 1)) else return true
  hits[index].time - earlier.time <= @rule.within_ns
}

fn Trigger.next_crowded(self, hits: [Hit], from: Int) -> Int? {
  for index in from..hits.size {
    if @is_crowded(hits, index) { return index }
  }

  none
}

// Looks at the last few hits from `from` on for one that's sure to fire the trigger.
fn Trigger.find_late_firing(edit self, hits: [Hit], from: Int) -> Int? {
  var glances_left = glances_at_once
  for index in reverse from..hits.size {
    if not @is_crowded(hits, index) { continue }
    if @fires_at_a_glance(hits[..=index]) { return index }
    glances_left -= 1
    if glances_left == 0 { break }
  }

  none
}

// Returns true only if the trigger fires at the last of these hits, but may miss that it does.
fn Trigger.fires_at_a_glance(edit self, hits: [Hit]) -> Bool {
  center = hits[hits.size - 1]
  @glances += 1
  var count = 0
  for hit in reverse hits.last_items(glance_size) {
    if hit.time < center.time - @rule.within_ns { break }
    count += Int(
      (@sensors[hit.sensor].counted_in != @glances) & @are_near(center.sensor, hit.sensor)
    )
    @sensors[hit.sensor].counted_in = @glances
    if count == @rule.min_sensors { return true }
  }

  false
}

// Notes those of the hits that can still count at the last one's time.
fn Trigger.note_up_to(edit self, hits: [Hit]) {
  last = hits.last() else return
  too_old = hits.find_last_where(hit => hit.time < last.time - @rule.within_ns) else -1
  for hit in hits[too_old + 1..] { @note(hit) }
}

fn Trigger.note(edit self, hit: Hit) {
  edit sensor = @sensors[hit.sensor]
  sensor.fired_at = hit.time
  if sensor.is_recent { return }
  sensor.is_recent = true
  @recent.push(hit.sensor)
}

fn Trigger.fires_at(edit self, hit: Hit) -> Bool {
  if @recent.size < @rule.min_sensors { return false }
  since = hit.time - @rule.within_ns
  if @is_center(hit.sensor, since) { return true }

  // That search went through the whole list, so only sensors that fired in time are left in it.
  // Fewer than `min_sensors` of them are near this one, and only those can be its group's center.
  if @recent.size < @rule.min_sensors { return false }
  for index in 0..@recent.size {
    other = @recent[index]
    if other != hit.sensor and @are_near(other, hit.sensor) and @is_center(other, since) {
      return true
    }
  }

  false
}

// Returns whether enough sensors near `center` have fired at or after `since`, and forgets the
// older ones that it meets.
fn Trigger.is_center(edit self, center: SensorId, since: Int) -> Bool {
  var count = 0, index = 0
  while index < @recent.size {
    other = @recent[index]
    if @sensors[other].fired_at < since {
      @sensors[other].is_recent = false
      _ = @recent.swap_remove(index)
      continue
    }

    count += Int(@are_near(center, other))
    if count == @rule.min_sensors { return true }
    index += 1
  }

  false
}

fn Trigger.are_near(self, one: SensorId, other: SensorId) -> Bool {
  a = @sensors[one].position
  b = @sensors[other].position
  (x, y, z) = (a.x - b.x, a.y - b.y, a.z - b.z)

  // The square of such a radius would overflow or vanish, and so equal those of other distances.
  if not (1e-150 <= @rule.radius <= 1e150) { return x.hypot(y).hypot(z) <= @rule.radius }
  x * x + y * y + z * z <= @rule.radius * @rule.radius
}
