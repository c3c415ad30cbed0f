// Looks for nearby sensors that fire together, and says which windows of time to keep.

part trigger_terms, proofs/firing

import ./cancels { Pace }
import ./hits { Hit, SensorId, Span, are_in_time_order, at_least }
import ./order { Sorter }
import ./prescaler { Prescale }
import ./summaries { Summary, are_true, count_bright }

// Where a sensor is, in meters.
pub data Position { x: F64, y: F64, z: F64 }

// A length of time in nanoseconds. Three of these and a Time still add up to an Int.
pub type Nanoseconds = Int where 0 <= it <= 1 << 60

// What a trigger looks for. A sensor fires when it has a hit with at least `min_charge`. The
// trigger fires at that hit if `min_sensors` different sensors, including that one, have fired in
// the last `within_ns`, and all lie within `radius` meters of one of them.
//
// It then keeps the time that it looked back over, with `before_ns` and `after_ns` on either side.
// Such windows that overlap are one candidate, and with a `prescale` of N it keeps only its first
// candidate and every Nth after it.
pub data Rule {
  min_sensors: Int where it >= 1,
  radius: F64 where it >= 0.0,
  within_ns: Nanoseconds,
  min_charge: u32 = 0,
  before_ns: Nanoseconds = 0,
  after_ns: Nanoseconds = 0,
  prescale: Prescale = 1,
}

// How long before a hit the window that it causes begins.
pub fn Rule.lookback(self) -> Int { @within_ns + @before_ns }

type Sensor {
  fired_at: Int = 0,
  is_recent: Bool = false,
  counted_in: Int = 0,  // The latest glance that counted it.
}

// A glance looks back over this many hits, and this many are taken for each try at a shortcut.
const glance_size = 32
const glances_at_once = 3

pub type Trigger {
  rule: Rule,
  positions: List<Position>,
  sensors: List<Sensor>,
  // The sensors that have fired lately, each once. One that's too old stays until a search meets
  // it.
  recent: List<SensorId> = [],
  // The hits that earlier searches were given, but that were from after their time.
  remainders: List<Remainder> = [],
  glances: Int = 0,
  latest_searched: Int = 0,  // The time of the latest hit in any search.
  pace: Pace = Pace(),       // This counts the distances that it measures.
  // These are kept only so that their memory is used again.
  ready: List<Hit> = [],
  sorter: Sorter = Sorter(),
  // The hits of all the earlier searches, in time order.
  seen: ProofOnly<List<Hit>> = proof_only([]),
}

// Its hits are sorted, so that each short search needn't read them all again.
type Remainder { hits: List<Hit>, searched: Size = 0 }
  claim @searched <= @hits.size and are_in_time_order(@hits)

pub fn Trigger.new(rule: Rule, positions: [Position]) -> Trigger {
  claim result.is_sound()
    and result.seen.is_empty()
    and identical(result.watch(), Watch { rule, positions })
  claim result.remainders.is_empty()

  Trigger { rule, positions, sensors: positions.map(_ => Sensor {}) }
}

// Searches the time before `until`, all of whose hits must be in these summaries or in those of
// earlier searches. Returns the windows to keep, in order, with those that overlap already joined.
// It may fail if its thread is canceled, and the trigger is then of no more use.
pub fn Trigger.search(edit self, take summaries: List<Summary>, until: Int) -> List<Span> {
  proved require @is_sound()
  claim if succeeds { @is_sound() and (old @seen).is_prefix_of(@seen) }

  // It searches each bright hit that it's given once, as soon as `until` has passed it.
  claim if succeeds and are_true(summaries) {
    @has_taken(old self, summaries, @seen[old @seen.size..], until)
  }

  // They're the windows of just the hits at which the rule fires, whatever shortcuts were taken.
  claim if succeeds {
    @watch().search_of(old @seen, @seen[old @seen.size..]).gives(result)
  }

  // Only a cancel makes it fail.
  claim if fails { cancels.check failed _ }

  // Hits with the same time can be taken in any order, since the last of a group sees them all.
  var hits = @take_before(summaries, until)
  @sorter.sort(edit hits)
  if not hits.is_empty() {
    if hits[0].time < @latest_searched { panic("no hit is added after its time has been searched") }
    @latest_searched = hits[hits.size - 1].time
  }

  windows = @windows_in(hits)
  @seen = proof_only(@seen + hits)
  @ready = hits
  windows
}

fn Trigger.windows_in(edit self, hits: [Hit]) -> List<Span> {
  spec search = (old self).watch().search_of(old @seen, hits)

  proved require @is_tidy()
    and @has_noted(@seen)
    and are_in_time_order(@seen + hits)
    and are_in_time_order(hits)
  claim if succeeds {
    @is_tidy() and @has_noted(@seen + hits) and search.gives(result)
  }

  var windows = List<Span>(), index = 0, noted = 0, glanced = 0
  loop {
    invariant 0 <= noted <= index <= hits.size and @is_tidy() and @has_noted(@seen + hits[..noted])

    // The windows are right for all the hits before `index`, including those that were skipped.
    invariant search.has_given(windows, index)

    crowded = @next_crowded(hits, index)
    proof passes_over(search, windows, index, crowded)
    if crowded == hits.size { break }
    @note_up_to(hits[..crowded + 1], noted)
    (index, noted) = (crowded + 1, crowded + 1)
    if not @fires_at(hits[..crowded + 1]) { continue }

    // A burst fires at most of its hits, but only the first and last of those matter.
    var window = @window_at(hits[crowded])
    if index >= glanced {
      glanced = index
      while glanced < hits.size and @window_at(hits[glanced]).first <= window.last { glanced += 1 }

      if @find_late_firing(hits, index, glanced) is some(late) {
        window.last = @window_at(hits[late]).last
        index = late + 1
      }
    }

    add_burst(edit windows, window, proof_only(search), proof_only(crowded), proof_only(index - 1))
  }

  @note_up_to(hits, noted)
  windows
}

// Adds the window of a burst, which fired at the hits `first` and `last`.
inline fn add_burst(
  edit windows: List<Span>,
  window: Span,
  search: ProofOnly<Search>,
  first: ProofOnly<Int>,
  last: ProofOnly<Int>,
) {
  proved require 0 <= first <= last < search.hits.size and are_in_time_order(search.hits)
  proved require search.has_given(windows, first) and search.fires[first] and search.fires[last]
  proved require window.first == search.first_at(first) and window.last == search.last_at(last)
  proved require search.first_at(last) <= search.last_at(first)
  claim search.has_given(windows, last + 1)

  if edit windows.last() is some(latest) and window.first <= latest.last {
    latest.last = window.last
  } else {
    windows.push(window)
  }
}

// Returns the hits from before `until` that are bright enough for this trigger, and keeps the later
// ones.
fn Trigger.take_before(edit self, take summaries: List<Summary>, until: Int) -> List<Hit> {
  claim if are_true(summaries) { @has_taken(old self, summaries, result, until) }

  var ready = @ready.take()
  ready.clear()
  @open_summaries(summaries, until, edit ready)
  @take_remainders(until, edit ready)
  ready
}

// Copies each summary's bright hits to `ready`, or to a remainder if it reaches past `until`.
fn Trigger.open_summaries(edit self, summaries: [Summary], until: Int, edit ready: List<Hit>) {
  proved require ready.is_empty()
  claim every hit: Hit {
    ready.count_of(hit) + count_left(@remainders, hit) == (old self).count_waiting(summaries, hit)
  }

  claim if are_true(summaries) {
    every hit in ready { hit.time < until }
  }

  min_charge = @rule.min_charge
  for index, summary in summaries {
    invariant if are_true(summaries) {
      every hit in ready { hit.time < until }
    }

    invariant every hit: Hit {
      ready.count_of(hit) + count_left(@remainders, hit)
        == count_left(old @remainders, hit) + count_bright(summaries[..index], hit, min_charge)
    }

    if summary.until <= until {
      add_bright(edit ready, summary.hits.value, min_charge)
    } else {
      var hits = List<Hit>()
      add_bright(edit hits, summary.hits.value, min_charge)
      @sorter.sort(edit hits)
      @remainders.push(Remainder { hits })
    }
  }
}

inline fn add_bright(edit bright: List<Hit>, hits: [Hit], min_charge: u32) {
  claim bright == old bright + at_least(hits, min_charge)

  for hit in hits {
    if hit.charge >= min_charge { bright.push(hit) }
  }
}

fn Trigger.take_remainders(edit self, until: Int, edit ready: List<Hit>) {
  claim every hit: Hit {
    taken = if hit.time < until { count_left(old @remainders, hit) } else { 0 }
    ready.count_of(hit) == (old ready).count_of(hit) + taken
      and count_left(@remainders, hit) == count_left(old @remainders, hit) - taken
  }

  for index in 0..@remainders.size {
    invariant @remainders.size == old @remainders.size
      and every later in index..@remainders.size { @remainders[later] == (old @remainders)[later] }
    invariant every hit: Hit {
      before = count_left((old @remainders)[..index], hit)
      taken = if hit.time < until { before } else { 0 }
      ready.count_of(hit) == (old ready).count_of(hit) + taken
        and count_left(@remainders[..index], hit) == before - taken
    }

    spec done = @remainders[..index]
    @remainders[index].take_before(until, edit ready)
    prove @remainders[..index + 1] == done + [@remainders[index]]
  }

  @remainders.retain(remainder => remainder.searched < remainder.hits.size)
}

fn Remainder.take_before(edit self, until: Int, edit ready: List<Hit>) {
  claim every hit: Hit {
    taken = if hit.time < until { (old self).count_left(hit) } else { 0 }
    ready.count_of(hit) == (old ready).count_of(hit) + taken
      and @count_left(hit) == (old self).count_left(hit) - taken
  }

  left = @hits[@searched..]
  count = left.partition_point(hit => hit.time < until)
  ready.extend(left[..count])
  @searched += count
}

fn Trigger.window_at(self, hit: Hit) -> Span {
  Span { first: max(hit.time - @rule.lookback(), 0), last: hit.time + @rule.after_ns }
}

// Whether enough hits may have come just before this one for the trigger to fire. Most are alone.
inline fn Trigger.is_crowded(self, hits: [Hit], index: Int) -> Bool {
  earlier = hits.get(index - (@rule.min_sensors - 1)) else return true
  hits[index].time - earlier.time <= @rule.within_ns
}

// Returns the index of the first crowded hit from `from` on, or the list's size if there's none.
fn Trigger.next_crowded(self, hits: [Hit], from: Int) -> Int {
  proved require 0 <= from <= hits.size and are_in_time_order(@seen + hits)
  claim from <= result <= hits.size
  claim every index in from..result { not @watch().search_of(@seen, hits).fires[index] }

  for index in from..hits.size {
    if @is_crowded(hits, index) { return index }
    proof needs_a_crowd(@watch(), @seen + hits[..index + 1])
  }

  hits.size
}

// Looks at the last few hits in `from..end` for one that's sure to fire the trigger.
fn Trigger.find_late_firing(edit self, hits: [Hit], from: Int, end: Int) -> Int? {
  proved require @is_tidy()
  claim @is_tidy() and has_same_notes(@sensors, old @sensors)
  claim if result is some(index) {
    from <= index < end and @watch().search_of(@seen, hits).fires[index]
  }

  var glances_left = glances_at_once
  for index in reverse from..end {
    if not @is_crowded(hits, index) { continue }
    if @fires_at_a_glance(hits[..index + 1]) { return index }
    glances_left -= 1
    if glances_left == 0 { break }
  }

  none
}

// Returns true only if the trigger fires at the last of these hits, but may miss that it does.
fn Trigger.fires_at_a_glance(edit self, hits: [Hit]) -> Bool {
  proved require @is_tidy()
  claim @is_tidy() and has_same_notes(@sensors, old @sensors)
  claim if result { @watch().fires(@seen + hits) }

  center = hits[hits.size - 1]
  @glances += 1
  spec lately = @watch().fired_lately(@seen + hits)
  spec var counted = List<SensorId>()
  var count = 0
  for index in reverse max(hits.size - glance_size, 0)..hits.size {
    invariant has_same_notes(@sensors, old @sensors)
      and count == @watch().count_near(center.sensor, counted)
    invariant every id, sensor in @sensors {
      sensor.counted_in <= @glances and (sensor.counted_in == @glances) == is_among(id, counted)
    }

    hit = hits[index]
    if hit.time < center.time - @rule.within_ns { break }
    count += Int(
      (@sensors[hit.sensor].counted_in != @glances) & @are_near(center.sensor, hit.sensor)
    )
    @sensors[hit.sensor].counted_in = @glances
    proof counts_one_more(@watch(), center.sensor, counted, hit.sensor)
    spec counted = counted + [hit.sensor]
    proof counts_no_more(@watch(), center.sensor, counted, lately)
    if count == @rule.min_sensors { return true }
  }

  false
}

// Notes those of `hits[from..]` that can still count at the last one's time.
fn Trigger.note_up_to(edit self, hits: [Hit], from: Int) {
  proved require 0 <= from <= hits.size and are_in_time_order(@seen + hits)
  proved require @is_tidy() and @has_noted(@seen + hits[..from])
  claim @is_tidy() and @has_noted(@seen + hits)

  last = hits[from..].last() else return
  since = last.time - @rule.within_ns
  too_old = hits[from..].find_last_where(hit => hit.time < since) else -1
  spec all = @seen + hits

  for index in from + too_old + 1..hits.size {
    invariant @is_tidy() and @notes_only(all) and @notes_all(all[..@seen.size + index], since)

    @note(hits[index])
  }
}

fn Trigger.note(edit self, hit: Hit) {
  proved require @is_tidy()
  claim @is_tidy()
    and hit.sensor < @sensors.size
    and @sensors == (old @sensors).with_item_at(hit.sensor, Sensor {
      ..(old @sensors)[hit.sensor],
      fired_at: hit.time,
      is_recent: true,
    })

  edit sensor = @sensors[hit.sensor]
  sensor.fired_at = hit.time
  if sensor.is_recent { return }
  sensor.is_recent = true
  @recent.push(hit.sensor)
}

// Whether the trigger fires at the last of these hits.
fn Trigger.fires_at(edit self, hits: [Hit]) -> Bool {
  spec all = old @seen + hits

  proved require @is_tidy() and @has_noted(all) and not hits.is_empty()
  claim if succeeds {
    @is_tidy() and @has_noted(all) and result == @watch().fires(all)
  }

  hit = hits[hits.size - 1]
  since = hit.time - @rule.within_ns
  spec lately = @watch().fired_lately(all)
  proof needs_enough(@watch(), all, @recent)
  if @recent.size < @rule.min_sensors { return false }
  @pace.spend(@recent.size)
  if @is_center(hit.sensor, since, proof_only(lately)) { return true }

  // That search went through the whole list, so only sensors that fired in time are left in it.
  // Fewer than `min_sensors` of them are near this one, and only those can be its group's center.
  proof needs_enough(@watch(), all, @recent)
  if @recent.size < @rule.min_sensors { return false }
  spec (recent, sensors) = (@recent, @sensors)
  for index in 0..@recent.size {
    invariant @recent == recent and @sensors == sensors
    invariant every tried in 0..index { not @watch().is_center(recent[tried], hit.sensor, lately) }

    other = @recent[index]
    if other == hit.sensor or not @are_near(other, hit.sensor) { continue }
    @pace.spend(@recent.size)
    if @is_center(other, since, proof_only(lately)) { return true }
  }

  false
}

// Returns whether enough sensors near `center` have fired at or after `since`, and forgets the
// older ones that it meets.
fn Trigger.is_center(
  edit self,
  center: SensorId,
  since: Int,
  lately: ProofOnly<List<SensorId>>,
) -> Bool {
  spec was_fresh = every sensor in old @recent { lately.has(sensor) }

  proved require @is_tidy() and @lists(lately, since)
  claim result == (@watch().count_near(center, lately) >= @rule.min_sensors)
  claim @is_tidy() and has_forgotten(@sensors, old @sensors, since) and @lists(lately, since)
  claim result or every sensor in @recent { lately.has(sensor) }
  claim if was_fresh { @recent == old @recent and @sensors == old @sensors }

  var count = 0, index = 0
  while index < @recent.size {
    invariant @is_tidy() and has_forgotten(@sensors, old @sensors, since) and @lists(lately, since)
    invariant 0 <= index <= @recent.size and every k in 0..index { lately.has(@recent[k]) }
    invariant count == @watch().count_near(center, @recent[..index]) and count < @rule.min_sensors

    spec counted = @recent[..index]
    other = @recent[index]
    if @sensors[other].fired_at < since {
      @sensors[other].is_recent = false
      _ = @recent.swap_remove(index)
      continue
    }

    proof counts_one_more(@watch(), center, counted, other)
    proof counts_no_more(@watch(), center, counted + [other], lately)
    count += Int(@are_near(center, other))
    if count == @rule.min_sensors { return true }
    index += 1
  }

  proof counts_no_more(@watch(), center, lately, @recent[..index])
  false
}

fn Trigger.are_near(self, one: SensorId, other: SensorId) -> Bool {
  claim result == @watch().are_near(one, other)

  is_within(@positions[one], @positions[other], @rule.radius)
}

inline fn is_within(a: Position, b: Position, radius: F64) -> Bool {
  claim never panics
  claim terminates

  (x, y, z) = (a.x - b.x, a.y - b.y, a.z - b.z)

  // The square of such a radius would overflow or vanish, and so equal those of other distances.
  if not (1e-150 <= radius <= 1e150) { return x.hypot(y).hypot(z) <= radius }
  x * x + y * y + z * z <= radius * radius
}
