// The terms that a trigger's claims are written in.

part of trigger

// A rule, as it applies to one telescope.
spec data Watch { rule: Rule, positions: List<Position> }

spec fn Trigger.watch(self) -> Watch { Watch { rule: @rule, positions: @positions } }

// Whether the rule fires at the last of some bright hits, which are in time order.
spec fn Watch.fires(self, hits: [Hit]) -> Bool {
  last = hits.last() else return false
  lately = @fired_lately(hits)
  any center in lately { @is_center(center, last.sensor, lately) }
}

// Whether enough of the sensors that fired are near `center`, including the latest.
spec fn Watch.is_center(self, center: SensorId, latest: SensorId, fired: [SensorId]) -> Bool {
  (center == latest or @are_near(center, latest))
    and @count_near(center, fired) >= @rule.min_sensors
}

// The sensors that had a hit at most `within_ns` before the last one.
spec fn Watch.fired_lately(self, hits: [Hit]) -> List<SensorId> {
  opaque
  spec since = last_time(hits) - @rule.within_ns
  claim every hit in hits {
    if hit.time >= since { result.has(hit.sensor) }
  }

  claim every sensor in result {
    any hit in hits { hit.sensor == sensor and hit.time >= since }
  }

  hits.filter(hit => hit.time >= last_time(hits) - @rule.within_ns).map(hit => hit.sensor)
}

// How many different sensors in a list are near `center`.
spec fn Watch.count_near(self, center: SensorId, sensors: [SensorId]) -> Int {
  opaque

  claim result >= 0 and (result == 0 or not sensors.is_empty())

  range_list(0, @positions.size).count(id => is_among(id, sensors) and @are_near(center, id))
}

spec fn Watch.are_near(self, one: Int, other: Int) -> Bool {
  opaque

  claim if result { 0 <= other < @positions.size }

  @positions.get(one) is some(a)
    and @positions.get(other) is some(b)
    and is_within(a, b, @rule.radius)
}

spec fn is_among(id: Int, sensors: [SensorId]) -> Bool {
  any sensor in sensors { sensor == id }
}

spec fn last_time(hits: [Hit]) -> Int {
  if hits.last() is some(last) { last.time } else { 0 }
}

// The hits of one search, and whether the rule fires at each.
spec data Search { rule: Rule, hits: List<Hit>, fires: List<Bool> }

spec fn Watch.search_of(self, earlier: [Hit], hits: [Hit]) -> Search {
  opaque

  claim identical(result.rule, @rule) and result.hits == hits and result.fires.size == hits.size
  claim every index, fires in result.fires { fires == @fires(earlier + hits[..index + 1]) }

  Search {
    rule: @rule,
    hits,
    fires: range_list(0, hits.size).map(index => @fires(earlier + hits[..index + 1])),
  }
}

// These are the windows of the hits that fire, in order, with just those that overlap joined.
spec fn Search.gives(self, windows: [Span]) -> Bool { @has_given(windows, @hits.size) }

// The same, for the first `count` hits.
spec fn Search.has_given(self, windows: [Span], count: Int) -> Bool {
  0 <= count <= @hits.size
    and @hits.size == @fires.size
    and (every index in 0..count {
      if @fires[index] {
        any window in windows { @is_inside(index, window) }
      }
    })
    and every index, window in windows {
      @needs_all_of(window)
        and (index == 0 or windows[index - 1].last < window.first)
        and count > 0
        and window.first <= @first_at(count - 1)
        and window.last <= @last_at(count - 1)
    }
}

// Each of its nanoseconds is in the window of a hit that fires, along with the next one.
spec fn Search.needs_all_of(self, window: Span) -> Bool {
  every time in window.first..window.last + 1 { @needs(time, min(time + 1, window.last)) }
}

spec fn Search.needs(self, first: Int, last: Int) -> Bool {
  any index in 0..min(@hits.size, @fires.size) {
    @fires[index] and @first_at(index) <= first and last <= @last_at(index)
  }
}

spec fn Search.is_inside(self, index: Int, window: Span) -> Bool {
  window.first <= @first_at(index) and @last_at(index) <= window.last
}

// The ends of the window that a hit asks for if it fires.
spec fn Search.first_at(self, index: Int) -> Int {
  max(@hits[index].time - @rule.within_ns - @rule.before_ns, 0)
}

spec fn Search.last_at(self, index: Int) -> Int { @hits[index].time + @rule.after_ns }

// These are just the waiting hits from before `until`, and the others are left for a later search.
spec fn Trigger.has_taken(
  self,
  before: Trigger,
  summaries: [Summary],
  hits: [Hit],
  until: Int,
) -> Bool {
  every hit: Hit {
    waiting = before.count_waiting(summaries, hit)
    taken = if hit.time < until { waiting } else { 0 }
    hits.count_of(hit) == taken and count_left(@remainders, hit) == waiting - taken
  }
}

// How many hits just like this one have yet to be searched, including those in new summaries.
spec fn Trigger.count_waiting(self, summaries: [Summary], hit: Hit) -> Int {
  count_bright(summaries, hit, @rule.min_charge) + count_left(@remainders, hit)
}

spec fn count_left(remainders: [Remainder], hit: Hit) -> Int {
  remainders.sum(remainder => remainder.count_left(hit))
}

spec fn Remainder.count_left(self, hit: Hit) -> Int { @hits[@searched..].count_of(hit) }

// The rest are about how a trigger keeps track of all that.

// What holds between any two searches.
pub spec fn Trigger.is_sound(self) -> Bool {
  @is_tidy()
    and @has_noted(@seen)
    and are_in_time_order(@seen)
    and @latest_searched == last_time(@seen)
}

// `recent` has each sensor that's marked as recent, once, and no glance is counted ahead of time.
spec fn Trigger.is_tidy(self) -> Bool {
  (every index, id in @recent {
    id < @sensors.size and every earlier in 0..index { @recent[earlier] != id }
  })
    and every id, sensor in @sensors {
      sensor.is_recent == is_among(id, @recent) and sensor.counted_in <= @glances
    }
}

spec fn Trigger.has_noted(self, hits: [Hit]) -> Bool {
  @notes_only(hits) and @notes_all(hits, last_time(hits) - @rule.within_ns)
}

spec fn Trigger.notes_only(self, hits: [Hit]) -> Bool {
  every id, sensor in @sensors {
    if sensor.is_recent {
      any hit in hits { hit.sensor == id and hit.time == sensor.fired_at }
    }
  }
}

spec fn Trigger.notes_all(self, hits: [Hit], since: Int) -> Bool {
  every hit in hits {
    if hit.time >= since { @has_fired(hit.sensor, hit.time) }
  }
}

spec fn Trigger.has_fired(self, id: SensorId, since: Int) -> Bool {
  @sensors.get(id) is some(sensor) and sensor.is_recent and sensor.fired_at >= since
}

spec fn Trigger.lists(self, lately: [SensorId], since: Int) -> Bool {
  every id: SensorId { lately.has(id) == @has_fired(id, since) }
}

spec fn has_same_notes(sensors: [Sensor], before: [Sensor]) -> Bool {
  sensors.size == before.size and every id, sensor in sensors {
    sensor.fired_at == before[id].fired_at and sensor.is_recent == before[id].is_recent
  }
}

// The only change is that some sensors that fired before `since` are no longer recent.
spec fn has_forgotten(sensors: [Sensor], before: [Sensor], since: Int) -> Bool {
  sensors.size == before.size and every id, sensor in sensors {
    sensor == before[id]
      or (sensor.fired_at < since and sensor == Sensor { ..before[id], is_recent: false })
  }
}
