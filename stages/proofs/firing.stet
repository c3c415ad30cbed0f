// Lemmas for which hits fire a trigger.

part of trigger

proof fn counts_one_more(watch: Watch, center: SensorId, sensors: [SensorId], next: SensorId) {
  claim watch.count_near(center, sensors + [next])
    == watch.count_near(center, sensors)
      + Int(not is_among(next, sensors) and watch.are_near(center, next))

  if next < watch.positions.size {
    count_differs_at(
      range_list(0, watch.positions.size),
      next,
      id => is_among(id, sensors + [next]) and watch.are_near(center, id),
      id => is_among(id, sensors) and watch.are_near(center, id),
    )
  }
}

proof fn counts_no_more(watch: Watch, center: SensorId, part: [SensorId], whole: [SensorId]) {
  require every sensor in part { whole.has(sensor) }
  claim watch.count_near(center, part) <= watch.count_near(center, whole)
}

proof fn counts_at_most_all(watch: Watch, center: SensorId, sensors: [SensorId]) {
  claim watch.count_near(center, sensors) <= sensors.size

  if sensors.last() is some(last) {
    rest = sensors[..sensors.size - 1]
    counts_at_most_all(watch, center, rest)
    counts_one_more(watch, center, rest, last)
  }
}

// A rule can't fire if a list that's too short has every sensor that fired lately.
proof fn needs_enough(watch: Watch, hits: [Hit], sensors: [SensorId]) {
  lately = watch.fired_lately(hits)

  require every sensor in lately { sensors.has(sensor) }

  claim if sensors.size < watch.rule.min_sensors { not watch.fires(hits) }

  prove every center in lately { watch.count_near(center, lately) <= sensors.size } by {
    counts_no_more(watch, center, lately, sensors)
    counts_at_most_all(watch, center, sensors)
  }
}

// A rule can't fire if it has had fewer than `min_sensors` hits in the last `within_ns`.
proof fn needs_a_crowd(watch: Watch, hits: [Hit]) {
  too_old = hits.size - watch.rule.min_sensors

  require are_in_time_order(hits), too_old >= 0
  require hits[too_old].time < last_time(hits) - watch.rule.within_ns

  claim not watch.fires(hits)

  sensors = hits[too_old + 1..].map(hit => hit.sensor)
  needs_enough(watch, hits, sensors)
}

proof fn passes_over(search: Search, windows: [Span], from: Int, to: Int) {
  require search.has_given(windows, from), from <= to <= search.hits.size
  require are_in_time_order(search.hits), every index in from..to { not search.fires[index] }
  claim search.has_given(windows, to)
}
