const sea = Sea { duration_ns: 2_000_000, burst_hz: 5000 }

// Returns the hits in order of sensor. Each sensor's stay in the order that they were read.
fn hits_of(of: Sea, sensors: [Position], bounds: [u32]) -> List<Hit> {
  var all = List<Hit>()
  for reader in 0..bounds.size - 1 {
    var source =
      Source(of, sensors, Share { reader, first: bounds[reader], end: bounds[reader + 1] })
    var from = 0
    while from < of.duration_ns {
      var batch = List<Hit>()
      until = source.read(edit batch) else of.duration_ns
      expect batch.all(hit => from <= hit.time < until)
      all.append(batch)
      from = until
    }
  }

  all.sorted_by(hit => hit.sensor)
}

test "the hits don't depend on the readers or the batches, and each sensor's are in order" {
  sensors = strings(2, 4)
  whole_sea = hits_of(sea, sensors, [0, 8])
  expect whole_sea == hits_of(Sea { ..sea, batch_ns: each(250, 70_001) }, sensors, [0, 3, 3, 8])
  expect whole_sea.map(hit => (hit.sensor, hit.time)).is_sorted()
  expect whole_sea != hits_of(Sea { ..sea, seed: 2 }, sensors, [0, 8])
}

test "background comes at its rate, and is mostly dim" {
  hits = hits_of(Sea { duration_ns: 50_000_000, burst_hz: 0 }, strings(1, 8), [0, 8])
  expect 23_500 < hits.size < 24_500
  expect 300 < hits.count(hit => hit.charge >= 2) < 450
}

test "a burst's light spreads from its origin, as far as it reaches" {
  quiet = Sea { ..sea, background_hz: 0 }
  sensors = strings(1, 12)
  (bursts, hits) = (quiet.bursts(sensors), hits_of(quiet, sensors, [0, 12]))
  expect bursts.size >= 5
  for burst in bursts {
    expect hits.any(hit => hit.time == burst.time and sensors[hit.sensor] == burst.origin)
  }

  for hit in hits {
    expect hit.charge >= burst_charge and bursts.any(burst => {
      meters = (sensors[hit.sensor].z - burst.origin.z).abs()
      meters < burst_reach and -1.0 < F64(hit.time - burst.time) - meters / 0.22 < 60.0
    })
  }
}

test "a telescope with no sensors has no bursts" {
  expect strings(0, 5).is_empty() and strings(5, 0).is_empty() and sea.bursts([]).is_empty()
}

fn glow(sensor: u32, extra_hz: Rate, first: Int, last: Int) -> Glow {
  Glow { sensor, extra_hz, span: Span { first, last } }
}

test "a seed's hits don't change by accident" {
  hits = hits_of(sea, strings(2, 4), [0, 8])
  expect (hits.size, hits.sum(hit => hit.time * (hit.sensor + 1) * hit.charge))
    == (1171, 7_845_665_344)
}

test "a glow adds background to one sensor, at its rate and in its span, and changes no other hit" {
  sensors = strings(2, 4)
  glowing = Sea { ..sea, glows: [glow(5, 10_000_000, 500_000, 1_499_999)] }
  extra = hits_of(Sea { ..glowing, background_hz: 0, burst_hz: 0 }, sensors, [0, 8])
  expect extra.all(hit => hit.sensor == 5 and 500_000 <= hit.time < 1_500_000)
  expect 9700 < extra.size < 10_300 and 110 < extra.count(hit => hit.charge >= 2) < 200

  expect hits_of(glowing, sensors, [0, 8]).sorted_by(hit => (hit.sensor, hit.time, hit.charge))
    == (hits_of(sea, sensors, [0, 8]) + extra).sorted_by(hit => (hit.sensor, hit.time, hit.charge))
}

test "glows that overlap don't depend on the readers or the batches, even where their hits tie" {
  glows: List<Glow> = [
    glow(3, 1_000_000_000, 69_000, 71_000),
    glow(2, 1_000_000, 0, Int.max_value()),
    glow(3, 1_000_000_000, 69_000, 71_000),
  ]

  (sensors, glowing) = (strings(2, 4), Sea { ..sea, glows })
  whole_sea = hits_of(glowing, sensors, [0, 8])
  expect whole_sea == hits_of(Sea { ..glowing, batch_ns: each(250, 70_001) }, sensors, [0, 3, 3, 8])
  expect whole_sea.map(hit => (hit.sensor, hit.time)).is_sorted()

  // Two glows that are alike have hits of their own.
  times = whole_sea.filter(hit => hit.sensor == 3).map(hit => hit.time)
  expect times.count(time => 69_000 <= time <= 71_000) > 3800
  expect times.chunks_by(time => time).filter(tie => tie.size == 1).size > 300
}

test "a glow gives nothing at a rate of 0, after the sea's end, or on a sensor that isn't there" {
  latest = Int.max_value()
  idle = each(glow(1, 0, 5, latest), glow(1, 1000, latest, latest), glow(8, 1_000_000, 0, latest))
  sensors = strings(2, 4)
  expect hits_of(Sea { ..sea, glows: [idle] }, sensors, [0, 8]) == hits_of(sea, sensors, [0, 8])
}

// Returns each pair of different sensors that have a hit in the same nanosecond.
fn coincidences(of: Sea, sensors: [Position]) -> List<(SensorId, SensorId)> {
  hits = hits_of(Sea { ..of, batch_ns: of.duration_ns }, sensors, [0, u32(sensors.size)])
  var pairs = List<(SensorId, SensorId)>()
  for tie in hits.sorted_by(hit => hit.time).chunks_by(hit => hit.time) {
    for index, hit in tie {
      for other in tie[..index] {
        if other.sensor != hit.sensor { pairs.push((other.sensor, hit.sensor)) }
      }
    }
  }

  pairs
}

test "in a quiet sea, nearby sensors hardly ever fire together" {
  sensors = strings(36, 25)
  var count = 0
  for seed in 1..=100 {
    quiet = Sea { duration_ns: 1_000_000_000, seed, background_hz: 10, burst_hz: 0 }
    count += coincidences(quiet, sensors).count(((one, other)) => {
      (a, b) = (sensors[one], sensors[other])
      (a.x - b.x).hypot(a.y - b.y).hypot(a.z - b.z) <= 50.0
    })
  }

  expect count <= 2
}

test "sensors fire together as often as chance says, at any rate, and from the very start" {
  (rate, gaps, is_glow) = (each(1, 1000, 60_000, 10_000_000), each(1, 12), each(false, true))
  (sensors, duration_ns) = (strings(40, 25), gaps * 1_000_000_000 / rate)
  glows = List.filled_by(if is_glow { sensors.size } else { 0 }, sensor => {
    glow(u32(sensor), rate, 0, duration_ns)
  })

  var count = 0
  for seed in 1..=10 {
    background_hz = if is_glow { 0 } else { rate }
    count += coincidences(
      Sea { duration_ns, seed, background_hz, burst_hz: 0, glows },
      sensors,
    ).size
  }

  // The count of hits varies too, which the last term allows for.
  chance = 10.0 * F64(sensors.size * (sensors.size - 1) / 2 * gaps * rate) / 1e9
  expect (F64(count) - chance).abs() <= 4.0 * chance.sqrt() + 1.0 + 0.08 * chance
}
