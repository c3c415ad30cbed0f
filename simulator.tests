const sea = Sea { duration_ns: 2_000_000, burst_hz: 5000 }

// Returns the hits in order of sensor. Each sensor's stay in the order that they were read.
fn hits_of(of: Sea, sensors: [Position], bounds: [u32]) -> List<Hit> {
  var all = List<Hit>()
  for reader in 0..bounds.size - 1 {
    var source =
      Source(of, sensors, Share { reader, first: bounds[reader], end: bounds[reader + 1] })
    var from = 0
    while from < of.duration_ns {
      var batch = List<Hit>()
      until = source.read(edit batch) else of.duration_ns
      expect batch.all(hit => from <= hit.time < until)
      all.append(batch)
      from = until
    }
  }

  all.sorted_by(hit => hit.sensor)
}

test "the hits don't depend on the readers or the batches, and each sensor's are in order" {
  sensors = strings(2, 4)
  whole_sea = hits_of(sea, sensors, [0, 8])
  expect whole_sea == hits_of(Sea { ..sea, batch_ns: each(250, 70_001) }, sensors, [0, 3, 3, 8])
  expect whole_sea.map(hit => (hit.sensor, hit.time)).is_sorted()
  expect whole_sea != hits_of(Sea { ..sea, seed: 2 }, sensors, [0, 8])
}

test "background comes at its rate, and is mostly dim" {
  hits = hits_of(Sea { duration_ns: 50_000_000, burst_hz: 0 }, strings(1, 8), [0, 8])
  expect 23_500 < hits.size < 24_500
  expect 300 < hits.count(hit => hit.charge >= 2) < 450
}

test "a burst's light spreads from its origin, as far as it reaches" {
  quiet = Sea { ..sea, background_hz: 0 }
  sensors = strings(1, 12)
  (bursts, hits) = (quiet.bursts(sensors), hits_of(quiet, sensors, [0, 12]))
  expect bursts.size >= 5
  for burst in bursts {
    expect hits.any(hit => hit.time == burst.time and sensors[hit.sensor] == burst.origin)
  }

  for hit in hits {
    expect hit.charge >= burst_charge and bursts.any(burst => {
      meters = (sensors[hit.sensor].z - burst.origin.z).abs()
      meters < burst_reach and -1.0 < F64(hit.time - burst.time) - meters / 0.22 < 60.0
    })
  }
}

test "a telescope with no sensors has no bursts" {
  expect strings(0, 5).is_empty() and strings(5, 0).is_empty() and sea.bursts([]).is_empty()
}
