// The vetoes of one reader's sensors. They take the vetoed hits out of each batch before the rings
// see it, so nothing that the rings do can affect them.

import ./hits { BlindSpan, Hit, SensorId, Span, on_sensor, spans_of }
import ./meter { Meter, Veto, release_is_sound, touches_if_covered }
import ./reader { BadInput, Share, are_valid }
import ./runs { ended_before, touches }

pub type Vetoes {
  pub readonly veto: Veto,
  pub readonly share: Share,
  pub readonly meters: List<Meter>,
  // Every hit from before this time has been counted.
  pub readonly until: Int = 0,
  // The vetoes that ended before this time have been handed over.
  pub readonly horizon: Int = 0,
}
  claim @meters.size == @share.end - @share.first and 0 <= @horizon <= @until
  claim every ring, meter in @meters {
    meter.is_sound(@veto, @share.first + ring)
      and (every hit in meter.hits { hit.time < @until })
      and every run in meter.ended { run.span.last < @horizon }
  }

pub fn Vetoes.new(veto: Veto, share: Share) -> Vetoes {
  claim result.veto == veto and result.share == share and result.until == 0 and result.horizon == 0
  claim every meter in result.meters {
    meter.hits.is_empty() and meter.admitted.is_empty() and meter.ended.is_empty()
  }

  Vetoes { veto, share, meters: List.filled(Int(share.end - share.first), Meter()) }
}

// Counts a batch that ends at `until`, and leaves just the hits that aren't vetoed in `admitted`.
// None of a bad batch is counted.
pub fn Vetoes.sift(edit self, hits: [Hit], until: Int, edit admitted: List<Hit>) fails BadInput {
  claim succeeds == (old @until <= until and are_valid(@share, hits, old @until, until))
  claim if succeeds {
    @until == until
      and are_valid(@share, admitted, old @until, until)
      and have_counted(@meters, old @meters, @share.first, hits, admitted)
  } else {
    identical(self, old self)
  }

  reader.check(@share, hits, @until, until)
  admitted.clear()
  for index, hit in hits {
    invariant have_counted(@meters, old @meters, @share.first, hits[..index], admitted)
    invariant are_valid(@share, admitted, @until, until) and every kept in admitted {
      any earlier in 0..index { hits[earlier] == kept }
    }

    if not @meters[hit.sensor - @share.first].add(@veto, hit) { admitted.push(hit) }
  }

  @until = until
}

// Returns the vetoes that ended before `horizon`, and that no earlier call has.
pub fn Vetoes.release(edit self, horizon: Int) -> List<BlindSpan> {
  claim @horizon == max(old @horizon, min(horizon, @until))
  claim @meters.size == old @meters.size and every ring, meter in @meters {
    before = (old @meters)[ring]
    meter.hits == before.hits
      and meter.admitted == before.admitted
      and meter.ended == before.ended + spans_of(result, @share.first + ring)
  }

  var ended = List<BlindSpan>()
  if min(horizon, @until) <= @horizon { return ended }
  @horizon = min(horizon, @until)
  for ring in 0..@meters.size {
    invariant @meters.size == old @meters.size and every other, meter in @meters {
      before = (old @meters)[other]
      own = spans_of(ended, @share.first + other)
      if other < ring {
        meter.is_released(before, @horizon)
          and meter.is_sound(@veto, @share.first + other)
          and own == ended_before(before.vetoes, @horizon)
      } else {
        identical(meter, before) and own.is_empty()
      }
    }

    spec before = @meters[ring]
    @meters[ring].release(@horizon, edit ended)
    proof release_is_sound(@meters[ring], before, @veto, @share.first + ring, @horizon)
    prove every sensor: Int {
      spans_of(ended_before(before.vetoes, @horizon), sensor)
        == if sensor == @share.first + ring { ended_before(before.vetoes, @horizon) } else { [] }
    }
  }

  ended
}

// Returns the sensors whose vetoes touch a window, in rising order.
pub fn Vetoes.sensors_in(self, window: Span) -> List<SensorId> {
  claim every index in 1..result.size { result[index - 1] < result[index] }
  claim if window.first >= @horizon {
    every sensor: SensorId { result.has(sensor) == @touch(sensor, window) }
  }

  var sensors = List<SensorId>()
  for ring, meter in @meters {
    invariant every sensor in sensors { sensor < @share.first + ring }

    prove if window.first >= @horizon {
      touches(meter.vetoes, window) == @veto.touches(meter.hits, window)
    } by {
      touches_if_covered(meter, @veto, @share.first + ring, window)
    }

    if meter.is_vetoed_in(window) { sensors.push(@share.first + u32(ring)) }
  }

  sensors
}

// Returns the vetoes that `release` hasn't, as far as the last batch that was sifted.
pub fn Vetoes.unreported(self) -> List<BlindSpan> {
  claim every ring, meter in @meters {
    spans_of(result, @share.first + ring) == meter.cut_at(@until)
  }

  var vetoes = List<BlindSpan>()
  for ring, meter in @meters {
    invariant every other, each in @meters {
      spans_of(vetoes, @share.first + other) == if other < ring { each.cut_at(@until) } else { [] }
    }

    prove every sensor: Int {
      spans_of(meter.cut_at(@until), sensor)
        == if sensor == @share.first + ring { meter.cut_at(@until) } else { [] }
    }

    vetoes += meter.unreported(@until)
  }

  vetoes
}

// The claims above are written in these terms.

// Each meter has counted just its own sensor's hits, and has let through those that are `admitted`.
pub spec fn have_counted(
  meters: [Meter],
  before: [Meter],
  first: Int,
  hits: [Hit],
  admitted: [Hit],
) -> Bool {
  meters.size == before.size and every ring, meter in meters {
    meter.hits == before[ring].hits + on_sensor(hits, first + ring)
      and meter.admitted == before[ring].admitted + on_sensor(admitted, first + ring)
      and meter.ended == before[ring].ended
  }
}

pub spec fn Vetoes.touch(self, sensor: SensorId, window: Span) -> Bool {
  @meters.get(sensor - @share.first) is some(meter) and @veto.touches(meter.hits, window)
}

// What's known of each meter's hits holds of all of them together.
pub proof fn admits_unvetoed(vetoes: Vetoes, hits: [Hit], admitted: [Hit], hit: Hit) {
  require every other in hits { vetoes.share.first <= other.sensor < vetoes.share.end }
  require every other in admitted { vetoes.share.first <= other.sensor < vetoes.share.end }
  require every ring, meter in vetoes.meters {
    meter.hits == on_sensor(hits, vetoes.share.first + ring)
      and meter.admitted == on_sensor(admitted, vetoes.share.first + ring)
  }

  claim admitted.count_of(hit)
    == if vetoes.veto.covers(on_sensor(hits, hit.sensor), hit.time) {
      0
    } else {
      hits.count_of(hit)
    }

  if vetoes.meters.get(hit.sensor - vetoes.share.first) is some(meter) {
    prove meter.has_admitted(vetoes.veto)
  }
}
