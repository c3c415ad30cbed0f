// What a reader does with a batch of hits before it takes any lock: checks it, and sums it up.

import ./hits { Hit, SensorId }

// The sensors that one reader looks after, which are `first..end`.
pub data Share { reader: Int, first: SensorId, end: SensorId } where first <= end

// A source broke one of its promises. Carrying on could release a hit that a window needs.
pub type BadInput =
  | wrong_sensor(Hit)    // The hit's sensor isn't in the reader's share.
  | out_of_order(Hit)    // Its sensor has already had a later hit.
  | outside_batch(Hit)   // It's before the last batch's end, or not before this one's.
  | time_went_back(Int)  // This batch ends before the last one did.

pub BadInput is Shown {
  fn text(self) -> Text {
    match self {
      :wrong_sensor(hit) => "{describe(hit)} came from a reader that doesn't have that sensor"
      :out_of_order(hit) => "{describe(hit)} came after a later one"
      :outside_batch(hit) => "{describe(hit)} is outside the time that its batch covers"
      :time_went_back(until) => "a batch ends at {until} ns, which is before the last one did"
    }
  }
}

fn describe(hit: Hit) -> Text { "the hit on sensor {hit.sensor} at {hit.time} ns" }

pub type Reader {
  first: SensorId,
  // The time of each sensor's latest hit.
  latest: List<Int>,
  // The least charge that any trigger looks at.
  min_charge: u32,
  // Every hit from before this time has been read.
  pub readonly until: Int = 0,
}

pub fn Reader.new(share: Share, min_charge: u32) -> Reader {
  Reader { first: share.first, latest: List.filled(Int(share.end - share.first), 0), min_charge }
}

// Checks a batch that ends at `until`, and returns the hits that are bright enough for a trigger,
// in time order. That includes any that won't fit in their rings, so that a burst in blind time is
// still seen.
pub fn Reader.summarize(edit self, hits: [Hit], until: Int) -> List<Hit> fails BadInput {
  if until < @until { fail :time_went_back(until) }

  var summary = List<Hit>()
  for hit in hits {
    edit latest = @latest.get(Int(hit.sensor) - Int(@first)) else fail :wrong_sensor(hit)
    if not (@until <= hit.time < until) { fail :outside_batch(hit) }
    if hit.time < latest { fail :out_of_order(hit) }
    latest = hit.time
    if hit.charge >= @min_charge { summary.push(hit) }
  }

  summary.sort_by_int(hit => hit.time)
  @until = until
  summary
}
