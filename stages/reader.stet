// What a reader's source has to give it.

import ./hits { Hit, SensorId }

// The sensors that one reader looks after, which are `first..end`.
pub data Share { reader: Int, first: SensorId, end: SensorId } where first <= end

// A source broke one of its promises. Carrying on could release a hit that a window needs.
pub type BadInput =
  | wrong_sensor(Hit)    // The hit's sensor isn't in the reader's share.
  | out_of_order(Hit)    // Its sensor has already had a later hit.
  | outside_batch(Hit)   // It's before the last batch's end, or not before this one's.
  | time_went_back(Int)  // This batch ends before the last one did.

pub BadInput is Shown {
  fn text(self) -> Text {
    match self {
      :wrong_sensor(hit) => "{describe(hit)} came from a reader that doesn't have that sensor"
      :out_of_order(hit) => "{describe(hit)} came after a later one"
      :outside_batch(hit) => "{describe(hit)} is outside the time that its batch covers"
      :time_went_back(until) => "a batch ends at {until} ns, which is before the last one did"
    }
  }
}

fn describe(hit: Hit) -> Text { "the hit on sensor {hit.sensor} at {hit.time} ns" }

// Checks a batch that covers the time `since..until`.
pub fn check(share: Share, hits: [Hit], since: Int, until: Int) fails BadInput {
  claim succeeds == (since <= until and are_valid(share, hits, since, until))

  if until < since { fail :time_went_back(until) }

  var latest_times = List.filled(Int(share.end - share.first), since)
  for index, hit in hits {
    invariant every earlier in hits[..index] {
      earlier.time <= latest_times[earlier.sensor - share.first]
    }

    invariant every ring, time in latest_times {
      time == since or any k in 0..index {
        hits[k].sensor == share.first + ring and hits[k].time == time
      }
    }

    edit latest = latest_times.get(Int(hit.sensor) - Int(share.first)) else fail :wrong_sensor(hit)
    if not (since <= hit.time < until) { fail :outside_batch(hit) }
    if hit.time < latest { fail :out_of_order(hit) }
    latest = hit.time
  }
}

// The hits are all in the share and in the time `since..until`, and each sensor's are in order.
pub spec fn are_valid(share: Share, hits: [Hit], since: Int, until: Int) -> Bool {
  every index, hit in hits {
    share.first <= hit.sensor < share.end
      and since <= hit.time < until
      and every earlier in 0..index {
        hits[earlier].sensor != hit.sensor or hits[earlier].time <= hit.time
      }
  }
}
