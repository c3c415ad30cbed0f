import ./plain

const usual = Veto { slice_ns: 100, limit: 4, quiet: 1 }

fn hit_at(time: Int) -> Hit { Hit { time, sensor: 7, charge: 1 } }

// Returns each veto's first and last nanosecond, and its hits, when the time before `until` is
// read.
fn vetoes_of(veto: Veto, times: [Int], until: Int = Int.max_value()) -> List<(Int, Int, Int)> {
  var meter = Meter()
  for time in times { _ = meter.add(veto, hit_at(time)) }
  meter.unreported(until).map(run => (run.span.first, run.span.last, run.vetoed))
}

test "a veto begins after the limit's nanosecond, and ends with the first quiet slice" {
  expect vetoes_of(usual, [10, 20, 30, 40, 40, 41, 150, 160, 250, 300]) == [(41, 299, 4)]
}

test "each slice has its own count" {
  expect vetoes_of(usual, [70, 80, 99, 100, 110, 120]).is_empty()
  expect vetoes_of(usual, [70, 80, 90, 99]) == [(100, 199, 0)]
}

test "an unfinished veto counts as far as it has been read" {
  answers = [41, 42, 199, 200, 201].map(until => vetoes_of(usual, [10, 20, 30, 40], until))
  expect answers == [[], [(41, 41, 0)], [(41, 198, 0)], [(41, 199, 0)], [(41, 199, 0)]]
}

test "with the least setting, a veto lasts through the first nanosecond without a hit" {
  least = Veto { slice_ns: 1, limit: 1, quiet: 0 }
  expect vetoes_of(least, [0, 0, 1, 2, 4]) == [(1, 3, 2), (5, 5, 0)]
}

type Small = Int where 0 <= it <= 5

// A hit is this long after the last one, and a release is this long before it.
type Step = hit(Small) | pause(Small) | release(Small)

test "a meter agrees with the plain vetoes" (sizes: [Small; 3], steps: List<Step>) {
  veto = Veto { slice_ns: 1 + 2 * sizes[0], limit: sizes[1] + 1 + sizes[2] / 2, quiet: sizes[1] }
  var meter = Meter()
  var hits = List<Hit>()
  var answers = List<Bool>()
  var ended = List<BlindSpan>()
  var now = 0
  for step in steps {
    match step {
      :hit(delay) => {
        for _ in 0..=delay % 3 {
          now += delay / 3
          hits.push(hit_at(now))
          answers.push(meter.add(veto, hit_at(now)))
        }
      }
      :pause(delay) => now += 2 * delay
      :release(age) => {
        meter.release(now - age, edit ended)
        expect meter.vetoes.all(run => run.span.last >= now - age)
      }
    }
  }

  until = each(now + 1, now + 2, Int.max_value())
  wanted = plain.vetoes(veto, 7, hits, until)
  expect ended + meter.unreported(until) == wanted
  expect answers == hits.map(hit => plain.is_vetoed(hit, wanted))
  expect meter.vetoed == answers.count(is_vetoed => is_vetoed)
  expect meter.vetoed_ns(until) == wanted.sum(run => run.span.last + 1 - run.span.first)
}
