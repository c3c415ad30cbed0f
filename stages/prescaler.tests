import ./plain

fn spans(ends: [(Int, Int)]) -> List<Span> { ends.map(((first, last)) => Span { first, last }) }

test "windows that share a nanosecond are one candidate, and those side by side are two" {
  var prescaler = Prescaler(2)
  expect prescaler.select(spans([(0, 0), (0, 5), (5, 9), (10, 15), (15, 19), (20, 25)]))
    == spans([(0, 0), (0, 5), (5, 9), (20, 25)])
  expect prescaler.tally == RuleTally { found: 3, kept: 2 }
}

test "a candidate that reaches across searches is counted once, and is kept or skipped whole" {
  var prescaler = Prescaler(2)
  expect prescaler.select(spans([(0, 10)])) == spans([(0, 10)])
  expect prescaler.select([]).is_empty()
  expect prescaler.select(spans([(10, 20), (30, 40)])) == spans([(10, 20)])
  expect prescaler.select(spans([(40, 50)])).is_empty()
  expect prescaler.tally == RuleTally { found: 2, kept: 1 }
}

test "the largest prescale keeps just the first candidate" {
  var prescaler = Prescaler(Int.max_value())
  expect prescaler.select(spans([(0, 0), (1, 1), (2, 2)])) == spans([(0, 0)])
  expect prescaler.tally == RuleTally { found: 3, kept: 1 }
}

type Small = Int where 0 <= it <= 5
data Step { delay: Small, length: Small }

test "a prescaler agrees with the plain one, however its windows are cut into searches" (
  searches: List<List<Step>>,
  skips: Small,
) {
  var prescaler = Prescaler(skips + 1), all = List<Span>(), selected = List<Span>(), time = 0
  for steps in searches {
    windows = steps.map(step => {
      time += step.delay
      Span { first: time, last: time + step.length }
    })

    selected.append(prescaler.select(windows))
    all.append(windows)
  }

  candidates = plain.merged(all)
  kept = plain.one_in(skips + 1, candidates)
  expect plain.merged(selected) == kept
  expect prescaler.tally == RuleTally { found: candidates.size, kept: kept.size }
}
