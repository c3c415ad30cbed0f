fn summary(since: Int, until: Int) -> Summary { Summary { hits: Frozen.of([]), since, until } }

test "a summary that overtakes another doesn't let a trigger pass the gap" {
  var exchange = Exchange(Wakers(), 1, [0], 0)
  exchange.post(0, summary(0, 10), false)
  exchange.post(0, summary(20, 30), false)
  expect exchange.collect(0, 0)?.until == 10 and exchange.collect(0, 10) is none
  exchange.post(0, summary(10, 20), false)
  expect exchange.collect(0, 10)?.until == 30
}

test "a search is due after a quarter of the lead, or at once if it's urgent or awaited" {
  var exchange = Exchange(Wakers(), 1, [0], 400)
  exchange.post(0, summary(0, 99), false)
  expect not exchange.is_search_due(0)
  exchange.post(0, summary(99, 100), false)
  expect exchange.is_search_due(0) and not exchange.is_search_due(100)
  exchange.post(0, summary(100, 101), true)
  expect exchange.is_search_due(100) and exchange.collect(0, 101) is none
  exchange.post(0, summary(101, 102), false)
  expect exchange.is_search_due(101)
}
