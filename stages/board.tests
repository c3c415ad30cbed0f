import ./plain

fn span(first: Int, last: Int) -> Span { Span { first, last } }

test "the horizon waits for the slowest trigger, and for its lookback" {
  var board = Board([10, 30])
  board.report(0, [], 100)
  expect board.horizon() == 0
  board.report(1, [], 100)
  expect board.horizon() == 70
}

test "a slow trigger's window joins two of a fast one's" {
  var board = Board([10, 10])
  board.report(1, [span(10, 20), span(30, 40), span(41, 50)], 100)
  expect board.assign() is none
  board.report(0, [span(20, 30)], 100)
  expect board.assign() == Window { number: 0, span: span(10, 40), triggers: [0, 1] }
  expect board.assign() == Window { number: 1, span: span(41, 50), triggers: [1] }
  expect board.assign() is none
}

test "a window isn't handed out while another could touch its last nanosecond" {
  var board = Board([10])
  board.report(0, [span(10, 20)], 30)
  expect board.assign() is none and board.horizon() == 10 and board.slowest() == 30
  board.report(0, [], 31)
  expect board.assign() is not none and board.horizon() == 10 and board.slowest() == 20
}

test "a fast builder doesn't release a slow one's hits" {
  var board = Board([0])
  board.report(0, [span(10, 20), span(30, 40)], 100)
  expect board.assign() is not none and board.assign() is not none
  board.unpin(1)
  expect board.horizon() == 10
  board.unpin(0)
  expect board.horizon() == 100
}

type Small = Int where 0 <= it <= 7
data Request { delay: Small, length: Small }
type Step = report(Small, Request?, Small) | assign | unpin(Small)

test "in any order of steps, the horizon is the earliest time that's still needed" (
  steps: List<Step>,
) {
  lookbacks = [0, 3]
  var board = Board(lookbacks), searched = [0, 0], pinned = List<(Int, Span)>()
  var given = List<Window>(), gathering = List<Window>()
  for step in steps {
    match step {
      :report(pick, request, advance) => {
        trigger = pick % 2
        var spans = List<Span>()
        if request is some(wanted) {
          first = max(searched[trigger] + wanted.delay - lookbacks[trigger], 0)
          spans.push(span(first, first + wanted.length))
          pinned.push((trigger, spans[0]))
        }

        searched[trigger] += 2 * advance
        board.report(trigger, spans, searched[trigger])
      }
      :assign => if board.assign() is some(window) {
        given.push(window)
        gathering.push(window)
      }
      :unpin(pick) => if not gathering.is_empty() {
        board.unpin(gathering.remove(pick % gathering.size).number)
      }
    }

    var needed = max(min(searched[0] - lookbacks[0], searched[1] - lookbacks[1]), 0)
    for (_, pin) in pinned {
      is_gathered = given.any(window => window.span.has(pin.first) and not gathering.has(window))
      if not is_gathered { needed = min(needed, pin.first) }
    }

    expect board.horizon() == needed and board.expects_work()
  }

  for trigger in 0..2 { board.report(trigger, [], Int.max_value()) }
  while board.assign() is some(window) { given.push(window) }
  expect not board.expects_work()
  expect given.map(window => window.span) == plain.merged(pinned.map(pin => pin.1))
  for number, window in given {
    askers = [0, 1].filter(k => pinned.any(pin => pin.0 == k and window.span.has(pin.1.first)))
    expect window.number == number and window.triggers == askers
  }
}
