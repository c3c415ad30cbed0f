// Merges the triggers' windows, hands them out to be gathered, and decides what may be released.

import ./hits { Span }

// A merged window, which becomes one event. `triggers` lists those that asked for part of it.
pub data Window { number: Int, span: Span, triggers: List<Int> }

type Pin { span: Span, trigger: Int }
type Entry { span: Span, triggers: List<Int>, is_gathered: Bool = false }

// A trigger has searched the time before `searched`, and its next window can begin up to `lookback`
// earlier.
type Progress { searched: Int, lookback: Int }

pub type Board {
  progress: List<Progress>,
  // Every trigger has passed the time before this, so no new window can begin there.
  pub readonly passed: Int = 0,
  // The pins that begin at or after `passed`. An earlier one may still come, so they wait here to
  // be merged in order.
  pins: Heap<Pin> = Heap(),
  // The merged windows, from the oldest that hasn't been gathered. Only the last can still grow.
  windows: Deque<Entry> = Deque(),
  // How many of those have been given to builders.
  assigned: Size = 0,
  // How many windows came before those.
  retired: Int = 0,
}

pub fn Board.new(lookbacks: [Int]) -> Board {
  Board { progress: lookbacks.map(lookback => Progress { searched: 0, lookback }) }
}

// Pins the windows that a trigger found in the time before `searched`.
pub fn Board.report(edit self, trigger: Int, spans: [Span], searched: Int) {
  for span in spans { @pins.push(Pin { span, trigger }, begins_before) }
  @progress[trigger].searched = searched

  var passed = Int.max_value()
  for each_trigger in @progress {
    passed = min(passed, each_trigger.searched - each_trigger.lookback)
  }

  @passed = max(passed, 0)
  while @pins.peek() is some(next) and next.span.first < @passed {
    merge(edit @windows, next)
    @pins.pop(begins_before)
  }
}

fn begins_before(a: Pin, b: Pin) -> Bool { a.span.first < b.span.first }

fn merge(edit windows: Deque<Entry>, pin: Pin) {
  if edit windows.last() is some(latest) and pin.span.first <= latest.span.last {
    latest.span = Span { first: latest.span.first, last: max(latest.span.last, pin.span.last) }
    latest.triggers.push_unique(pin.trigger)
  } else {
    windows.push_back(Entry { span: pin.span, triggers: [pin.trigger] })
  }
}

// Whether the next window has closed, so that nothing can merge with it any more.
pub fn Board.has_work(self) -> Bool {
  @windows.get(@assigned) is some(next) and next.span.last < @passed
}

// Gives a builder the oldest closed window that has none. It stays pinned until `unpin`.
pub fn Board.assign(edit self) -> Window? {
  if not @has_work() { return none }
  entry = @windows[@assigned]
  window = Window {
    number: @retired + @assigned,
    span: entry.span,
    triggers: entry.triggers.sorted(),
  }

  @assigned += 1
  window
}

// Says that a builder has copied all of a window's hits.
pub fn Board.unpin(edit self, number: Int) {
  require 0 <= number - @retired < @assigned

  @windows[number - @retired].is_gathered = true
  while @windows.first() is some(oldest) and oldest.is_gathered {
    @windows.pop_front()
    @assigned -= 1
    @retired += 1
  }
}

// Returns the time before which hits may be released.
pub fn Board.horizon(self) -> Int {
  if @windows.first() is some(oldest) { min(oldest.span.first, @passed) } else { @passed }
}

// Returns how far the slowest trigger or builder has got. A window that's still open doesn't count,
// since it can close only if the readers go on.
pub fn Board.slowest(self) -> Int {
  var slowest = Int.max_value()
  for trigger in @progress { slowest = min(slowest, trigger.searched) }
  if @windows.first() is some(oldest) and oldest.span.last < @passed {
    slowest = min(slowest, oldest.span.last)
  }

  slowest
}

// Whether a builder could still be given a window, now or later.
pub fn Board.expects_work(self) -> Bool {
  @assigned < @windows.size or @progress.any(trigger => trigger.searched < Int.max_value())
}
