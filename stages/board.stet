// Merges the triggers' windows, hands them out to be gathered, and decides what may be released.

import ./hits { Span, contains }

// A merged window, which becomes one event. `triggers` lists those that asked for part of it.
pub data Window { number: Int, span: Span, triggers: List<Int> }

type Pin { span: Span, trigger: Int }
type Entry { span: Span, triggers: List<Int>, is_gathered: Bool = false }

// A trigger has searched the time before `searched`, and its next window can begin up to `lookback`
// earlier.
type Progress { searched: Int, lookback: Int }

pub type Board {
  progress: List<Progress>,
  // Every trigger has passed the time before this, so no new window can begin there.
  pub readonly passed: Int = 0,
  // The pins that begin at or after `passed`. An earlier one may still come, so they wait here to
  // be merged in order.
  pins: Heap<Pin> = Heap(),
  // The merged windows, from the oldest that hasn't been gathered. Only the last can still grow.
  windows: Deque<Entry> = Deque(),
  // How many of those have been given to builders.
  assigned: Size = 0,
  // How many windows came before those.
  retired: Int = 0,
  // The last nanosecond of the latest window that a builder was given.
  assigned_through: ProofOnly<Int> = proof_only(-1),
  // Every window that has been handed out.
  pub readonly given: ProofOnly<List<Window>> = proof_only([]),
}
  // They're numbered from 0, and no two share a nanosecond.
  claim @given.size == @retired + @assigned and @retired >= 0 and every number, window in @given {
    window.number == number
      and window.span.last <= @assigned_through
      and (number < @retired or @windows.get(number - @retired)?.span == window.span)
      and every earlier in 0..number { @given[earlier].span.last < window.span.first }
  }
  claim @passed >= 0 and @assigned <= @windows.size and -1 <= @assigned_through < @passed
  claim every trigger in @progress { @passed <= max(trigger.searched - trigger.lookback, 0) }
  claim are_waiting(@pins, @passed) and are_apart(@windows.items())
  claim every index, entry in @windows.items() {
    entry.span.first < @passed
      and if index < @assigned {
        entry.span.last <= @assigned_through
      } else {
        entry.span.first > @assigned_through and not entry.is_gathered
      }
  }

pub fn Board.new(lookbacks: [Int]) -> Board {
  claim result.given.is_empty()
  claim result.progress.size == lookbacks.size and every index, trigger in result.progress {
    trigger.searched == 0 and trigger.lookback == lookbacks[index]
  }

  Board { progress: lookbacks.map(lookback => Progress { searched: 0, lookback }) }
}

// Pins the windows that a trigger found in the time before `searched`.
pub fn Board.report(edit self, trigger: Int, spans: [Span], searched: Int) {
  require 0 <= trigger < @progress.size and searched >= @progress[trigger].searched
  require spans.all(span => span.first >= @passed)  // Its hits might be gone otherwise.

  claim @assigned_through == old @assigned_through
  claim every number in 0..@given.size { @is_pinned(number) == (old self).is_pinned(number) }
  claim every index, state in @progress {
    before = (old @progress)[index]
    state.lookback == before.lookback
      and state.searched == if index == trigger { searched } else { before.searched }
  }

  // The board keeps up with its slowest trigger.
  claim any state in @progress { @passed >= state.searched - state.lookback }

  // All that has been pinned stays pinned.
  claim every span in spans { @holds(span) }
  claim every span: Span {
    if (old self).holds(span) { @holds(span) }
  }

  add_pins(edit @pins, trigger, spans, @passed)
  @progress[trigger].searched = searched
  passed = max(passed_by_all(@progress), @passed)
  merge_pins(edit @pins, edit @windows, @assigned, @passed, passed)
  @passed = passed
}

fn begins_before(a: Pin, b: Pin) -> Bool { a.span.first < b.span.first }

fn add_pins(edit pins: Heap<Pin>, trigger: Int, spans: [Span], from: Int) {
  proved require are_waiting(pins, from) and every span in spans { span.first >= from }
  claim are_waiting(pins, from) and every span in spans { in_pins(pins.items(), span) }
  claim every span: Span {
    if in_pins((old pins).items(), span) { in_pins(pins.items(), span) }
  }

  for span in spans { pins.push(Pin { span, trigger }, begins_before) }
}

fn passed_by_all(progress: [Progress]) -> Int {
  claim every trigger in progress { result <= trigger.searched - trigger.lookback }
  claim progress.is_empty()
    or any trigger in progress { result >= trigger.searched - trigger.lookback }

  progress.map(trigger => trigger.searched - trigger.lookback).min() else Int.max_value()
}

// Merges the pins that begin in `from..until`, in order. The first `closed` windows ended before
// `from`.
fn merge_pins(
  edit pins: Heap<Pin>,
  edit windows: Deque<Entry>,
  closed: Size,
  from: Int,
  until: Int,
) {
  proved require from <= until and are_waiting(pins, from) and are_apart(windows.items())
  proved require closed <= windows.size and every index, entry in windows.items() {
    entry.span.first < from
      and if index < closed { entry.span.last < from } else { not entry.is_gathered }
  }

  claim are_waiting(pins, until) and are_apart(windows.items())
  claim has_grown(old windows.items(), windows.items(), closed, from, until)
  claim every span: Span {
    if in_pins((old pins).items(), span) or in_windows((old windows).items(), span) {
      in_pins(pins.items(), span) or in_windows(windows.items(), span)
    }
  }

  while pins.peek() is some(next) and next.span.first < until {
    invariant are_waiting(pins, from) and are_apart(windows.items())
    invariant every entry in windows.items() {
      every pin in pins.items() { entry.span.first <= pin.span.first }
    }

    decreases pins.size

    merge(edit windows, next)
    pins.pop(begins_before)
  }
}

fn merge(edit windows: Deque<Entry>, pin: Pin) {
  if edit windows.last() is some(latest) and pin.span.first <= latest.span.last {
    latest.span = Span { first: latest.span.first, last: max(latest.span.last, pin.span.last) }
    latest.triggers.push_unique(pin.trigger)
  } else {
    windows.push_back(Entry { span: pin.span, triggers: [pin.trigger] })
  }
}

// Whether the next window has closed, so that nothing can merge with it any more.
pub fn Board.has_work(self) -> Bool {
  // No window that every trigger has passed is overlooked.
  claim result
    or every index, entry in @windows.items() { index < @assigned or entry.span.last >= @passed }

  @windows.get(@assigned) is some(next) and next.span.last < @passed
}

// Gives a builder the oldest closed window that has none. It stays pinned until `unpin`.
pub fn Board.assign(edit self) -> Window? {
  claim (result is not none) == (old self).has_work() and @progress == old @progress

  // Each window begins after the one before it ended, so no hit can be in two events.
  claim if result is some(window) {
    window.span.first > old @assigned_through and @assigned_through == window.span.last
  } else {
    @assigned_through == old @assigned_through
  }

  // Nothing that overlaps it has been left out, or can be pinned later.
  claim if result is some(window) {
    window.span.last < @passed and every span: Span {
      if (old self).holds(span)
          and span.first <= window.span.last
          and window.span.first <= span.last {
        contains(window.span, span)
      }
    }
  }

  claim every span: Span { @holds(span) == (old self).holds(span) }
  claim if result is some(window) {
    @given == old @given + [window] and @is_pinned(window.number)
  } else {
    @given == old @given
  }

  if not @has_work() { return none }
  entry = @windows[@assigned]
  window = Window {
    number: @retired + @assigned,
    span: entry.span,
    triggers: entry.triggers.sorted(),
  }

  @assigned += 1
  @assigned_through = proof_only(window.span.last)
  @given = proof_only(@given + [window])
  window
}

// Says that a builder has copied all of a window's hits.
pub fn Board.unpin(edit self, number: Int) {
  require 0 <= number - @retired < @assigned

  claim @assigned_through == old @assigned_through and @progress == old @progress
  claim every other in 0..@given.size {
    @is_pinned(other) == (other != number and (old self).is_pinned(other))
  }

  claim every span: Span {
    if (old self).holds(span) {
      @holds(span) or contains((old @windows.items())[number - old @retired].span, span)
    }
  }

  @windows[number - @retired].is_gathered = true
  while @windows.first() is some(oldest) and oldest.is_gathered {
    @windows.pop_front()
    @assigned -= 1
    @retired += 1
  }
}

// Returns the time before which hits may be released.
pub fn Board.horizon(self) -> Int {
  claim every number, window in @given {
    if @is_pinned(number) { result <= window.span.first }
  }

  claim every trigger in @progress { result <= max(trigger.searched - trigger.lookback, 0) }
  claim every span: Span {
    if @holds(span) { result <= span.first }
  }

  if @windows.first() is some(oldest) { min(oldest.span.first, @passed) } else { @passed }
}

// Returns how far the slowest trigger or builder has got. A window that's still open doesn't count,
// since it can close only if the readers go on.
pub fn Board.slowest(self) -> Int {
  var slowest = Int.max_value()
  for trigger in @progress { slowest = min(slowest, trigger.searched) }
  if @windows.first() is some(oldest) and oldest.span.last < @passed {
    slowest = min(slowest, oldest.span.last)
  }

  slowest
}

// Whether a builder could still be given a window, now or later.
pub fn Board.expects_work(self) -> Bool {
  claim result == not @has_given_all()

  @assigned < @windows.size or @progress.any(trigger => trigger.searched < Int.max_value())
}

// The claims above are written in these terms.

// Whether all of `span` is in one pin, or in one window that hasn't been gathered.
pub spec fn Board.holds(self, span: Span) -> Bool {
  in_pins(@pins.items(), span) or in_windows(@windows.items(), span)
}

pub spec fn Board.searched_by(self, trigger: Int) -> Int? { @progress.get(trigger)?.searched }

// Whether every trigger has searched all of time, and every merged window has been handed out.
pub spec fn Board.has_given_all(self) -> Bool {
  @given.size == @retired + @windows.size
    and every trigger in @progress { trigger.searched == Int.max_value() }
}

// Whether a window that was handed out has yet to be gathered.
pub spec fn Board.is_pinned(self, number: Int) -> Bool {
  @windows.items().get(number - @retired) is some(entry) and not entry.is_gathered
}

// Whether every trigger has passed the time before `horizon`, and no window needs any of it.
pub spec fn Board.can_release(self, horizon: Int) -> Bool {
  (every trigger in @progress { horizon <= max(trigger.searched - trigger.lookback, 0) })
    and (every span: Span {
      if @holds(span) { horizon <= span.first }
    })
    and every number, window in @given {
      if @is_pinned(number) { horizon <= window.span.first }
    }
}

spec fn in_pins(pins: [Pin], span: Span) -> Bool {
  any pin in pins { contains(pin.span, span) }
}

spec fn in_windows(windows: [Entry], span: Span) -> Bool {
  any entry in windows { not entry.is_gathered and contains(entry.span, span) }
}

spec fn are_apart(windows: [Entry]) -> Bool {
  every later in 0..windows.size {
    every earlier in 0..later { windows[earlier].span.last < windows[later].span.first }
  }
}

spec fn are_waiting(pins: Heap<Pin>, from: Int) -> Bool {
  is_heap(pins.items(), begins_before) and every pin in pins.items() { pin.span.first >= from }
}

// The closed windows are as they were, the others still begin where they did, and new ones begin in
// `from..until`.
spec fn has_grown(before: [Entry], after: [Entry], closed: Int, from: Int, until: Int) -> Bool {
  after.size >= before.size and every index, entry in after {
    if index < before.size {
      entry.span.first == before[index].span.first
        and entry.is_gathered == before[index].is_gathered
        and (index >= closed or entry.span.last == before[index].span.last)
    } else {
      from <= entry.span.first < until and not entry.is_gathered
    }
  }
}
