// Where the threads meet. Readers leave summaries here, triggers pin windows, and builders pick
// them up. Each method is one step under one lock, and wakes whoever it lets go on.

import tasks { Notify }
import ./board { Board, Window }
import ./hits { Hit, Span }

// How far a reader has read, or a trigger has searched, once its input has ended.
pub const end_of_time = Int.max_value()

// What each kind of thread waits on.
pub data Wakers { readers: Notify, triggers: Notify, builders: Notify }

pub fn Wakers.new() -> Wakers {
  Wakers { readers: Notify.new(), triggers: Notify.new(), builders: Notify.new() }
}

// The summaries that a trigger hasn't seen, which complete the time before `until`.
pub data Delivery { summaries: List<Frozen<List<Hit>>>, until: Int }

// A builder gathers up to this many windows at once. More would keep readers from their rings for
// too long, and leave the other builders idle.
const windows_at_once = 128

pub type Assignment = build(List<Window>) | all_done

pub type Exchange {
  wakers: Wakers,
  board: Board,
  // For each reader, the time before which it has stored and summed up every hit.
  read_until: List<Int>,
  // For each trigger, the summaries that it hasn't taken. The triggers share one copy of each.
  inboxes: List<List<Frozen<List<Hit>>>>,
}

pub fn Exchange.new(wakers: Wakers, reader_count: Size, lookbacks: [Int]) -> Exchange {
  Exchange {
    wakers,
    board: Board(lookbacks),
    read_until: List.filled(reader_count, 0),
    inboxes: List.filled_by(lookbacks.size, _ => []),
  }
}

// Returns the time before which hits may be released, or none while any trigger or builder is still
// short of `time`.
pub fn Exchange.horizon_after(self, time: Int) -> Int? {
  if @board.slowest() >= time { @board.horizon() } else { none }
}

// Sends a summary to every trigger. The batch has to be in its rings already, since this can let a
// window close.
pub fn Exchange.post(edit self, reader: Int, summary: Frozen<List<Hit>>, until: Int) {
  if not summary.is_empty() {
    for edit inbox in @inboxes { inbox.push(summary) }
  }

  before = @all_read_until()
  @read_until[reader] = until
  if @all_read_until() > before { @wakers.triggers.wake_all() }
}

// Empties a trigger's inbox, or returns none while any reader has got no further than `searched`.
pub fn Exchange.collect(edit self, trigger: Int, searched: Int) -> Delivery? {
  until = @all_read_until()
  if until <= searched { return none }
  Delivery { summaries: replace(edit @inboxes[trigger], []), until }
}

pub fn Exchange.report(edit self, trigger: Int, spans: [Span], searched: Int) {
  // allow(slow-guard): one comparison for each window stops a late pin from spoiling an event.
  @board.report(trigger, spans, searched)
  @wakers.readers.wake_all()
  if @board.has_work() or not @board.expects_work() { @wakers.builders.wake_all() }
}

// Returns none if the builder should wait.
pub fn Exchange.assign(edit self) -> Assignment? {
  var windows = List<Window>()
  while windows.size < windows_at_once and @board.assign() is some(window) { windows.push(window) }
  if not windows.is_empty() { return :build(windows) }
  if @board.expects_work() { none } else { :all_done }
}

pub fn Exchange.unpin(edit self, windows: [Window]) {
  for window in windows { @board.unpin(window.number) }
  @wakers.readers.wake_all()
}

fn Exchange.all_read_until(self) -> Int { @read_until.min() else end_of_time }
