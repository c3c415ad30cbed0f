// Where the threads meet. Readers leave summaries and fragments here, triggers pin windows, and
// builders pick them up. Each method is one step under one lock.
//
// Waking a thread takes longer than storing a small batch, and so does a pass over the rings. So
// while hits are pouring in, a trigger or builder is left to nap until it has a good amount to do.
// Its nap is short, and if it finds nothing afterward, it sleeps until there's anything at all.

part proofs/posting

import tasks { Notify }
import ./bank { Fragment }
import ./board { Board, Window }
import ./hits { Span }
import ./summaries { Summary }

// How far a reader has read, or a trigger has searched, once its input has ended.
pub const end_of_time = Int.max_value()

// The longest that a trigger or builder leaves work waiting, in the hope of more.
pub const nap = 500us

// What each kind of thread waits on.
pub data Wakers { readers: Notify, triggers: Notify, builders: Notify }

pub fn Wakers.new() -> Wakers {
  Wakers { readers: Notify.new(), triggers: Notify.new(), builders: Notify.new() }
}

// The summaries that a trigger hasn't seen, which complete the time before `until`.
pub data Delivery { summaries: List<Summary>, until: Int }

// A builder takes up to this many windows at once. More would leave the other builders idle.
const windows_at_once = 128

// This is enough to pay for a pass over the rings, and keeps the fragments small.
const windows_in_a_job = 40

// Windows that closed together, with the fragment of each reader that has handed one in.
pub data Job { windows: List<Window>, fragments: List<Fragment?> }

pub fn Job.spans(self) -> List<Span> { @windows.map(window => window.span) }

// Asks a reader for its fragment of a job. It has the hits in its own core's cache, so it can copy
// them much faster than a builder could.
pub data Request { job: Int, spans: List<Span> }

// A reader may release the hits before `horizon`, and go on until it's a lead ahead of `slowest`.
pub data Clearance { slowest: Int, horizon: Int }

// What a reader does next.
pub type Order = copy_out(List<Request>) | go_on(Clearance)

// How much of a reader's time has been posted. A trigger that posts a summary for it can be
// overtaken by the reader's next, so there may be a gap for a moment.
type Posted {
  whole_until: Int = 0,
  furthest: Int = 0,
  length: Int = 0,
  summaries: ProofOnly<List<Summary>> = proof_only([]),
}
  // As long as no time is posted twice, there's no gap before `whole_until`.
  claim if are_apart(@summaries) {
    @length == time_posted(@summaries, @furthest)
      and every time in 0..@whole_until { is_posted(@summaries, time) }
  }
  claim @furthest >= 0 and every summary in @summaries { summary.until <= @furthest }

fn Posted.add(edit self, summary: Summary) {
  claim @summaries == old @summaries + [summary]

  proof posts_more(@summaries, summary, @furthest)
  @summaries = proof_only(@summaries + [summary])
  @furthest = max(@furthest, summary.until)
  @length += summary.until - summary.since
  if @length == @furthest { @whole_until = @furthest }
}

pub type Assignment = build(List<Job>) | sleep | all_done

pub type Exchange {
  wakers: Wakers,
  board: Board,
  posted: List<Posted>,
  // For each trigger, the summaries that it hasn't taken. The triggers share one copy of each.
  inboxes: List<List<Summary>>,
  // The triggers are woken each time that the readers get this much further.
  stride_ns: Int,
  // How far the readers had got when they last were.
  due_until: Int = 0,
  is_trigger_asleep: Bool = false,
  // The jobs that no builder has taken, and how many came before them.
  jobs: Deque<Job> = Deque(),
  taken: Int = 0,
  // For each reader, the number of the first job that it hasn't been asked about.
  next_request: List<Int>,
  // The jobs before this number have waited long enough for the readers.
  overdue: Int = 0,
  is_builder_asleep: Bool = false,
  // The windows of all the jobs that builders have taken.
  built: ProofOnly<List<Window>> = proof_only([]),
}
  // Each window that the board has closed goes to just one builder, in order.
  claim @built + windows_of(@jobs.items()) == @board.given
  // A summary stays in an inbox until its trigger collects it.
  claim every pub method except [post, collect] { @inboxes == old @inboxes }
  // A window stays pinned until `unpin` names it.
  claim every pub method except [unpin] { keeps_pins(@board, old @board) }

pub fn Exchange.new(
  wakers: Wakers,
  reader_count: Size,
  lookbacks: [Int],
  max_lead_ns: Int,
) -> Exchange {
  claim result.posted.size == reader_count and result.inboxes.size == lookbacks.size

  Exchange {
    wakers,
    board: Board(lookbacks),
    posted: List.filled(reader_count, Posted {}),
    inboxes: List.filled_by(lookbacks.size, _ => []),
    // The rest of the lead lets the readers go on while a stride is searched and gathered.
    stride_ns: max_lead_ns / 4,
    next_request: List.filled(reader_count, 0),
  }
}

// Returns none if the reader has nothing to copy, and any trigger or builder is short of `time`.
pub fn Exchange.order_for(edit self, reader: Int, time: Int) -> Order? {
  claim if result is some(:go_on(clearance)) { @board.can_release(clearance.horizon) }
  claim if result is some(:copy_out(requests)) {
    every request in requests {
      @jobs.get(request.job - @taken) is some(job)
        and request.spans == job.windows.map(window => window.span)
    }
  }

  (first, end) = (max(@next_request[reader], @taken), @taken + @jobs.size)
  if first < end {
    @next_request[reader] = end
    return :copy_out(List.filled_by(end - first, k => Request {
      job: first + k,
      spans: @jobs[first + k - @taken].spans(),
    }))
  }

  slowest = @board.slowest()
  if slowest >= time { :go_on(Clearance { slowest, horizon: @board.horizon() }) } else { none }
}

// Returns the time before which hits may be released.
pub fn Exchange.horizon(self) -> Int {
  claim @board.can_release(result)

  @board.horizon()
}

// The fragment is dropped if a builder has stopped waiting for it.
pub fn Exchange.hand_in(edit self, reader: Int, job: Int, take fragment: Fragment) {
  claim @jobs.size == old @jobs.size and every index, waiting in @jobs.items() {
    before = (old @jobs.items())[index]
    waiting.windows == before.windows
      and waiting.fragments
        == if @taken + index == job {
          before.fragments.with_item_at(reader, fragment)
        } else {
          before.fragments
        }
  }

  if job < @taken { return }
  @jobs[job - @taken].fragments[reader] = fragment
  proof flat_map_same(@jobs.items(), each => each.windows, old @jobs.items(), each => each.windows)
  if @is_job_due() { @wakers.builders.wake_all() }
}

// Sends a summary to every trigger. The batch has to be in its rings already, since this can let a
// window close.
pub fn Exchange.post(edit self, reader: Int, summary: Summary, is_urgent: Bool) {
  claim @inboxes.size == old @inboxes.size and every trigger, inbox in @inboxes {
    inbox == (old @inboxes)[trigger] + if summary.hits.is_empty() { [] } else { [summary] }
  }

  claim every index, posted in @posted {
    posted.summaries
      == (old @posted)[index].summaries + if index == reader { [summary] } else { [] }
  }

  if not summary.hits.is_empty() {
    for edit inbox in @inboxes { inbox.push(summary) }
  }

  before = @all_read_until()
  @posted[reader].add(summary)

  after = @all_read_until()
  is_awaited = @is_trigger_asleep and after > before
  if after > @due_until
      and (is_urgent or is_awaited or after - @due_until >= @stride_ns or after == end_of_time) {
    (@due_until, @is_trigger_asleep) = (after, false)
    @wakers.triggers.wake_all()
  }
}

// Whether a trigger should cut its nap short.
pub fn Exchange.is_search_due(self, searched: Int) -> Bool { searched < @due_until }

// Empties a trigger's inbox, or returns none while any reader has got no further than `searched`.
pub fn Exchange.collect(edit self, trigger: Int, searched: Int) -> Delivery? {
  // It gets all of its summaries once, and is never told to search time that hasn't been posted.
  claim if result is some(delivery) {
    delivery.summaries == (old @inboxes)[trigger]
      and @inboxes == (old @inboxes).with_item_at(trigger, [])
      and delivery.until > searched
      and every posted in @posted { delivery.until <= posted.whole_until }
  } else {
    @inboxes == old @inboxes
  }

  until = @all_read_until()
  if until <= searched {
    @is_trigger_asleep = true
    return none
  }

  Delivery { summaries: replace(edit @inboxes[trigger], []), until }
}

pub fn Exchange.report(edit self, trigger: Int, spans: [Span], searched: Int) {
  claim @board.searched_by(trigger) == searched

  // Every span is pinned, and no window that has closed is left out of the jobs.
  claim not @board.has_work() and every span in spans { @board.holds(span) }
  claim every span: Span {
    if (old @board).holds(span) { @board.holds(span) }
  }

  // allow(slow-guard): one comparison for each window stops a late pin from spoiling an event.
  @board.report(trigger, spans, searched)
  spec reported = @board
  while @board.has_work() {
    invariant @built + windows_of(@jobs.items()) == @board.given

    var windows = List<Window>()
    while windows.size < windows_in_a_job and @board.assign() is some(window) {
      invariant @built + windows_of(@jobs.items()) + windows == @board.given
      invariant keeps_pins(@board, old @board)
      invariant every span: Span { @board.holds(span) == reported.holds(span) }

      windows.push(window)
    }

    @jobs.push_back(Job { windows, fragments: @posted.map(_ => none) })
  }

  @wakers.readers.wake_all()
  if (@is_builder_asleep and not @jobs.is_empty()) or not @board.expects_work() {
    @is_builder_asleep = false
    @wakers.builders.wake_all()
  }
}

// Whether a builder should cut its nap short.
pub fn Exchange.is_job_due(self) -> Bool {
  next = @jobs.first() else return not @board.expects_work()
  @taken < @overdue or next.is_whole()
}

// Whether a builder that found no job should get up. If not, it's woken by the next one.
pub fn Exchange.can_get_up(edit self) -> Bool {
  @is_builder_asleep = @jobs.is_empty() and @board.expects_work()
  not @is_builder_asleep
}

// A builder calls this after its nap.
pub fn Exchange.assign(edit self) -> Assignment {
  claim @taken + @jobs.size == old @taken + old @jobs.size
  claim if result is :build(jobs) {
    jobs + @jobs.items() == old @jobs.items() and @built == old @built + windows_of(jobs)
  } else {
    @built == old @built and @built == @board.given
  }

  // A builder is sent away only when no window is left, or can still come.
  claim if result is :all_done { @board.has_given_all() }

  if @jobs.is_empty() {
    return if @board.expects_work() { :sleep } else { :all_done }
  }

  // A reader is held up, perhaps by its source, so builders copy from its rings themselves.
  if not @is_job_due() { @overdue = @taken + @jobs.size }

  var jobs = List<Job>(), room = windows_at_once
  while @jobs.first() is some(next) and next.windows.size <= room and @is_job_due() {
    room -= next.windows.size
    @built = proof_only(@built + next.windows)
    jobs.push(@jobs.pop_front() else panic("there's a first job"))
    @taken += 1
  }

  :build(jobs)
}

pub fn Exchange.unpin(edit self, numbers: [Int]) {
  claim @board.given == (old @board).given and every number in 0..@board.given.size {
    @board.is_pinned(number) == ((old @board).is_pinned(number) and not numbers.has(number))
  }

  for number in numbers { @board.unpin(number) }
  @wakers.readers.wake_all()
}

// Returns the time before which every hit has been stored and summed up.
fn Exchange.all_read_until(self) -> Int {
  var until = end_of_time
  for posted in @posted { until = min(until, posted.whole_until) }
  until
}

fn Job.is_whole(self) -> Bool { @fragments.all(fragment => fragment is not none) }

// The claims above are written in these terms.

spec fn are_apart(summaries: [Summary]) -> Bool {
  every index, one in summaries {
    0 <= one.since <= one.until and every earlier in 0..index {
      summaries[earlier].until <= one.since or one.until <= summaries[earlier].since
    }
  }
}

spec fn is_posted(summaries: [Summary], time: Int) -> Bool {
  any summary in summaries { summary.since <= time < summary.until }
}

// How many of the nanoseconds before `until` are in a summary.
spec fn time_posted(summaries: [Summary], until: Int) -> Int {
  claim 0 <= result <= max(until, 0)
  claim if result == until {
    every time in 0..until { is_posted(summaries, time) }
  }

  if until <= 0 { return 0 }
  time_posted(summaries, until - 1) + Int(is_posted(summaries, until - 1))
}

spec fn windows_of(jobs: [Job]) -> List<Window> { jobs.flat_map(job => job.windows) }

// The windows that were pinned still are, and so are all that have closed since.
spec fn keeps_pins(board: Board, before: Board) -> Bool {
  before.given.is_prefix_of(board.given) and every number in 0..board.given.size {
    board.is_pinned(number) == (number >= before.given.size or before.is_pinned(number))
  }
}
