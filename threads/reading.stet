// A reader's thread, which stores its source's batches and reports its blind spans and vetoes.

part of readout

fn run_reader<E>(
  setup: Setup,
  wakers: Wakers,
  index: Int,
  read: fn(edit List<Hit>) -> Time? fails E,
  on_blind: fn(BlindSpan) fails E,
) fails E | BadInput | tasks.CancelReason {
  var intake = Intake { index, wakers, max_lead_ns: setup.max_lead_ns, room: setup.ring_size }
  var batch = List<Hit>()
  while intake.until < end_of_time {
    batch.clear()
    check_running()
    until = if read(edit batch) is some(time) { Int(time) } else { end_of_time }

    // A cancel may have cut the read short. After any other stop, the bank refuses the batch.
    cancels.check_arrived()
    report_blind(index, intake.store(batch, until), on_blind)
  }

  // Other sources may go on for much longer, so this reader keeps following the horizon.
  var slowest = 0
  while slowest < end_of_time {
    clearance = intake.wait_for_clearance(slowest + 1)
    stored = Banks.store(index, clearance.horizon, [], end_of_time, end_of_time)
    report_blind(index, stored.reports, on_blind)
    slowest = clearance.slowest
  }
}

// Takes one reader's batches into its bank, no faster than the lead allows.
type Intake {
  index: Int,
  wakers: Wakers,
  max_lead_ns: Int,
  until: Int = 0,      // Where the last batch ended.
  room: Int,           // How many more hits the fullest ring could take after it.
  pass: Pass? = none,  // With none, the next batch has to wait for one.
  loans: Loans = Loans(),
}

// All the readers compete for the meeting's lock, so they don't go there for each batch. A pass
// lets one store batches, and free the hits before `horizon`, until it next posts a summary. That's
// at `summary_due`, unless its bank needs one sooner.
data Pass { horizon: Int, summary_due: Int }

// Stores a batch that ends at `until`, and returns the blind spans and vetoes to report.
fn Intake.store(edit self, batch: [Hit], until: Int) -> List<BlindSpan> {
  pass = @pass else @wait_for_pass()

  // The source may have paused since it got the pass, and an old horizon mustn't cost a hit.
  horizon = if batch.size <= @room { pass.horizon } else { Meeting.horizon() }
  stored = Banks.store(@index, horizon, batch, until, pass.summary_due)
  if stored.summary is some(summary) {
    @loans.add(summary.hits, until)
    Meeting.post(@index, summary, stored.is_filling)
  }

  (@until, @room) = (until, stored.room)
  @pass = if stored.summary is none and until < pass.summary_due { pass } else { none }
  stored.reports
}

// A pass lasts for a sixteenth of the lead, or until the reader would be too far ahead.
fn Intake.wait_for_pass(edit self) -> Pass {
  Clearance { slowest, horizon } = @wait_for_clearance(@until - @max_lead_ns)
  too_far_ahead = min(slowest, @until) + @max_lead_ns + 1
  Pass { horizon, summary_due: min(@until + @max_lead_ns / 16, too_far_ahead) }
}

// Hands in the fragments that the reader is asked for, until every trigger and builder has reached
// `time`.
fn Intake.wait_for_clearance(edit self, time: Int) -> Clearance {
  loop {
    match wait_for(@wakers.readers, () => Meeting.order_for(@index, time)) {
      :go_on(clearance) => {
        @loans.end_old(clearance.horizon)
        return clearance
      }
      :copy_out(requests) => {
        for request in requests {
          check_running()
          fragment = Banks.gather(@index, request.spans)
          @loans.add(fragment.hits, request.spans[request.spans.size - 1].last)
          Meeting.hand_in(@index, request.job, fragment)
        }
      }
    }
  }
}

// Reports every span, even after a cancel or a failure, since there's no other record of it.
fn report_blind<E>(reader: Int, take reports: List<BlindSpan>, on_blind: fn(BlindSpan) fails E)
    fails E {
  spans = in_order(reports)
  for index, span in spans {
    as_cleanup(() => on_blind(span)) catch first_failure {
      stop_run(reader)
      for later in spans[index + 1..] {
        as_cleanup(() => on_blind(later)) catch _ {}
      }

      fail first_failure
    }
  }
}

// Puts each sensor's vetoes among its blind spans, in time order. This isn't left to the bank,
// since other threads may be waiting for its lock.
fn in_order(take reports: List<BlindSpan>) -> List<BlindSpan> {
  claim is_permutation(result, old reports)

  if reports.any(run => run.is_veto) { reports.sort_by(run => run.span.first) }
  reports
}
