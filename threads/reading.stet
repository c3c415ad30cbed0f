// A reader's thread, which stores its source's batches and reports its blind spans and vetoes.

part of readout

fn run_reader<E>(
  setup: Setup,
  wakers: Wakers,
  share: Share,
  read: fn(edit List<Hit>) -> Time? fails E,
  on_blind: fn(BlindSpan) fails E,
) fails E | BadInput | tasks.CancelReason {
  var batch = List<Hit>(), until = 0, summary_due = 0, clearance: Clearance? = none
  var loans = Loans(), room: Int = setup.ring_size
  while until < end_of_time {
    since = until
    batch.clear()
    check_running()
    until = if read(edit batch) is some(time) { Int(time) } else { end_of_time }

    // A cancel may have cut the read short. After any other stop, the bank refuses the batch.
    cancels.check_arrived()

    // All the readers compete for the meeting's lock, so each gets clearance only once in a
    // sixteenth of the lead, and just before it would be too far ahead.
    cleared =
      clearance else wait_for_clearance(wakers, share.reader, since - setup.max_lead_ns, edit loans)
    if clearance is none {
      summary_due =
        min(since + setup.max_lead_ns / 16, min(cleared.slowest, since) + setup.max_lead_ns + 1)
      clearance = cleared
    }

    // The source may have paused since that clearance, and an old horizon mustn't cost a hit.
    horizon = if batch.size <= room { cleared.horizon } else { Meeting.horizon() }
    stored = Banks.store(share.reader, horizon, batch, until, summary_due)
    room = stored.room
    if stored.summary is some(summary) {
      loans.add(summary.hits, until)
      Meeting.post(share.reader, summary, stored.is_filling)
    }

    if stored.summary is not none or until >= summary_due { clearance = none }
    report_blind(share.reader, reports_of(stored.ended, stored.ended_vetoes), on_blind)
  }

  // Other sources may go on for much longer, so this reader keeps following the horizon.
  var slowest = 0
  while slowest < end_of_time {
    cleared = wait_for_clearance(wakers, share.reader, slowest + 1, edit loans)
    stored = Banks.store(share.reader, cleared.horizon, [], until, until)
    report_blind(share.reader, reports_of(stored.ended, stored.ended_vetoes), on_blind)
    slowest = cleared.slowest
  }
}

// Puts each sensor's vetoes among its blind spans, in time order.
fn reports_of(take blind: List<BlindSpan>, vetoes: [BlindSpan]) -> List<BlindSpan> {
  claim is_permutation(result, blind + vetoes)

  if vetoes.is_empty() { return blind }
  (blind + vetoes).sorted_by(run => run.span.first)
}

// Reports every span, even after a cancel or a failure, since there's no other record of it.
fn report_blind<E>(reader: Int, spans: [BlindSpan], on_blind: fn(BlindSpan) fails E) fails E {
  for index, span in spans {
    as_cleanup(() => on_blind(span)) catch first_failure {
      stop_run(reader)
      for later in spans[index + 1..] {
        as_cleanup(() => on_blind(later)) catch _ {}
      }

      fail first_failure
    }
  }
}

// Hands in the fragments that a reader is asked for, until every trigger and builder has reached
// `time`.
fn wait_for_clearance(wakers: Wakers, reader: Int, time: Int, edit loans: Loans) -> Clearance {
  loop {
    match wait_for(wakers.readers, () => Meeting.order_for(reader, time)) {
      :go_on(clearance) => {
        loans.end_old(clearance.horizon)
        return clearance
      }
      :copy_out(requests) => {
        for request in requests {
          check_running()
          fragment = Banks.gather(reader, request.spans)
          loans.add(fragment.hits, request.spans[request.spans.size - 1].last)
          Meeting.hand_in(reader, request.job, fragment)
        }
      }
    }
  }
}
