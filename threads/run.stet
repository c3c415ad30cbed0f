// What the threads of one run share, and how each gets its role.

part of readout

fn run_role<Source: Owned, E>(
  thread: Int,
  open: fn(Share) -> Source fails E,
  read: fn(edit Source, edit List<Hit>) -> Time? fails E,
  on_event: fn(take Event) fails E,
  on_blind: fn(BlindSpan) fails E,
) fails E | BadInput | tasks.CancelReason {
  (setup, wakers) = (Plans.setup(), Plans.wakers())
  if thread < setup.readers {
    check_running()
    var source = open(share_of(setup, thread))
    run_reader(setup, wakers, thread, batch => read(edit source, edit batch), on_blind)
  } else if thread < setup.readers + setup.triggers.size {
    run_trigger(setup, wakers, thread - setup.readers)
  } else {
    run_builder(wakers, on_event)
  }
}

// A caller's `uses` list names the ports that `work` and `account` reach, which are Plans, Meeting
// and Banks, so a new port or a new name would break it. This one therefore has three small jobs.
locked port Plans = Run { join, setup, wakers, stopper, stop, tallies, set_tally }

type Run {
  // What each thread needs to start, and how many have.
  setup: Setup,
  wakers: Wakers,
  joined: Int = 0,
  // The first thread that failed or was canceled. Its methods are in stopping.stet.
  stopper: Int? = none,
  // Each rule's counts, for the account. Their methods are in searching.stet.
  tallies: List<RuleTally>,
}
  // No more threads take part than the setup has roles for.
  claim @joined <= @setup.thread_count()

// Returns none if every role has been taken.
fn Run.join(edit self) -> Int? {
  // Each number is given out once, and none is left out.
  claim if old @joined < @setup.thread_count() {
    result == old @joined and @joined == old @joined + 1
  } else {
    result is none
  }

  if @joined == @setup.thread_count() { return none }
  @joined += 1
  @joined - 1
}

fn Run.setup(self) -> Setup { @setup }

fn Run.wakers(self) -> Wakers { @wakers }

fn min_charge_of(setup: Setup) -> u32 {
  claim every rule in setup.triggers { result <= rule.min_charge }

  setup.triggers.map(rule => rule.min_charge).min() else panic("there's a trigger")
}

fn share_of(setup: Setup, index: Int) -> Share {
  Share {
    reader: index,
    first: u32(setup.sensors.size * index / setup.readers),
    end: u32(setup.sensors.size * (index + 1) / setup.readers),
  }
}

// Each sensor has just one reader.
pub proof fn shares_lie_end_to_end(setup: Setup, index: Int) {
  require 0 <= index < setup.readers, setup.readers <= 256, setup.sensors.size < 1 << 32
  claim share_of(setup, 0).first == 0
  claim share_of(setup, index).end
    == if index + 1 < setup.readers {
      Int(share_of(setup, index + 1).first)
    } else {
      setup.sensors.size
    }
}

locked port Meeting = Exchange {
  order_for,
  horizon,
  hand_in,
  post,
  is_search_due,
  collect,
  report,
  is_job_due,
  assign,
  can_get_up,
  unpin,
}
