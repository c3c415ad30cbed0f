// A builder's thread, which gathers each merged window into an event and delivers it.

part of readout

fn run_builder<E>(wakers: Wakers, on_event: fn(take Event) fails E) fails E | tasks.CancelReason {
  var assembler = Assembler()
  loop {
    _ = wakers.builders.wait_until(nap, () => Meeting.is_job_due())
    check_running()
    match Meeting.assign() {
      :build(jobs) => build(jobs, edit assembler, on_event)
      :sleep => wait_until(wakers.builders, () => Meeting.can_get_up())
      :all_done => return
    }
  }
}

fn build<E>(take jobs: List<Job>, edit assembler: Assembler, on_event: fn(take Event) fails E)
    fails E | tasks.CancelReason {
  var gathered = List<Gathered>(), numbers = List<Int>()
  for job in take jobs {
    for window in job.windows { numbers.push(window.number) }
    gathered.push(gather(job))
  }

  // The rings can move on while the events are sorted and delivered.
  Meeting.unpin(numbers)
  for part in take gathered {
    assembler.deliver(part, event => {
      check_running()
      on_event(event)
    })
  }
}

fn gather(job: Job) -> Gathered {
  spec all_spans = job.windows.map(window => window.span)

  // Each reader's hits are added once, and each event names every blind or vetoed sensor that a
  // reader gave.
  claim result.is_for(job.windows) and result.parts.size == job.fragments.size
  claim every reader, part in result.parts { is_part_from(reader, part, job, result) }
  claim before Banks.gather(_, windows) { windows == all_spans }
  claim before Banks.blind_in(_, windows) { windows == all_spans }
  claim every Banks.blind_in(_, _) returned sensors { result.names(sensors) }

  spans = job.spans()
  var gathered = Gathered(job.windows)
  for reader, handed_in in job.fragments {
    invariant gathered.is_for(job.windows) and gathered.parts.size == reader

    fragment = handed_in else Banks.gather(reader, spans)

    // This is asked last, since a blind span may have grown since the hits were copied.
    blind_sensors: List<List<SensorId>> = if fragment.has_blind_spans {
      Banks.blind_in(reader, spans)
    } else {
      []
    }

    gathered.add(fragment, blind_sensors)
  }

  gathered
}

// The hits are those that a reader handed in, or else were copied from its rings.
spec fn is_part_from(reader: Int, part: Frozen<List<Hit>>, job: Job, gathered: Gathered) -> Bool {
  if job.fragments[reader] is some(handed_in) {
    is_part_of(reader, part, handed_in, gathered)
  } else {
    any Banks.gather(asked, _) returned copied {
      asked == reader and is_part_of(reader, part, copied, gathered)
    }
  }
}

// They are a fragment's hits, its vetoed sensors are listed, and if its reader had blind spans, it
// was asked about them.
spec fn is_part_of(
  reader: Int,
  part: Frozen<List<Hit>>,
  fragment: Fragment,
  gathered: Gathered,
) -> Bool {
  part == fragment.hits
    and gathered.lists_vetoed(fragment.vetoed_sensors)
    and (not fragment.has_blind_spans or Banks.blind_in(index: reader) returned _)
}
