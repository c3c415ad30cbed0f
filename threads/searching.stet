// A trigger's thread, which searches the bright hits and pins the windows that its rule keeps.

part of readout

fn run_trigger(setup: Setup, wakers: Wakers, index: Int) {
  // A rule's windows go through its own prescale, and it pins just what that selects.
  claim before Prescaler.select(used, windows) {
    used.prescale == setup.triggers[index].prescale and last Trigger.search returned windows
  }

  claim before Meeting.report(trigger, spans, _) {
    trigger == index and last Prescaler.select returned spans
  }

  rule = setup.triggers[index]
  var finder = Trigger(rule, setup.sensors), selector = Prescaler(rule.prescale), searched = 0
  var backlog = Backlog(rule.min_charge, setup.readers)
  while searched < end_of_time {
    if not wakers.triggers.wait_until(nap, () => Meeting.is_search_due(searched)) {
      for reader in 0..setup.readers {
        if Banks.fetch_summary(reader) is some(summary) { Meeting.post(reader, summary, true) }
      }
    }

    backlog.add(wait_for(wakers.triggers, () => Meeting.collect(index, searched)))
    while backlog.next() is some(stretch) {
      check_running()
      searched = stretch.until
      kept = selector.select(finder.search(take stretch.summaries, searched))

      // This comes first, so that no event is delivered before its candidates are in the account.
      Plans.set_tally(index, selector.tally)
      Meeting.report(index, kept, searched)
    }
  }
}

fn Run.tallies(self) -> List<RuleTally> { @tallies }

fn Run.set_tally(edit self, trigger: Int, tally: RuleTally) {
  // No rule changes another's tally.
  claim @tallies() == (old self).tallies().with_item_at(trigger, tally)

  @tallies[trigger] = tally
}
