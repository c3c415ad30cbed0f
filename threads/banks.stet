// Each reader's bank of rings, as all the threads reach it.

part of readout

// Each reader's rings have a lock of their own, which other threads take only if the reader is held
// up or has lost hits.
port Banks {
  store(index: Int, horizon: Int, batch: [Hit], until: Int, summary_due: Int) -> Stored
    fails BadInput | tasks.CancelReason

  close(index: Int)
  fetch_summary(index: Int) -> Summary?
  gather(index: Int, windows: [Span]) -> Fragment
  blind_in(index: Int, windows: [Span]) -> List<List<SensorId>>
  unreported(index: Int) -> List<BlindSpan>
  tallies(index: Int) -> List<Tally>
}

// Once `stop_run` has closed a bank, it stores no more.
locked type LockedBank { bank: Bank, is_closed: Bool = false }

LockedBank is Banks {
  fn store(
    edit self,
    _index: Int,
    horizon: Int,
    batch: [Hit],
    until: Int,
    summary_due: Int,
  ) -> Stored fails BadInput | tasks.CancelReason {
    if @is_closed { fail tasks.CancelReason.by_sibling }
    @bank.store(horizon, batch, until, summary_due)
  }

  fn close(edit self, _index: Int) { @is_closed = true }

  fn fetch_summary(edit self, _index: Int) -> Summary? { @bank.fetch_summary() }

  fn gather(self, _index: Int, windows: [Span]) -> Fragment {
    // No hit in the windows is missing or repeated, unless it was vetoed, or was lost and the
    // fragment says so.
    claim every hit: Hit {
      if hits.is_in_windows(hit.time, windows) {
        result.hits.value.count_of(hit) == @bank.stored_count(hit)
          and (@bank.lost_count(hit) == 0 or result.has_blind_spans)
      }
    }

    // Each window lists just the sensors whose vetoes touch it.
    claim every index, window in windows {
      @bank.are_vetoed_in(listed_at(result.vetoed_sensors, index), window)
    }

    // No hit is missing from a window without a mark, whatever the reason.
    claim every index, window in windows {
      every hit: Hit {
        if window.has(hit.time)
            and result.hits.value.count_of(hit) != @bank.accepted.count_of(hit) {
          result.has_blind_spans or listed_at(result.vetoed_sensors, index).has(hit.sensor)
        }
      }
    }

    check_can_gather(@bank, windows)
    @bank.gather(windows)
  }

  fn blind_in(edit self, _index: Int, windows: [Span]) -> List<List<SensorId>> {
    // Every sensor that lost a hit in a window is named.
    claim result.size == windows.size and every index, window in windows {
      every hit: Hit {
        if window.has(hit.time) and (old @bank).lost_count(hit) > 0 {
          result[index].has(hit.sensor)
        }
      }
    }

    check_can_gather(@bank, windows)
    @bank.blind_in(windows)
  }

  fn unreported(self, _index: Int) -> List<BlindSpan> { @bank.unreported() }

  fn tallies(self, _index: Int) -> List<Tally> { @bank.tallies() }
}

// No proof follows a horizon from one thread to another. If a bug there let hits go too soon, an
// event would lack them and still be called complete.
fn check_can_gather(bank: Bank, windows: [Span]) {
  if not bank.can_gather(windows) {
    panic("a window's hits have all been read, and none released")
  }
}
