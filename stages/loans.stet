// The lists of hits that a reader has shared with other threads.
//
// A thread that frees a block keeps it for its own next use. If triggers and builders freed the
// readers' lists, they would pile up hundreds that they never use. So a reader holds on to each
// list until the others are likely to be done with it, and frees it itself. This only affects
// memory.

import ./hits { Hit }

const most_loans = 32

pub type Loans { lent: List<Loan> = [], horizon: Int = 0 }

type Loan { hits: Frozen<List<Hit>>, until: Int }

pub fn Loans.new() -> Loans { Loans {} }

// Holds on to a list that's about the time before `until`.
pub fn Loans.add(edit self, hits: Frozen<List<Hit>>, until: Int) {
  if @lent.size < most_loans { @lent.push(Loan { hits, until }) }
}

// Lets go of the lists from before the previous horizon. A builder still reads its fragments for a
// moment after the horizon has passed them.
pub fn Loans.end_old(edit self, horizon: Int) {
  if horizon <= @horizon { return }
  @lent.retain(loan => loan.until >= @horizon)
  @horizon = horizon
}

// Returns an empty list with room for `size` items. Its room is rounded up to a power of two, so
// that the allocator has only a few sizes of block to keep.
pub fn list_for<T>(size: Size) -> List<T> {
  claim result.is_empty()

  var list = List<T>()
  if size > 0 { list.reserve_exact(1 << u64(size - 1).bit_width()) }
  list
}
