// What a reader sends to the triggers.

import ./hits { Hit, at_least }

// One reader's bright hits from the time `since..until`, in any order. A bank makes one from a
// batch or from several, and a backlog may split it into pieces that each have part of the time.
//
// All the triggers share one copy, so it has every hit that's bright enough for any of their rules.
pub data Summary { hits: Frozen<List<Hit>>, since: Int, until: Int }

// Claims are written in these terms.

// Its hits are all in the time that it says it covers.
pub spec fn Summary.is_true(self) -> Bool {
  every hit in @hits.value { @since <= hit.time < @until }
}

pub spec fn are_true(summaries: [Summary]) -> Bool {
  every summary in summaries { summary.is_true() }
}

pub spec fn count_bright(summaries: [Summary], hit: Hit, min_charge: Int) -> Int {
  summaries.sum(summary => summary.count_bright(hit, min_charge))
}

pub spec fn Summary.count_bright(self, hit: Hit, min_charge: Int) -> Int {
  at_least(@hits.value, min_charge).count_of(hit)
}
