// Lemmas that turn what's known of each ring into counts of hits and spans, for a bank's claims.

part of rings

pub proof fn takes_each_hit(rings: Rings, before: Rings, hits: [Hit], since: Int) {
  require rings.is_sound(), rings.has_same_past(before), rings.has_taken(before, hits, since)
  require every hit in hits { rings.share.first <= hit.sensor < rings.share.end }
  claim every hit: Hit {
    rings.held_count(hit) + rings.lost_count(hit)
      == before.held_count(hit) + before.lost_count(hit) + hits.count_of(hit)
  }

  claim every ring, losses in rings.losses {
    rings.stored_count(ring) + losses.lost
        == before.stored_count(ring)
          + before.losses[ring].lost
          + on_sensor(hits, rings.share.first + ring).size
      and losses.ended == before.losses[ring].ended
  }
}

pub proof fn loses_only_when_blind(rings: Rings) {
  require rings.is_sound()
  claim every hit: Hit {
    if hit.time >= rings.horizon and rings.lost_count(hit) > 0 {
      rings.has_blind_spans and rings.losses[hit.sensor - rings.share.first].is_blind_at(hit.time)
    }
  }
}

pub proof fn counts_all_held(rings: Rings) {
  require rings.is_sound()
  claim every hit: Hit { rings.all_held().count_of(hit) == rings.held_count(hit) } by {
    counts_in_own_ring(rings.held, rings.share.first, hit)
  }
}

proof fn counts_in_own_ring(held: [List<Hit>], first: Int, hit: Hit) {
  require every ring, hits in held {
    every other in hits { other.sensor == first + ring }
  }

  claim held.flat_map(hits => hits).count_of(hit)
    == if held.get(hit.sensor - first) is some(own) { own.count_of(hit) } else { 0 }

  if not held.is_empty() { counts_in_own_ring(held[..held.size - 1], first, hit) }
}

pub proof fn splits_ended_spans(rings: Rings, horizon: Int) {
  require rings.is_sound()
  claim every ring, own in rings.losses {
    spans_of(
      rings.losses.flat_map(losses => ended_before(losses.blind, horizon)),
      rings.share.first + ring,
    ) == ended_before(own.blind, horizon)
  }

  splits_spans(rings.losses, rings.share.first, losses => ended_before(losses.blind, horizon))
}

proof fn splits_spans(all: [Losses], first: Int, some_of: fn(Losses) -> List<BlindSpan>) {
  require every ring, losses in all {
    every run in some_of(losses) { run.sensor == first + ring }
  }

  claim every ring, losses in all {
    spans_of(all.flat_map(some_of), first + ring) == some_of(losses)
  } by {
    splits_spans_at(all, first, some_of, ring)
  }
}

proof fn splits_spans_at(
  all: [Losses],
  first: Int,
  some_of: fn(Losses) -> List<BlindSpan>,
  own: Int,
) {
  require every ring, losses in all {
    every run in some_of(losses) { run.sensor == first + ring }
  }

  claim spans_of(all.flat_map(some_of), first + own)
    == if 0 <= own < all.size { some_of(all[own]) } else { [] }

  if all.last() is some(last) {
    splits_spans_at(all[..all.size - 1], first, some_of, own)
    prove spans_of(some_of(last), first + own)
      == if own == all.size - 1 { some_of(last) } else { [] }
  }
}
