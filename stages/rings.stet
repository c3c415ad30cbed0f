// A ring for each of one reader's sensors, which holds its recent hits in a fixed amount of memory.
//
// A slot holds a whole hit as long as its charge is small and it's less than 17 ms after the
// horizon. While any hit isn't, the rings are "wide", and keep the other bits of every hit in a
// second list.

part batches, ring_terms, proofs/storing, proofs/reading, proofs/counting

import masks
import cpu/simd512
import ./hits {
  BlindSpan, Hit, SensorId, Span, are_in_time_order, at_least, in_windows, is_in_windows, on_sensor,
  span_around, spans_of,
}
import ./loans
import ./losses { Losses }
import ./meter { Meter }
import ./reader { BadInput, Share, are_valid }
import ./runs { ended_before, touches }
import ./slots {
  Sieve, block_size, charge_limit, charge_of, fits, is_within, lower_bits_of, narrow_time, pack,
  reads_back, time_limit, upper_bits_of, wide_time, within,
}

type Part = Int where 0 <= it <= 1024

// How many hits early a guess is made, so that it's seldom late.
const guess_margin = 28

// How many slots there are in a cache line.
const line_size = 16

// What became of one sensor's hits. Each was either stored, lost or vetoed.
pub data Tally {
  stored: Int = 0,
  lost: Int = 0,
  blind_ns: Int = 0,  // The time that its blind spans cover.
  peak: Int = 0,      // The most hits that its ring ever held.
  vetoed: Int = 0,
  vetoed_ns: Int = 0,  // The time that its vetoes cover, up to the end of the last stored batch.
}

pub type Rings {
  pub readonly share: Share,
  pub readonly capacity: Size,
  // The rings lie end to end. Spare slots after them let a whole block be read from anywhere.
  slots: List<u32>,
  // The other bits of each slot's hit. This is empty until the rings are first wide.
  upper_bits: List<u64> = [],
  is_wide: Bool = false,
  // The time of the latest hit that didn't fit in its slot.
  latest_wide: Int = 0,
  // The latest time that the hits were released up to.
  pub readonly horizon: Int = 0,
  // For each ring, the slot after its newest hit.
  tails: List<Int>,
  // For each ring, its tail less its size. That's the slot of its oldest hit, less `capacity` if
  // the hits wrap around.
  heads: List<Int>,
  // For each ring, the tail at which it will be full or have to wrap around.
  stops: List<Int>,
  // The totals are worked out from these, so that storing a hit has nothing to count.
  pub readonly released: List<Int>,
  earlier_peaks: List<Int>,
  pub readonly losses: List<Losses>,
  // Whether any of those has a blind span, which saves a visit to each.
  pub readonly has_blind_spans: Bool = false,
  // Each ring's hits, oldest first. `is_sound` says that the slots hold just these.
  pub readonly held: ProofOnly<List<List<Hit>>>,
}

pub fn Rings.new(share: Share, capacity: Size) -> Rings {
  require capacity >= 1
  claim result.is_sound() and result.share == share and result.capacity == capacity
  claim result.horizon == 0 and every ring, hits in result.held {
    hits.is_empty()
      and result.released[ring] == 0
      and result.losses[ring].missed.is_empty()
      and result.losses[ring].latest_loss < 0
  }

  count = Int(share.end - share.first)

  // The rings begin at different slots, or else their tails would compete for a few cache lines.
  heads = List.filled_by(count, ring => ring * capacity + ring * 16 % capacity)
  Rings {
    share,
    capacity,
    slots: List.filled(count * capacity + block_size, u32(0)),
    tails: heads,
    heads,
    stops: List.filled_by(count, ring => (ring + 1) * capacity),
    released: List.filled(count, 0),
    earlier_peaks: List.filled(count, 0),
    losses: List.filled(count, Losses()),
    held: proof_only(range_list(0, count).map(_ => List<Hit>())),
  }
}

fn Rings.ring_of(self, hit: Hit) -> Int { Int(hit.sensor) - Int(@share.first) }

fn Rings.count(self) -> Size { @tails.size }

// Stores a hit, or counts it as lost if its ring is full. Each sensor's have to come in time order.
// `meters` has one for each ring, or none if there's no veto.
pub inline fn Rings.push(edit self, hit: Hit, meters: [Meter] = []) {
  spec own = hit.sensor - old @share.first

  proved require @is_sound() and 0 <= own < @held.size and @losses[own].latest_loss <= hit.time
  claim @is_sound() and @has_same_past(old self) and @has_pushed(old self, hit)

  ring = @ring_of(hit)
  if not @make_room(ring) { return @lose(ring, hit, meters) }
  if hit.charge >= charge_limit or not (0 <= hit.time - @horizon < time_limit) {
    if not @is_wide { @widen() }
    @latest_wide = max(@latest_wide, hit.time)
  }

  @append(ring, hit)
}

inline fn Rings.append(edit self, ring: Int, hit: Hit) {
  proved require @is_laid_out() and 0 <= ring < @held.size and @tails[ring] < @stops[ring]
  proved require hit.sensor == @share.first + ring
  claim @is_laid_out() and @held == (old @held).with_item_at(ring, (old @held)[ring] + [hit])

  slot = @tails[ring]
  @slots[slot] = lower_bits_of(hit)
  if @is_wide { @upper_bits[slot] = upper_bits_of(hit) }
  @tails[ring] = slot + 1
  @held = proof_only(@held.with_item_at(ring, @held[ring] + [hit]))
}

// Returns whether a ring can take a hit at its tail, after wrapping it around if it has to.
inline fn Rings.make_room(edit self, ring: Int) -> Bool {
  proved require @is_laid_out() and 0 <= ring < @held.size
  claim @is_laid_out() and result == (@held[ring].size < @capacity)
  claim result == (@tails[ring] < @stops[ring])

  if @tails[ring] < @stops[ring] { return true }
  if @size(ring) == @capacity { return false }
  @turn(ring, -@capacity)
  true
}

// Moves a ring's tail from one end of its slots to the other. Its hits stay where they are.
inline fn Rings.turn(edit self, ring: Int, slots: Int) {
  proved require @is_laid_out() and 0 <= ring < @held.size
  proved require (slots == @capacity and @tails[ring] == ring * @capacity)
    or (slots == -@capacity and @tails[ring] == ring * @capacity + @capacity)
  claim @is_laid_out() and @tails[ring] == (old @tails)[ring] + slots

  @tails[ring] += slots
  @heads[ring] += slots
  @stops[ring] = @stop_of(ring)
}

inline fn Rings.stop_of(self, ring: Int) -> Int { min(@heads[ring], ring * @capacity) + @capacity }

fn Rings.lose(edit self, ring: Int, hit: Hit, meters: [Meter]) {
  proved require @knows_its_losses() and 0 <= ring < @losses.size
  proved require hit.sensor == @share.first + ring and @losses[ring].latest_loss <= hit.time
  claim @knows_its_losses() and has_lost(@losses, old @losses, ring, hit)

  @losses[ring].add(hit, @released[ring] + @capacity, meters.get(ring))
  @has_blind_spans = true
}

// The rings stay wide until all that they hold now has been released, so this is done at most once
// for each hit.
fn Rings.widen(edit self) {
  proved require @is_sound() and not @is_wide
  claim @is_laid_out() and @is_wide

  if @upper_bits.is_empty() { @upper_bits = List.filled(@slots.size, u64(0)) }
  for ring in 0..@count() {
    for index in 0..@size(ring) {
      invariant @upper_bits.size == @slots.size and @has_upper_bits(ring, index)
      invariant every done in 0..ring { @has_upper_bits(done, @held[done].size) }

      slot = @slot_of(ring, index)
      hit = @hit_in(ring, slot)
      @upper_bits[slot] = upper_bits_of(hit)
      @latest_wide = max(@latest_wide, hit.time)
    }
  }

  @is_wide = true
}

// Frees the hits from before `horizon`, and returns the blind spans that ended before it. `now` is
// about the time of the newest hits, and only affects the speed.
pub simd fn Rings.release(edit self, horizon: Int, now: Int) -> List<BlindSpan> {
  proved require @is_sound() and @is_sorted()
  claim @is_sound() and @is_sorted() and @horizon == max(old @horizon, horizon)

  // Just the hits from before the horizon go, and the rest are as they were.
  claim every ring, hits in @held {
    hits == (old @held)[ring].filter(hit => hit.time >= horizon)
      and @tally(ring) == (old self).tally(ring)
  }

  claim every ring in 0..@held.size { @stored_count(ring) == (old self).stored_count(ring) }

  // No blind span is dropped, and all the blind time from the horizon on is kept.
  claim result == (old @losses).flat_map(losses => ended_before(losses.blind, horizon))
  claim every ring, losses in @losses { losses.is_released((old @losses)[ring], horizon) }

  @free_before(horizon, now)
  prove every ring, hits in old @held {
    @held[ring] == hits.filter(hit => hit.time >= horizon)
  } by {
    rest_is_later(hits, horizon)
  }

  @horizon = max(@horizon, horizon)
  if horizon > @latest_wide { @is_wide = false }
  @hand_over_spans(horizon)
}

inline fn Rings.free_before(edit self, horizon: Int, now: Int) {
  proved require @is_sound() and @is_sorted()
  claim @is_sound() and @is_sorted() and @has_freed(old self, horizon, @held.size)

  part = @part_before(horizon, now)
  for ring in 0..@count() {
    invariant @is_sound() and @is_sorted() and @has_freed(old self, horizon, ring)

    @prefetch(ring + 6, part, block_size / line_size + 1)
    @drop_oldest(ring, @count_before(ring, horizon, @start_near(ring, horizon, part)))
  }
}

inline fn Rings.drop_oldest(edit self, ring: Int, count: Int) {
  proved require @is_sound() and 0 <= ring < @held.size and 0 <= count <= @held[ring].size
  claim @is_sound() and @held == (old @held).with_item_at(ring, (old @held)[ring][count..])
  claim @released == (old @released).with_item_at(ring, (old @released)[ring] + count)
  claim @earlier_peaks == (old @earlier_peaks).with_item_at(ring, (old self).peak_of(ring))

  @earlier_peaks[ring] = max(@earlier_peaks[ring], @size(ring))
  @heads[ring] += count
  @released[ring] += count
  @stops[ring] = @stop_of(ring)
  @held = proof_only(@held.with_item_at(ring, @held[ring][count..]))
}

fn Rings.hand_over_spans(edit self, horizon: Int) -> List<BlindSpan> {
  proved require @knows_its_losses() and horizon <= @horizon
  claim @knows_its_losses() and @losses.size == old @losses.size
  claim result == (old @losses).flat_map(losses => ended_before(losses.blind, horizon))
  claim every ring, losses in @losses { losses.is_released((old @losses)[ring], horizon) }

  var ended = List<BlindSpan>()
  if not @has_blind_spans { return ended }
  for ring in 0..@losses.size { @losses[ring].release(horizon, edit ended) }

  @has_blind_spans = @losses.any(losses => losses.has_blind_spans())
  ended
}

// Returns the hits in some windows, ring by ring and oldest first, along with a few that are
// outside them. `now` is as for `release`.
pub simd fn Rings.gather(self, windows: [Span], now: Int) -> List<Hit> {
  require not windows.is_empty()
  proved require @is_sound() and @is_sorted()
  claim in_windows(result, windows) == in_windows(@all_held(), windows)

  sieve = Sieve(windows)
  whole = span_around(windows)
  first_part = @part_before(whole.first, now)
  lines = @lines_in(max(@part_before(whole.last, now) - first_part, 0))
  var picks = loans.list_for<Pick>(4 * @count()), total = 0
  for ring in 0..@count() {
    invariant @can_copy(picks, total)
    invariant in_windows(all_picked(picks), windows)
      == in_windows(@held[..ring].flat_map(hits => hits), windows)

    @prefetch(ring + 2, first_part, lines)
    var index = @start_near(ring, whole.first, first_part)
    spec own = @held[ring]
    spec earlier = in_windows(all_picked(picks), windows)
    proof skips_none(own, 0, index, windows)
    while index < @size(ring) {
      invariant 0 <= index <= own.size and @can_copy(picks, total)
      invariant in_windows(all_picked(picks), windows)
        == earlier + in_windows(own[..index], windows)

      (pick, count) = @pick_at(ring, index, sieve, proof_only(windows))
      total += pick.chosen.count_ones()
      prove own[..index + count] == own[..index] + own[index..index + count]

      // Whether any are chosen is too hard to predict for a branch.
      spec so_far = all_picked(picks)
      picks.push(pick)
      picks.truncate(picks.size - Int(pick.chosen == 0))
      prove all_picked(picks) == so_far + pick.hits()
      index += count
      prove @can_copy(picks, total)
      prove in_windows(all_picked(picks), windows) == earlier + in_windows(own[..index], windows)
      if @time_at(ring, index - 1) > whole.last { break }
    }

    proof skips_none(own, index, own.size, windows)
  }

  @copy_picks(picks, total)
}

// The slots of a block that got through a sieve, with a bit for each.
data Pick { ring: Int, slot: Int, chosen: u64, block: ProofOnly<List<Hit>> }

// Sifts the block that begins at one of a ring's hits, and also returns how many hits are in it.
inline fn Rings.pick_at(
  self,
  ring: Int,
  index: Int,
  sieve: Sieve,
  windows: ProofOnly<List<Span>>,
) -> (Pick, Int) {
  proved require @is_sound() and 0 <= ring < @held.size and 0 <= index < @held[ring].size
  proved require every window in windows { sieve.is_open_in(window) }
  claim 1 <= result.1 <= @held[ring].size - index and @has_block(result.0)
  claim result.0.hits().size == result.0.chosen.count_ones()
  claim in_windows(result.0.hits(), windows)
    == in_windows(@held[ring][index..index + result.1], windows)

  (slot, count) = @block_at(ring, index)
  chosen = sieve.sift(@slots[slot..slot + block_size]) & low_bits(count)
  spec block = @held[ring][index..index + count]

  // The sieve can't miss a hit that's in a window.
  prove every k, hit in block {
    every window in windows {
      if window.has(hit.time) { has_bit(chosen, k) }
    }
  }

  proof picks_all_wanted(block, chosen, windows)
  proof counts_picked(block, chosen)
  (Pick { ring, slot, chosen, block: proof_only(block) }, count)
}

inline fn Rings.copy_picks(self, take picks: List<Pick>, total: Int) -> List<Hit> {
  proved require @can_copy(picks, total)
  claim result == all_picked(picks)

  spec all = all_picked(picks)
  var at = 0, found = loans.list_for<Hit>(total)
  for count in 0..total {
    invariant 0 <= at <= picks.size
      and found.size == count
      and found + all_picked(picks[at..]) == all
    invariant every left in at..picks.size { picks[left].chosen != 0 and @has_block(picks[left]) }

    spec later = picks[min(at + 1, picks.size)..]
    prove at < picks.size and all_picked(picks[at..]) == picks[at].hits() + all_picked(later)
    Pick { ring, slot, chosen, block } = picks[at]
    (first, rest) = (masks.first_set_bit(chosen), masks.clear_first_set_bit(chosen))
    proof picks_first(block, chosen)
    proof reads_back(block[first], @horizon)
    hit = @hit_in(ring, slot + first)
    prove hit == block[first]
    found.push(hit)
    picks[at].chosen = rest
    prove picks[at + 1..] == later
      and all_picked(picks[at..]) == picked(block, rest) + all_picked(later)
    at += Int(rest == 0)
  }

  found
}

// Returns the sensors that may have lost hits in a window. Hits that are lost after its end won't
// change the answer.
pub fn Rings.blind_in(edit self, window: Span) -> List<SensorId> {
  proved require @is_sound()
  claim @is_sound() and (old self).are_blind_in(result, window)
  claim every ring, losses in @losses { losses.is_sealed((old @losses)[ring], window.first) }

  var sensors = List<SensorId>()
  if not @has_blind_spans { return sensors }
  for ring in 0..@losses.size {
    invariant every sensor: SensorId {
      sensors.has(sensor)
        == (sensor < @share.first + ring and (old self).is_blind_in(sensor, window))
    }

    if @losses[ring].was_blind_in(window) { sensors.push(@share.first + u32(ring)) }
    @losses[ring].seal(window.first)
  }

  sensors
}

// Returns the blind spans that no release has handed over yet.
pub fn Rings.blind_spans(self) -> List<BlindSpan> {
  proved require @is_sound()
  claim every ring, losses in @losses { spans_of(result, @share.first + ring) == losses.blind }

  proof splits_spans(@losses, @share.first, losses => losses.blind)
  @losses.flat_map(losses => losses.blind)
}

// Returns how many more hits the fullest ring can take.
pub simd fn Rings.least_room(self) -> Int {
  simd512.enable()
  (tails, heads) = (@tails[..], @heads[..@tails.size])
  var largest = 0
  for ring in 0..tails.size { largest = max(largest, tails[ring] - heads[ring]) }
  @capacity - largest
}

pub fn Rings.tallies(self) -> List<Tally> { List.filled_by(@count(), ring => @tally(ring)) }

fn Rings.tally(self, ring: Int) -> Tally {
  Tally {
    stored: @released[ring] + @size(ring),
    lost: @losses[ring].lost,
    blind_ns: @losses[ring].blind_ns,
    peak: max(@earlier_peaks[ring], @size(ring)),
  }
}

fn Rings.size(self, ring: Int) -> Int { @tails[ring] - @heads[ring] }

// Returns the slot of the hit that has `index` older ones in its ring.
inline fn Rings.slot_of(self, ring: Int, index: Int) -> Int {
  slot = @heads[ring] + index
  if slot < ring * @capacity { slot + @capacity } else { slot }
}

inline fn Rings.time_in(self, slot: Int) -> Int {
  if @is_wide {
    wide_time(@slots[slot], @upper_bits[slot])
  } else {
    narrow_time(@slots[slot], @horizon)
  }
}

inline fn Rings.time_at(self, ring: Int, index: Int) -> Int {
  proved require @is_sound() and 0 <= ring < @held.size and 0 <= index < @held[ring].size
  claim result == @held[ring][index].time

  @time_in(@slot_of(ring, index))
}

inline fn Rings.hit_in(self, ring: Int, slot: Int) -> Hit {
  Hit {
    time: @time_in(slot),
    sensor: @share.first + u32(ring),
    charge: charge_of(@slots[slot], if @is_wide { @upper_bits[slot] } else { 0 }),
  }
}

// Returns the slot of one of a ring's hits, and how many hits lie in the block that begins there.
inline fn Rings.block_at(self, ring: Int, index: Int) -> (Int, Int) {
  proved require @has_shape() and 0 <= ring < @held.size and 0 <= index < @held[ring].size
  claim 1 <= result.1 <= min(block_size, @held[ring].size - index)
  claim every at in index..index + result.1 { @place_of(ring, at) == result.0 + at - index }

  slot = @slot_of(ring, index)
  (slot, min(block_size, min(@size(ring) - index, (ring + 1) * @capacity - slot)))
}

inline fn low_bits(count: Int) -> u64 {
  claim every k in 0..64 { has_bit(result, k) == (k < count) }

  u64.max_value() >> (64 - count)
}

// Hits come at a steady rate, mostly, so a time's place in a ring can be guessed from the part of
// the held time that's before it. This returns that part, in 1,024ths.
fn Rings.part_before(self, time: Int, now: Int) -> Part {
  if time <= @horizon { return 0 }
  if time >= now { return 1024 }
  Int(i128(time - @horizon) * 1024 / i128(now - @horizon))
}

// Returns an index that's likely to be a little before that part of a ring's hits.
inline fn Rings.guess(self, ring: Int, part: Part) -> Int {
  max(((@size(ring) * part) >> 10) - guess_margin, 0)
}

// Returns how many cache lines to prefetch for a part of an average ring. The processor sees for
// itself that a longer stretch is being read.
fn Rings.lines_in(self, part: Part) -> Int {
  average = (@tails.sum() - @heads.sum()) / max(@count(), 1)
  min((((average * part) >> 10) + block_size) / line_size, 16)
}

// Starts to load a ring's hits from some part on, since they have usually left the cache.
inline fn Rings.prefetch(self, ring: Int, first: Part, lines: Int) {
  if ring >= @count() { return }
  slot = @slot_of(ring, @guess(ring, first))
  for line in 0..lines { @slots.prefetch(slot + line_size * line) }
}

// Returns a count of a ring's hits that are all from before `time`, and leaves out no more than a
// block of those that are.
inline fn Rings.start_near(self, ring: Int, time: Int, part: Part) -> Int {
  proved require @is_sound() and @is_sorted() and 0 <= ring < @held.size
  claim 0 <= result <= count_earlier(@held[ring], time)

  var low = 0, high = @size(ring)
  guess = @guess(ring, part)
  if guess > 0 {
    if @time_at(ring, guess - 1) < time { low = guess } else { high = guess }
  }

  var probe = low + block_size
  while probe < high {
    invariant 0 <= low <= count_earlier(@held[ring], time)
      and low <= probe
      and high <= @held[ring].size

    if @time_at(ring, probe) < time { low = probe + 1 } else { high = probe }
    probe = low + max((high - low) / 2, block_size)
  }

  low
}

// Returns how many of a ring's hits are from before `time`, given that the first `known` are.
inline fn Rings.count_before(self, ring: Int, time: Int, known: Int) -> Int {
  spec answer = count_earlier(@held[ring], time)

  proved require @is_sound() and @is_sorted() and 0 <= ring < @held.size and 0 <= known <= answer
  claim result == answer

  var count = known
  length = time - @horizon
  if @is_wide or not (0 <= length < time_limit) {
    while count < @size(ring) and @time_at(ring, count) < time {
      invariant 0 <= count <= answer

      count += 1
    }

    return count
  }

  while count < @size(ring) {
    invariant 0 <= count <= answer

    (slot, held) = @block_at(ring, count)
    block = @slots[slot..slot + block_size]
    prove every k in 0..held {
      is_within(block[k], @horizon, length) == (count + k < answer)
    } by {
      reads_back(@held[ring][count + k], @horizon)
    }

    mask = within(block, @horizon, length) & low_bits(held)
    proof counts_low_bits(mask, min(held, answer - count))
    early = mask.count_ones()
    count += early
    if early < held { break }
  }

  count
}
