test "a sieve lets through every hit in its windows, and none that's far from them" (
  start: u32,
  length: u16,
) {
  window = Span { first: Int(start), last: Int(start) + Int(length) }
  times = List.filled_by(block_size, k => if k % 2 == 0 {
    max(window.first + 40 * (k - 32), 0)
  } else {
    max(window.last + 40 * (k - 33), 0)
  })

  found =
    Sieve([window]).sift(times.map(time => lower_bits_of(Hit { time, sensor: 0, charge: 255 })))
  for k, time in times {
    is_near = window.first / 512 <= time / 512 <= window.last / 512
    expect ((found >> k) & 1 == 1) == is_near
  }
}

test "a window that's longer than the clock face lets everything through" {
  block = List.filled_by(block_size, k => u32(k) << 26)
  expect Sieve([Span { first: 700, last: 1 << 61 }]).sift(block) == u64.max_value()
}
