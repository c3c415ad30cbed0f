test "hits are sorted, and ties keep their order, however far apart the times are" (
  times: List<u8>,
) {
  scale = each(1, 1 << 50, 1 << 54)
  hits = List.filled_by(times.size, index => Hit {
    time: Int(times[index]) / 8 * 8 * scale,
    sensor: u32(index),
    charge: 1,
  })

  var sorter = Sorter(), sorted = copy hits
  sorter.sort(edit sorted)
  expect sorted == hits.sorted_by(hit => (hit.time, hit.sensor))
}
