fn hit(sensor: u32, time: Int, charge: u32 = 1) -> Hit { Hit { time, sensor, charge } }

// It has sensors 4 and 5, and has read up to time 100.
fn started_reader() -> Reader {
  var reader = Reader(Share { reader: 1, first: 4, end: 6 }, 3)
  _ = reader.summarize([], 100)
  reader
}

test "a summary has just the bright hits, in time order" {
  var reader = started_reader()
  hits = [hit(5, 199, 3), hit(4, 100, 2), hit(4, 100, 9)]
  expect reader.summarize(hits, 200) == [hit(4, 100, 9), hit(5, 199, 3)]
  expect reader.summarize([], 200).is_empty()
}

test "another reader's sensor is refused" {
  var reader = started_reader()
  expect reader.summarize([hit(each(3, 6), 150)], 200) fails :wrong_sensor(_)
}

test "a hit outside its batch's time is refused" {
  var reader = started_reader()
  expect reader.summarize([hit(4, each(99, 200))], 200) fails :outside_batch(_)
}

test "time can't go back, for a sensor or for a reader" {
  var reader = started_reader()
  expect reader.summarize([], 99) fails :time_went_back(99)
  expect reader.summarize([hit(4, 151), hit(4, 150)], 200) fails :out_of_order(_)
}
