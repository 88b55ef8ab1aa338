test "a sense's delay is that of the first pulse of its latest touch, however they overtake" {
  var record = Record(), delays = List<Int?>()
  for (tick, origin) in [(50, 10), (60, 10), (70, 40), (80, 20), (90, 40)] {
    record.add([Mark { sense: :ache, tick, origin }], tick)
    delays.push(record.latest_delay(:ache))
  }

  expect delays == [40, 40, 30, 30, 30]
  expect record.latest_delay(:touch) is none
}
