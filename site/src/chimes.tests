fn record_of(marks: [(Sense, Int)]) -> Record {
  var record = Record()
  record.add(marks.map(((sense, tick)) => Mark { sense, tick, origin: 0 }), 30)
  record
}

test "each new sense sounds once in a beat, and a chord has four notes" {
  record = record_of([(:ache, 8), (:touch, 21), (:touch, 23), (:chord, 24)])
  expect notes(record, 20).map(note => note.pitch) == [1174.7, 261.6, 329.6, 392.0, 523.3]
  expect notes(record, 22).size == 4
  expect notes(record, 24).is_empty()
}
