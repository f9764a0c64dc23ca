test "a reading stands until the next, and the last covers only its own second" {
  var trace = Trace(units.max_seconds)
  expect trace.temperature_at(0) is none

  trace.add(0, 20)
  trace.add(10, 25)
  trace.add(20, 25)
  trace.add(30, 40)
  expect trace.temperature_at(each(0, 9)) == 20
  expect trace.temperature_at(each(10, 20, 29)) == 25
  expect trace.temperature_at(30) == 40
  expect trace.temperature_at(31) is none
  expect trace.readings.size == 3
}

test "before a dropout, a reading covers only its own second" {
  var trace = Trace(10)
  for time in [0, 5, 10, 15, 20, 31] { trace.add(time, 20) }
  expect trace.temperature_at(each(0..=20)) == 20
  expect trace.temperature_at(each(21, 30)) is none
  expect trace.temperature_at(31) == 20
  expect trace.readings.map(reading => reading.time) == [0, 10, 20, 31]
}

test "a trace starts at 0 and goes forward" {
  var trace = Trace(units.max_seconds)
  expect not trace.can_add(1)
  trace.add(0, 20)
  trace.add(5, 20)
  expect not trace.can_add(each(0, 4, 5))
  expect trace.can_add(6)
}
