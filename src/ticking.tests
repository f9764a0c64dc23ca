import ./samples { schedule_of, trace_of }
import ./units { Degrees }

// Writes each tick's setpoint, with a star if it's held.
fn shown(stepped: Stepped) -> Text {
  stepped.ticks.map(tick => "{tick.setpoint}{if tick.is_held { "*" } else { "" }}").join(" ")
}

test "a soak's clock stops while the kiln is too cold or too hot" {
  trace = trace_of([(0, 90), (20, 100), (30, 106), (40, 105), (100, 105)])
  stepped = step_segment(Segment.soak(100, 30, 5), trace, 10, 0)
  expect stepped.ticks.map(tick => tick.clock) == [0, 0, 0, 10, 10, 20]
  expect stepped.times == Times { began: 0, ended: 60, paused: 30, ending: :finished }
}

test "a ramp's setpoint waits for the kiln" {
  trace = trace_of([(0, 0), (4, 2), (9, 2)])
  stepped = step_segment(Segment.ramp(0, 4, 3600, 1), trace, 1, 0)
  expect shown(stepped) == "0.00 1.00 2.00* 2.00* 2.00 3.00"
}

test "a soak that isn't a whole number of ticks is rounded up" {
  expect step_segment(Segment.soak(100, 61, none), Trace(max_seconds), 60, 0).times.ended == 120
}

test "a soak or a ramp with a rate only needs the trace if it has holdback" {
  schedule = [Segment.ramp(0, 2, 3600, none), Segment.soak(2, 5, 1), Segment.soak(9, 5, none)]
  expect step(schedule_of(schedule), trace_of([(0, 2), (3, 2)]), 1).map(stepped => stepped.times)
    == [
      Times { began: 0, ended: 2, paused: 0, ending: :finished },
      Times { began: 2, ended: 4, paused: 0, ending: :no_reading },
    ]
}

test "a segment with nothing to do takes no ticks" {
  stepped = step_segment(
    each(Segment.soak(5, 0, none), Segment.ramp(5, 5, 1, none), Segment.full_ramp(5, 5, 0)),
    Trace(max_seconds),
    1,
    7,
  )
  expect stepped.ticks.is_empty()
  expect stepped.times == Times { began: 7, ended: 7, paused: 0, ending: :finished }
}

test "a segment with holdback and no time is held until a tick has a reading in its band" {
  segment = each(Segment.soak(100, 0, 5, limit: 20), Segment.ramp(100, 100, 1, 5, limit: 20))
  (time, measured, ending) =
    each((20, 95, Ending.finished), (19, 95, Ending.no_reading), (20, 94, Ending.gave_up))
  stepped = step_segment(segment, trace_of([(0, 90), (10, 106), (time, Degrees(measured))]), 10, 0)
  expect shown(stepped) == "100.00* 100.00*"
  expect stepped.times == Times { began: 0, ended: 20, paused: 20, ending }
}

test "a segment's held ticks count toward its limit, in a row or not" {
  trace = trace_of([(0, 90), (10, 100), (20, 90), (40, 100), (100, 100)])
  expect step_segment(Segment.soak(100, 30, 5, limit: 30), trace, 10, 0).times
    == Times { began: 0, ended: 60, paused: 30, ending: :finished }
  expect step_segment(Segment.soak(100, 30, 5, limit: each(20, 29)), trace, 10, 0).times
    == Times { began: 0, ended: 30, paused: 20, ending: :gave_up }
}

test "a limit of 0s only stops a segment that would wait, and has a reading" {
  (measured, began, ending) =
    each((100, 0, Ending.finished), (90, 0, Ending.gave_up), (90, 1, Ending.no_reading))
  stepped =
    step_segment(Segment.soak(100, 1, 5, limit: 0), trace_of([(0, Degrees(measured))]), 1, began)
  expect stepped.times.ending == ending and stepped.times.paused == 0
}

test "a full ramp needs the reading that ends it, and may end just at its limit" {
  ramp = Segment.full_ramp(20, 100, 20)
  expect step_segment(ramp, trace_of([(0, 20), (19, 100)]), 10, 0).times
    == Times { began: 0, ended: 20, paused: 0, ending: :no_reading }
  expect step_segment(ramp, trace_of([(0, 20), (20, 100)]), 10, 0).times
    == Times { began: 0, ended: 20, paused: 0, ending: :finished }
}
