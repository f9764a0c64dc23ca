// How a segment's clock goes from one tick to the next.
part of course

pub proof fn first_tick(course: Course) { claim course.clock_at(course.began) == 0 }

pub proof fn next_tick(course: Course, time: Int, clock: Int) {
  require course.clock_at(time) == clock
  claim course.clock_at(time + course.tick) == match course.is_held(time, clock) {
    some(is_held) => if is_held { clock } else { clock + course.tick }
    none => none
  }

  unfold course.clock_at(time + course.tick)
}

// There's no gap in a segment's ticks, and none between two of them.
pub proof fn a_later_tick(course: Course, time: Int, later: Int) {
  require time < later and course.clock_at(time) is not none and course.clock_at(later) is not none
  decreases later - course.began
  claim time + course.tick <= later and course.clock_at(time + course.tick) is not none

  unfold course.clock_at(later)
  unfold course.clock_at(time)
  if time < later - course.tick { a_later_tick(course, time, later - course.tick) }
  if time > later - course.tick { a_later_tick(course, later - course.tick, time) }
}

proof fn only_one_ending(course: Course, a: Times, b: Times) {
  require course.has_times(a) and course.has_times(b)
  claim a == b

  if a.ended < b.ended {
    a_later_tick(course, a.ended, b.ended)
    next_tick(course, a.ended, course.clock_at(a.ended) else 0)
  }

  if b.ended < a.ended {
    a_later_tick(course, b.ended, a.ended)
    next_tick(course, b.ended, course.clock_at(b.ended) else 0)
  }
}

proof fn the_same_segments(setup: Setup, times: [Times], run: [Stepped], count: Int) {
  require setup.starts_with(times) and setup.has_steps(run)
  require 0 <= count <= min(times.size, run.size)
  claim every i in 0..count {
    run[i].times == times[i] and setup.course(times, i).has_ticks(run[i].ticks, times[i].ended)
  }

  if count > 0 {
    the_same_segments(setup, times, run, count - 1)
    last = setup.course(times, count - 1)
    prove last.has_stepped(run[count - 1])
    unfold last.has_stepped(run[count - 1])
    only_one_ending(last, times[count - 1], run[count - 1].times)
  }
}
