// Why a replay goes through the ticks that stepping makes.
part of replay

// Whether stepping has this clock at this time, which may be the segment's end.
spec fn is_place(firing: Firing, time: Int, clock: Int, segment: Int) -> Bool {
  if firing.times.is_empty() { return true }
  0 <= segment < min(firing.times.size, firing.schedule.segments.size)
    and time <= firing.times[segment].ended
    and firing.course(segment).clock_at(time) == clock
}

// Whether `index` is that of the first pause that isn't over.
spec fn is_next_pause(firing: Firing, time: Int, index: Int) -> Bool {
  0 <= index <= firing.pauses.size
    and (index == 0 or firing.pauses[index - 1].ended <= time)
    and (index == firing.pauses.size or time < firing.pauses[index].ended)
}

proof fn the_next_segment(firing: Firing, time: Int, clock: Int, segment: Size) {
  require is_place(firing, time, clock, segment) and segment < firing.times.size
  require firing.times[segment].ended <= time < firing.ended()
  claim segment + 1 < firing.times.size and is_place(firing, time, 0, segment + 1)
}

proof fn a_stretch(firing: Firing, stretch: Stretch) {
  spec end = stretch.time + stretch.ticks * firing.tick

  require firing.has_pauses and stretch.ticks > 0 and stretch.segment < firing.times.size
  require is_place(firing, stretch.time, stretch.clock, stretch.segment)
  require end <= firing.times[stretch.segment].ended
  require every at in stretch.time..end { is_paused(firing.pauses, at) == stretch.is_held }

  claim stretch.is_in(firing)
  claim is_place(
    firing,
    end,
    if stretch.is_held { stretch.clock } else { stretch.clock + end - stretch.time },
    stretch.segment,
  )

  firing_basics(firing)
  way = firing.course(stretch.segment)
  paused_alike(way, firing.pauses, stretch.time, stretch.clock, stretch.ticks, stretch.is_held)
}

proof fn paused_alike(
  way: Course,
  pauses: [Pause],
  time: Int,
  clock: Int,
  ticks: Int,
  is_held: Bool,
) {
  spec end = time + ticks * way.tick

  require ticks >= 0 and way.clock_at(time) == clock and way.has_pauses(pauses, time, end)
  require every at in time..end { is_paused(pauses, at) == is_held }
  decreases ticks

  claim way.clock_at(end) == if is_held { clock } else { clock + ticks * way.tick }
  claim every i in 0..ticks {
    then = if is_held { clock } else { clock + i * way.tick }
    way.clock_at(time + i * way.tick) == then and way.is_held(time + i * way.tick, then) == is_held
  }

  if ticks > 0 { paused_alike(way, pauses, time, clock, ticks - 1, is_held) }
}
