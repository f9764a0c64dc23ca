// Works out a firing's ticks again, from its times and its pauses.
import ./course { Course }
import ./firing { Firing, firing_basics }
import ./pauses { Pause, is_paused }
import ./segment { Segment }
import ./ticking { Tick }
import ./units { TickLength }

part proofs/replay

// A run of ticks that are all held, or all not. `time` and `clock` are those of the first.
pub data Stretch { segment: Size, time: Size, clock: Size, ticks: Size, is_held: Bool }

pub fn Stretch.tick_at(self, index: Size, segment: Segment, tick: TickLength) -> Tick {
  clock = if @is_held { @clock } else { @clock + index * tick }
  Tick { time: @time + index * tick, clock, setpoint: segment.setpoint(clock), is_held: @is_held }
}

// Whether each of its ticks is one that stepping makes, in the same segment.
pub spec fn Stretch.is_in(self, firing: Firing) -> Bool {
  if @segment >= min(firing.times.size, firing.schedule.segments.size) { return false }
  way = firing.course(@segment)
  end = @time + @ticks * firing.tick
  @ticks > 0
    and way.began <= @time
    and end <= min(firing.times[@segment].ended, course.latest_time)
    and @clock <= @time
    and every i in 0..@ticks {
      clock = if @is_held { @clock } else { @clock + i * firing.tick }
      way.clock_at(@time + i * firing.tick) == clock
        and way.is_held(@time + i * firing.tick, clock) == @is_held
    }
}

// A place in a firing, from which to go through its stretches.
pub type Replay {
  pub readonly firing: Frozen<Firing>,
  pub readonly time: Size = 0,
  clock: Size = 0,
  segment: Size = 0,
  pause: Size = 0,
}
  claim @firing.has_pauses and @time % @firing.tick == 0 and @time <= @firing.ended()
  claim is_place(@firing, @time, @clock, @segment) and is_next_pause(@firing, @time, @pause)

pub fn Replay.new(take firing: Frozen<Firing>) -> Replay {
  require firing.has_pauses
  claim never panics
  claim result.firing == firing and result.time == 0

  Replay { firing }
}

// Returns the next stretch, cut short at `until`, which has to be the time of a tick.
pub fn Replay.next(edit self, until: Size) -> Stretch? {
  proved require until % @firing.tick == 0
  claim never panics
  claim terminates

  // The stretches are the firing's ticks, with none left out and none twice.
  claim (result is none) == (old @time >= min(until, @firing.ended()))
  claim match result {
    none => @time == old @time
    some(stretch) => stretch.is_in(@firing)
      and stretch.time == old @time
      and @time == stretch.time + stretch.ticks * @firing.tick
      and @time <= until
  }

  if @time >= min(until, @firing.ended()) { return none }
  proof firing_basics(@firing)
  while @firing.times[@segment].ended <= @time {
    decreases @firing.times.size - @segment

    proof the_next_segment(@firing, @time, @clock, @segment)
    @segment += 1
    @clock = 0
  }

  var end = min(until, @firing.times[@segment].ended), is_held = false
  if @firing.pauses.get(@pause) is some(pause) {
    is_held = pause.began <= @time
    end = min(end, if is_held { pause.ended } else { pause.began })
    if end == pause.ended { @pause += 1 }
  }

  ticks = units.ticks_in(end - @time, @firing.tick)
  proof units.whole_ticks(@time, end, ticks, @firing.tick)
  stretch = Stretch { segment: @segment, time: @time, clock: @clock, ticks, is_held }
  proof a_stretch(@firing, stretch)
  if not is_held { @clock += end - @time }
  @time = end
  stretch
}
