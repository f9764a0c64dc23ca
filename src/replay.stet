// Works out a firing's ticks again, from its times and its pauses.
import ./firing { Firing }
import ./segment { Segment }
import ./ticking { Tick }
import ./units { TickLength }

// A run of ticks that are all held, or all not. `time` and `clock` are those of the first.
pub data Stretch { segment: Size, time: Size, clock: Size, ticks: Size, is_held: Bool }

pub fn Stretch.tick_at(self, index: Size, segment: Segment, tick: TickLength) -> Tick {
  clock = if @is_held { @clock } else { @clock + index * tick }
  Tick { time: @time + index * tick, clock, setpoint: segment.setpoint(clock), is_held: @is_held }
}

// A place in a firing, from which to go through its stretches.
pub type Replay {
  pub readonly firing: Frozen<Firing>,
  pub readonly time: Size = 0,
  clock: Size = 0,
  segment: Size = 0,
  pause: Size = 0,
}

pub fn Replay.new(take firing: Frozen<Firing>) -> Replay {
  require firing.has_pauses

  Replay { firing }
}

// Returns the next stretch, cut short at `until`, which has to be the time of a tick.
pub fn Replay.next(edit self, until: Size) -> Stretch? {
  if @time >= min(until, @firing.ended()) { return none }
  while @firing.times[@segment].ended <= @time {
    @segment += 1
    @clock = 0
  }

  var end = min(until, @firing.times[@segment].ended), is_held = false
  if @firing.pauses.get(@pause) is some(pause) {
    is_held = pause.began <= @time
    end = min(end, if is_held { pause.ended } else { pause.began })
    if end == pause.ended { @pause += 1 }
  }

  ticks = units.ticks_in(end - @time, @firing.tick)
  stretch = Stretch { segment: @segment, time: @time, clock: @clock, ticks, is_held }
  if not is_held { @clock += end - @time }
  @time = end
  stretch
}
