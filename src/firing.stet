// What the jumping simulator finds: when each segment began and ended, and when holdback paused the
// clock. Every tick can be worked out again from those.
import ./pauses { Pause }
import ./schedule { Schedule }
import ./ticking { Times }
import ./units { TickLength }

// `times` stops after a segment that's unfinished.
pub data Firing {
  schedule: Schedule,
  tick: TickLength,
  times: List<Times>,
  has_pauses: Bool,  // Whether they were kept.
  pauses: List<Pause>,
}

pub fn Firing.ended(self) -> Size { @times.last()?.ended else 0 }

pub fn Firing.is_finished(self) -> Bool {
  @times.size == @schedule.segments.size and @times.all(times => times.is_finished)
}
