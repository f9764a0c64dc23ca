// The segments of a firing, in order.
import ./problem { Problem }
import ./segment { Segment }
import ./units { Seconds }

pub type Schedule { pub readonly segments: List<Segment> = [], planned: Seconds = 0 }
  // The limit on this total is what keeps the simulators' times from overflowing.
  claim @planned == @segments.sum(segment => segment.duration)

pub fn Schedule.new() -> Schedule { Schedule {} }

pub fn Schedule.add(edit self, segment: Segment) {
  // No segment is dropped, and one is refused only if the schedule would be too long.
  claim @segments == if succeeds { old @segments + [segment] } else { old @segments }
  claim fails == ((old @segments).sum(each => each.duration) + segment.duration > units.max_seconds)

  @planned = Seconds.of(@planned + segment.duration) else fail Problem.too_long
  @segments.push(segment)
}
