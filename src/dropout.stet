// A gap in a trace that's too long for the reading before it to be trusted.
import ./units { max_seconds }

// The most seconds from one reading to the next that aren't a dropout.
pub type MaxGap = Int where 1 <= it <= max_seconds

// The times of the readings on either side of it.
pub data Dropout { before: Size, after: Size }

// The first second that a reading taken at `time` doesn't cover, if the next is taken at `next`.
pub inline fn covered_until(time: Int, next: Size, max_gap: MaxGap) -> Int {
  if time >= next - max_gap { next } else { time + 1 }
}
