// The times at which holdback stopped the clock.

pub data Pause { began: Size, ended: Size }

// Joins pauses that touch. They're in one segment, since a segment's last tick is never held.
pub fn add_pause(edit pauses: List<Pause>, pause: Pause) {
  if pauses.last() is some(last) and last.ended == pause.began {
    pauses[pauses.size - 1].ended = pause.ended
  } else {
    pauses.push(pause)
  }
}
