// The times at which holdback stopped the clock.
import masks
import ./units { TickLength }

part proofs/pauses

pub data Pause { began: Size, ended: Size }

pub spec fn is_paused(pauses: [Pause], time: Int) -> Bool {
  opaque
  any pause in pauses { pause.began <= time < pause.ended }
}

// Whether they're in order, begin and end on ticks, and are over by `until`.
pub spec fn are_tidy(pauses: [Pause], tick: TickLength, until: Int) -> Bool {
  (every pause in pauses {
    pause.began < pause.ended <= until and pause.began % tick == 0 and pause.ended % tick == 0
  })
    and every j in 0..pauses.size {
      every i in 0..j { pauses[i].ended <= pauses[j].began }
    }
}

// Joins pauses that touch, even if they're in two segments.
pub fn add_pause(edit pauses: List<Pause>, pause: Pause) {
  proved require pause.began < pause.ended
  proved require every earlier in pauses { earlier.began < earlier.ended }
  claim never panics
  claim every time: Size {
    is_paused(pauses, time) == (is_paused(old pauses, time) or pause.began <= time < pause.ended)
  }

  claim every tick: TickLength {
    if are_tidy(old pauses, tick, pause.began)
        and pause.began % tick == 0
        and pause.ended % tick == 0 {
      are_tidy(pauses, tick, pause.ended)
    }
  }

  if pauses.last() is some(last) and last.ended == pause.began {
    pauses[pauses.size - 1].ended = pause.ended
  } else {
    pauses.push(pause)
  }
}

// `held` has a bit for each of the `ticks` ticks from `time` on.
pub inline fn add_held_ticks(
  edit pauses: List<Pause>,
  held: u64,
  time: Size,
  tick: TickLength,
  ticks: ProofOnly<Int>,
) {
  proved require 0 <= ticks <= 16 and held < 1 << ticks
  proved require time <= units.max_seconds and time % tick == 0 and are_tidy(pauses, tick, time)
  claim never panics
  claim terminates
  claim are_tidy(pauses, tick, time + ticks * tick)
  claim every earlier in 0..time { is_paused(pauses, earlier) == is_paused(old pauses, earlier) }
  claim every k in 0..ticks { is_paused(pauses, time + k * tick) == has_bit(held, k) }

  var starts = held & ~(held << 1), ends = ~held & (held << 1)
  spec var done = 0
  while starts != 0 {
    // The runs of bits below `done` have become pauses, and the masks have the edges of the rest.
    invariant 0 <= done <= ticks and are_edges(starts, ends, held, done)
    invariant are_tidy(pauses, tick, time + done * tick)

    invariant every k in 0..ticks {
      is_paused(pauses, time + k * tick) == (k < done and has_bit(held, k))
    }

    decreases starts

    (first, end) = (masks.first_set_bit(starts), masks.first_set_bit(ends))
    proof the_next_run(starts, ends, held, done, ticks)
    proof units.ticks_later(time, first, tick)
    proof units.ticks_later(time, end, tick)
    add_pause(edit pauses, Pause { began: time + first * tick, ended: time + end * tick })
    starts = masks.clear_first_set_bit(starts)
    ends = masks.clear_first_set_bit(ends)
    spec done = end
  }

  proof no_run_is_left(ends, held, done)
}
