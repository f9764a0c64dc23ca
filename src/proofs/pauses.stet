// Why the edges of a mask's runs give its pauses.
part of pauses

// Whether `starts` and `ends` have the edges of the runs in `held`, from bit `done` on.
spec fn are_edges(starts: u64, ends: u64, held: u64, done: Int) -> Bool {
  if not 0 <= done <= 16 { return false }
  rest = (held >> done) <<% done
  starts == rest & ~(rest <<% 1) and ends == ~rest & (rest <<% 1)
}

proof fn the_next_run(starts: u64, ends: u64, held: u64, done: Int, ticks: Int) {
  require 0 <= done <= ticks <= 16 and held < 1 << ticks
  require are_edges(starts, ends, held, done) and starts != 0

  spec first = masks.first_set_bit(starts)
  spec end = masks.first_set_bit(ends)
  claim done <= first < end <= ticks by bits
  claim every k in 0..16 {
    if done <= k < end { has_bit(held, k) == (k >= first) }
  } by bits

  claim are_edges(
    masks.clear_first_set_bit(starts),
    masks.clear_first_set_bit(ends),
    held,
    end,
  ) by bits
}

proof fn no_run_is_left(ends: u64, held: u64, done: Int) {
  require are_edges(0, ends, held, done)
  claim every k in 0..16 { k < done or not has_bit(held, k) } by bits
}

pub proof fn none_after(pauses: [Pause], tick: TickLength, until: Int, time: Int) {
  about are_tidy(pauses, tick, until), is_paused(pauses, time)
  claim if are_tidy(pauses, tick, until) and time >= until { not is_paused(pauses, time) }
}
