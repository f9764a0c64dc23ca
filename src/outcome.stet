// Whether a firing finished, and if it didn't, why. The reason is decided here, once, and each of
// its wordings is here too.
import ./dropout { Dropout, MaxGap }
import ./firing { Firing }
import ./trace_file { Outage }
import ./units { Seconds, Temperature, duration_text, time_text }

// A firing, and why its last segment stopped if it's unfinished.
pub type Outcome { pub readonly firing: Frozen<Firing>, pub readonly stop: Stop? }
  claim (@stop is none) == @firing.is_finished()

// `segment` counts from 1.
pub type Stop { segment: Size, time: Size, is_full_ramp: Bool, max_gap: MaxGap, reason: Reason }

// All but the first say why a tick that needed a reading had none.
type Reason =
  | gave_up(waited: Size, limit: Seconds)
  | dropout(Dropout)
  | outage(Outage)
  | trace_ended

// `outage` is the one that the trace ends with. The simulator can't tell it from the trace's end,
// since a row with a lost temperature isn't a reading.
pub fn Outcome.new(take firing: Firing, outage: Outage?) -> Outcome {
  claim result.firing == firing

  stop = if firing.is_finished() { none } else { why_stopped(firing, outage) }
  Outcome { firing: Frozen.of(firing), stop }
}

fn why_stopped(firing: Firing, outage: Outage?) -> Stop {
  number = firing.times.size
  (segment, times) = (firing.schedule.segments[number - 1], firing.times[number - 1])
  reason: Reason = if times.ending is :gave_up {
    limit = segment.limit else panic("only a segment with a limit gives up")
    :gave_up(segment.waited(times.ended - times.began, times.paused), limit)
  } else if firing.dropout is some(gap) {
    :dropout(gap)
  } else if outage is some(lost) and times.ended <= lost.last_row {
    :outage(lost)
  } else {
    :trace_ended
  }

  Stop {
    segment: number,
    time: times.ended,
    is_full_ramp: segment.is_full(),
    max_gap: firing.max_gap,
    reason,
  }
}

// What the summary says, after "unfinished".
pub fn Stop.summary_text(self) -> Text {
  needs = "segment {@segment} needs a reading at {time_text(@time)}, but the trace has"
  match @reason {
    :gave_up(waited, _) =>
      "segment {@segment} gave up at {time_text(@time)}, after waiting {time_text(waited)}"
    :dropout(gap) => "{needs} none between {time_text(gap.before)} and {time_text(gap.after)}"
    :outage(lost) => "{needs} only lost temperatures after {time_text(lost.last_good)}"
    :trace_ended => "{needs} ended"
  }
}

// What standard error says.
pub fn Stop.error_text(self) -> Text {
  advice = "to trust a reading for longer than {duration_text(@max_gap)}, raise --max-gap"
  match @reason {
    :gave_up(_, limit) => gave_up_text(@segment, limit)
    :dropout(gap) => {
      wait = if @is_full_ramp { "a full ramp" } else { "holdback" }
      "the trace has a gap of {duration_text(gap.after - gap.before)} during {wait}; {advice}"
    }
    :outage(lost) => {
      length = duration_text(lost.last_row - lost.last_good)
      "the trace has only lost temperatures for its last {length}; {advice}"
    }
    :trace_ended => "the trace ended before the firing did"
  }
}

// Why the model's kiln can't finish a schedule. The model finds this as it goes, with no trace.
pub type Stall =
  | out_of_reach(segment: Int, setpoint: Temperature, nearest: Temperature)
  | gave_up(segment: Int, limit: Seconds)
  | too_long

pub fn Stall.error_text(self) -> Text {
  match self {
    :out_of_reach(segment, setpoint, nearest) =>
      "segment {segment} would wait forever for {setpoint}, since the kiln stops at {nearest}"
    :gave_up(segment, limit) => gave_up_text(segment, limit)
    :too_long => "the firing takes more than {units.max_seconds}s"
  }
}

fn gave_up_text(segment: Int, limit: Seconds) -> Text {
  "segment {segment} gave up, since it would have waited past its limit of {duration_text(limit)}"
}
