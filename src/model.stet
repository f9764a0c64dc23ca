// A simple kiln, which makes a trace when there's no logged one. At full power it approaches its
// top temperature exponentially, and with no power it approaches the room's in the same way. Its
// controller picks the power that gets it closest to where the setpoint will be as the tick ends.
import cli
import ./outcome { Stall }
import ./schedule { Schedule }
import ./segment { Segment }
import ./units { Degrees, Temperature, TickLength }

// With a longer one, a tick's change could be lost to rounding before the kiln had settled.
pub type TimeConstant = Duration where 1s <= it <= 1000h, "has to be from 1s to 1000h"

pub data Kiln {
  room: Temperature = 20,            // where the kiln starts, and what it cools toward
  top: Temperature = 1400,           // what it heats toward at full power
  time_constant: TimeConstant = 4h,  // how long it takes to get 63% of the way to either
} where room < top, "--top has to be above --room"

pub Kiln is cli.Cli {
  room as "--room TEMP", top as "--top TEMP", time_constant as "--time-constant TIME"
}

// Ticks in a row with the same measured temperature.
pub data Steady { temperature: Temperature, ticks: Size }

// Part of the kiln's trace, from the tick at `began`.
pub data Piece { began: Size, runs: List<Steady> }

// A firing that's under way.
pub type Fire {
  pub readonly stall: Stall? = none,  // Why it stopped, if it couldn't finish.
  kiln: Kiln,
  tick: TickLength,
  decay: F64,
  hundredths: F64,
  segment: Size = 0,
  clock: Size = 0,
  waited: Size = 0,  // In this segment.
  time: Size = 0,
  arrived: Size? = none,  // When a segment last ended on a reading.
}

pub fn Kiln.light(self, tick: TickLength) -> Fire {
  decay = (-F64(tick) / @time_constant.float_seconds()).exp()
  Fire { kiln: self, tick, decay, hundredths: F64(@room.units) }
}

// Goes on for up to `ticks` ticks. Returns none once the firing has finished or stalled.
pub fn Fire.next_piece(edit self, schedule: Schedule, ticks: Size) -> Piece? {
  var piece = Piece { began: @time, runs: [] }
  until = @time + ticks * @tick
  while @time < until and @stall is none {
    segment = schedule.segments.get(@segment) else {
      // No tick has the reading that ended the last segment, but `run` needs it.
      if @arrived == @time {
        add_run(edit piece.runs, Steady { temperature: reading_of(@hundredths), ticks: 1 })
        @time += @tick
      }

      break
    }

    if segment.is_over(@clock) {
      @end_segment()
    } else if @time > units.max_seconds {
      @stall = :too_long
    } else if segment.has_arrived(reading_of(@hundredths)) {
      @arrived = @time
      @end_segment()
    } else {
      @follow(segment, min(until, units.max_seconds + 1), edit piece.runs)
    }
  }

  if piece.runs.is_empty() { none } else { piece }
}

fn Fire.end_segment(edit self) {
  @segment += 1
  @clock = 0
  @waited = 0
}

inline fn reading_of(hundredths: F64) -> Temperature {
  Degrees.units(hundredths.round().to_int() else panic("it's between room and top"))
}

// Why the segment can't wait for this setpoint a tick longer, if it can't.
inline fn Fire.stall_at(
  self,
  segment: Segment,
  clock: Size,
  waited: Size,
  setpoint: Temperature,
) -> Stall? {
  if segment.limit is some(limit) {
    return if segment.may_wait(waited + @tick) { none } else { :gave_up(@segment + 1, limit) }
  }

  nearest = setpoint.clamp(@kiln.room, @kiln.top)
  if nearest != setpoint and segment.waits_for(clock, nearest) {
    :out_of_reach(@segment + 1, setpoint, nearest)
  } else {
    none
  }
}

// Goes on until the segment ends, the kiln stalls, or the time is `until`.
simd fn Fire.follow(edit self, segment: Segment, until: Size, edit runs: List<Steady>) {
  require not segment.is_over(@clock)

  room = F64(@kiln.room.units)
  top = F64(@kiln.top.units)
  var hundredths = @hundredths, clock = @clock, waited = @waited, time = @time
  while time < until {
    measured = reading_of(hundredths)
    if segment.has_arrived(measured) { break }
    is_waiting = segment.waits_for(clock, measured)
    aim = segment.setpoint(if is_waiting { clock } else { clock + @tick })
    if is_waiting and @stall_at(segment, clock, waited, aim) is some(stall) {
      add_run(edit runs, Steady { temperature: measured, ticks: 1 })
      @stall = stall
      break
    }

    coolest = room + (hundredths - room) * @decay
    hottest = top + (hundredths - top) * @decay
    next = min(max(F64(aim.units), coolest), hottest)

    // If a tick changes nothing, then nor will the next, until the one in which the setpoint moves.
    var ticks: Size = 1
    if next == hundredths {
      steady = if is_waiting {
        until - time
      } else {
        max(segment.steady_until(clock) - clock - @tick, 1)
      }

      ticks = units.ticks_in(min(steady, until - time), @tick)
      if is_waiting { ticks = segment.ticks_allowed(ticks, @tick, waited) }
    }

    add_run(edit runs, Steady { temperature: measured, ticks })
    hundredths = next
    time += ticks * @tick
    if is_waiting {
      waited += ticks * @tick
    } else {
      clock += ticks * @tick
      if clock >= segment.duration { break }
    }
  }

  (@hundredths, @clock, @waited, @time) = (hundredths, clock, waited, time)
}

inline fn add_run(edit runs: List<Steady>, run: Steady) {
  if runs.last() is some(last) and last.temperature == run.temperature {
    runs[runs.size - 1].ticks += run.ticks
  } else {
    runs.push(run)
  }
}
