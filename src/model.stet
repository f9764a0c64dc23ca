// A simple kiln, which makes a trace when there's no logged one. At full power it approaches its
// top temperature exponentially, and with no power it approaches the room's in the same way. Its
// controller picks the power that gets it closest to the setpoint by the next tick.
import cli
import ./schedule { Schedule }
import ./units { Degrees, Seconds, Temperature, TickLength }

// With a longer one, a tick's change could be lost to rounding before the kiln had settled.
pub type TimeConstant = Duration where 1s <= it <= 1000h, "has to be from 1s to 1000h"

pub data Kiln {
  room: Temperature = 20,            // where the kiln starts, and what it cools toward
  top: Temperature = 1400,           // what it heats toward at full power
  time_constant: TimeConstant = 4h,  // how long it takes to get 63% of the way to either
} where room < top, "--top has to be above --room"

pub Kiln is cli.Cli {
  room as "--room TEMP", top as "--top TEMP", time_constant as "--time-constant TIME"
}

pub type Stall = out_of_reach(segment: Int, setpoint: Temperature, limit: Temperature) | too_long

pub Stall is Shown {
  fn text(self) -> Text {
    match self {
      :out_of_reach(segment, setpoint, limit) =>
        "segment {segment} would wait forever for {setpoint}, since the kiln stops at {limit}"
      :too_long => "the firing takes more than {units.max_seconds}s"
    }
  }
}

// Fires the schedule, and passes the time and the measured temperature of each tick to `record`.
// Returns why the firing can't finish, if it can't.
pub fn Kiln.fire<E>(
  self,
  schedule: Schedule,
  tick: TickLength,
  record: fn(Seconds, Temperature) fails E,
) -> Stall? {
  decay = (-F64(tick) / @time_constant.float_seconds()).exp()
  room = F64(@room.units)
  top = F64(@top.units)
  var hundredths = room, time = 0
  for i, segment in schedule.segments {
    var clock: Size = 0
    while clock < segment.duration {
      now = Seconds.of(time) else return :too_long
      measured = Degrees.units(hundredths.round().to_int() else panic("it's between room and top"))
      record(now, measured)

      setpoint = segment.setpoint(clock)
      if segment.holds_back(clock, measured) {
        limit = setpoint.clamp(@room, @top)
        if segment.holds_back(clock, limit) { return :out_of_reach(i + 1, setpoint, limit) }
      } else {
        clock += tick
      }

      coolest = room + (hundredths - room) * decay
      hottest = top + (hundredths - top) * decay
      hundredths = min(max(F64(setpoint.units), coolest), hottest)
      time += tick
    }
  }

  none
}
