// One line of a firing schedule. A segment has a clock, which counts the seconds that it has run
// without holdback, and its setpoint depends only on that clock. Most segments are ended by their
// clock, and the rest by a reading.
import ./units { Band, Degrees, Rate, Seconds, Temperature, TickLength, seconds_per_hour }

// Where the kiln has to be, from the setpoint, for holdback to wait for it.
pub type Side = either | below | above

pub type Pace =
  | soak
  | rate(Rate)
  | full  // As fast as the kiln can go, until it's at the target.

pub type Segment {
  pub readonly from: Temperature,
  pub readonly target: Temperature,
  pub readonly pace: Pace,
  pub readonly duration: Size,  // A full ramp has none planned.
  pub readonly band: Band?,
  pub readonly side: Side,
  pub readonly limit: Seconds?,  // The longest that it may wait, in all.
}
  // A soak stays at one temperature, and a ramp lasts just long enough to cover its distance.
  claim match @pace {
    :soak => @from == @target
    :full => @duration == 0 and @band is none
    :rate(rate) => rate.units * (@duration - 1)
      < (@target.units - @from.units).abs() * seconds_per_hour
      <= rate.units * @duration
  }

pub fn Segment.ramp(
  from: Temperature,
  target: Temperature,
  rate: Rate,
  band: Band?,
  side: Side = :either,
  limit: Seconds? = none,
) -> Segment {
  claim result.from == from and result.target == target and result.limit == limit
  claim result.pace == :rate(rate) and result.band == band and result.side == side

  Segment {
    from,
    target,
    pace: :rate(rate),
    duration: seconds_to_travel((target - from).abs(), rate),
    band,
    side,
    limit,
  }
}

pub fn Segment.soak(
  temperature: Temperature,
  duration: Seconds,
  band: Band?,
  side: Side = :either,
  limit: Seconds? = none,
) -> Segment {
  claim result.target == temperature and result.duration == duration and result.limit == limit
  claim result.pace is :soak and result.band == band and result.side == side

  Segment { from: temperature, target: temperature, pace: :soak, duration, band, side, limit }
}

pub fn Segment.full_ramp(
  from: Temperature,
  target: Temperature,
  limit: Seconds? = none,
) -> Segment {
  claim result.from == from and result.target == target
  claim result.pace is :full and result.limit == limit

  Segment { from, target, pace: :full, duration: 0, band: none, side: :either, limit }
}

pub fn Segment.is_full(self) -> Bool { @pace is :full }

pub fn Segment.needs_readings(self) -> Bool { @band is not none or @is_full() }

// Whether it has no time to run, and just waits for a reading to end it. A full ramp waits for its
// target, and a segment with holdback, such as a soak of 0s, for its band.
pub fn Segment.ends_on_reading(self) -> Bool {
  // This is asked at every reading. The duration comes first for speed, since it settles most.
  @duration == 0 and @needs_readings()
}

// Whether it's over at this clock, wherever the kiln is.
pub fn Segment.is_over(self, clock: Size) -> Bool {
  // The clock comes first for speed too.
  clock >= @duration and (not @ends_on_reading() or @is_empty_full_ramp())
}

// A full ramp whose target is where it starts has nothing to wait for.
fn Segment.is_empty_full_ramp(self) -> Bool { @is_full() and @from == @target }

// Whether this is a reading that ends it.
pub fn Segment.has_arrived(self, measured: Temperature) -> Bool {
  if not @ends_on_reading() { return false }
  if @band is not none { return not @holds_back(0, measured) }
  if @target > @from { measured >= @target } else { measured <= @target }
}

fn seconds_to_travel(distance: Degrees, rate: Rate) -> Size {
  require 0 <= distance <= 2_000_000

  (distance.units * seconds_per_hour).ceil_div(rate.units)
}

// Each setpoint is worked out from the start of the ramp, so rounding never builds up.
pub fn Segment.setpoint(self, clock: Size) -> Temperature {
  // It never passes the target, and has reached it when the segment ends.
  claim min(@from, @target) <= result <= max(@from, @target)
  claim if clock >= @duration { result == @target }

  // A ramp is never ahead of its rate, and is less than a hundredth of a degree behind it.
  claim if @pace is :rate(rate) {
    (result.units - @from.units).abs() * seconds_per_hour <= rate.units * clock
  }

  claim if @pace is :rate(rate) and clock < @duration {
    ((result.units - @from.units).abs() + 1) * seconds_per_hour > rate.units * clock
  }

  :rate(rate) = @pace else return @target
  if clock >= @duration { return @target }
  traveled = Degrees.units(rate.units * clock / seconds_per_hour)
  if @target > @from { @from + traveled } else { @from - traveled }
}

// Returns the clock at which the setpoint next moves, or the segment's duration if it doesn't.
pub fn Segment.steady_until(self, clock: Size) -> Size {
  require clock < @duration
  claim clock < result <= @duration
  claim every later in clock..result { @setpoint(later) == @setpoint(clock) }

  :rate(rate) = @pace else return @duration
  seconds_to_travel((@setpoint(clock) - @from).abs() + 0.01, rate)
}

// Whether holdback has to wait for a kiln that's at this temperature.
pub fn Segment.holds_back(self, clock: Size, measured: Temperature) -> Bool {
  band = @band else return false
  error = measured - @setpoint(clock)
  match @side {
    :either => error.abs() > band
    :below => -error > band
    :above => error > band
  }
}

// Whether a tick with the kiln at this temperature is spent waiting for it. Such a tick is held,
// unless it's a full ramp's.
pub fn Segment.waits_for(self, clock: Size, measured: Temperature) -> Bool {
  if @is_full() { not @has_arrived(measured) } else { @holds_back(clock, measured) }
}

// For a kiln that's in the band now and stays at one temperature, returns the clock at which the
// setpoint leaves it behind, or the segment's duration if it never does.
pub fn Segment.runs_until(self, clock: Size, measured: Temperature) -> Size {
  proved require clock < @duration and not @holds_back(clock, measured)
  claim clock < result <= @duration
  claim every later in clock..result { not @holds_back(later, measured) }

  band = @band else return @duration
  :rate(rate) = @pace else return @duration
  is_rising = @target > @from
  if @side == if is_rising { :above } else { :below } { return @duration }
  reach = band + if is_rising { measured - @from } else { @from - measured }
  if reach >= (@target - @from).abs() { return @duration }
  seconds_to_travel(reach + 0.01, rate)
}

// The time that counts toward its limit. A full ramp is never paused, and waits on every tick.
pub fn Segment.waited(self, elapsed: Size, paused: Size) -> Size {
  if @is_full() { elapsed } else { paused }
}

// Whether its limit allows a wait this long.
pub fn Segment.may_wait(self, seconds: Int) -> Bool {
  limit = @limit else return true
  seconds <= limit
}

// Returns how many of these ticks of waiting its limit allows, if it has already waited for a time.
pub inline fn Segment.ticks_allowed(self, ticks: Size, tick: TickLength, waited: Size) -> Size {
  require @may_wait(waited)
  claim result <= ticks
  claim if @limit is some(limit) { waited + result * tick <= limit }
  claim result == ticks or (@limit is some(limit) and waited + (result + 1) * tick > limit)

  limit = @limit else return ticks
  if waited + ticks * tick <= limit { ticks } else { (limit - waited) / tick }
}
