// The numbers that a firing is made of. Their ranges are far beyond any kiln's, and are only there
// to keep the arithmetic exact in 64 bits.

pub const seconds_per_hour = 3600
pub const max_seconds = 10_000_000_000

// Celsius or Fahrenheit, as long as the schedule and the trace agree.
pub type Degrees = Decimal(2)
pub type Temperature = Degrees where -1_000_000 <= it <= 1_000_000

// Degrees per hour.
pub type Rate = Degrees where 0 < it <= 1_000_000

// How far the kiln may be from the setpoint, on either side.
pub type Band = Degrees where 0 <= it <= 1_000_000

pub type Seconds = Int where 0 <= it <= max_seconds

// The seconds from one tick to the next.
pub type TickLength = Int where 1 <= it <= 24 * seconds_per_hour
