// Generated schedules and logs, and the text of their files.
import ../units

// Temperatures are in hundredths, and so close together that readings often meet a band's edge.
pub type Hundredths = Int where -8 <= it <= 8
pub type Count = Int where 1 <= it <= 9
pub type Kind = soak | ramp | full | wait  // A wait is a soak of 0s.
pub type Only = below | above

pub data Line {
  kind: Kind,
  target: Hundredths,
  pace: Count,
  band: Count?,
  only: Only?,
  patience: Count?,
}

pub fn Line.limit(self) -> Int? { @patience.map(n => (n - 1) * (n - 1)) }

pub fn degrees(hundredths: Int) -> Text { "{units.Degrees.units(hundredths)}" }

fn Line.written(self) -> Text {
  var text = match @kind {
    :soak => "soak at {degrees(@target)} for {@pace}s"
    :wait => "soak at {degrees(@target)} for 0s"
    :ramp => "ramp to {degrees(@target)} at {@pace * 7}/h"
    :full => "ramp to {degrees(@target)} at full"
  }

  if @kind is not :full {
    band = @band else return text
    text.add(" holdback {degrees(band)}")
    if @only is some(side) { text.add(" {side.name}") }
  }

  if @limit() is some(limit) { text.add(" limit {limit}s") }
  text
}

pub fn plan_text(lines: [Line]) -> Text {
  "start at 0\n" + lines.map(line => line.written()).join("\n")
}

// Each of `readings` is a row's time and its temperature, which is none if it was lost.
pub fn log_text(readings: [(Int, Int?)]) -> Text {
  lost = ["", "nan", "Err", " OPEN  # plug"]
  var text = ""
  for i, (time, temperature) in readings {
    text.add("{time},{temperature.map(good => degrees(good)) else lost[i % lost.size]}\n")
  }

  text
}

// Each step is the time since the row before, and a temperature.
pub fn with_losses(start: Hundredths, steps: [(Count, Hundredths?)]) -> List<(Int, Int?)> {
  var readings: List<(Int, Int?)> = [(0, start)], time = 0
  for (gap, temperature) in steps {
    time += gap
    readings.push((time, temperature))
  }

  readings
}
