// A simple simulator, to compare the command's whole output with. It's a copy on purpose, and calls
// none of the code that it checks.
import server/scenarios { CommandResult, run_command, write_file }
import ../main { with_tool }
import ./drawn { Line, degrees, log_text, plan_text }

fn clock_text(seconds: Int) -> Text {
  "{seconds / 3600}:{(seconds % 3600 / 60).zero_pad(2)}:{(seconds % 60).zero_pad(2)}"
}

// `times` has the first four words of each segment's line in the summary.
data Expected { rows: Text, times: List<Text>, totals: Text, is_finished: Bool }

const default_gap = 15 * 60

// A good temperature covers its own second. It stands until the next good one, or if there's none,
// through the last row, but only if that's soon enough.
fn simple_reading(readings: [(Int, Int?)], max_gap: Int, now: Int) -> Int? {
  (time, temperature) = try readings.last_where(r => r.0 <= now and r.1 is not none)
  if time == now { return temperature }
  next_good = readings.first_where(r => r.0 > now and r.1 is not none)
  (next, _) = try (next_good else readings.last_where(r => r.0 >= now))
  if next - time <= max_gap { temperature } else { none }
}

// A trace has only ended once it has no more rows.
fn simple_lack(readings: [(Int, Int?)], now: Int) -> Text {
  if readings.all(r => r.0 < now) { return "has ended" }
  (time, _) =
    readings.last_where(r => r.0 < now and r.1 is not none) else panic("a trace starts at 0")
  (next, _) = readings.first_where(r => r.0 > now and r.1 is not none)
    else return "has only lost temperatures after {clock_text(time)}"

  "has none between {clock_text(time)} and {clock_text(next)}"
}

// Works out the output from the spec's words, with none of the program's simulators. `readings`
// has the time and the temperature of each line of the trace, which is none if it was lost.
fn simple_output(lines: [Line], readings: [(Int, Int?)], tick: Int, max_gap: Int) -> Expected {
  var rows = "seconds,segment,setpoint,measured,state\n", times = List<Text>()
  var now = 0, from = 0, all_paused = 0, stopped_in: Int? = none, gave_up_after: Int? = none
  for i, line in lines {
    if stopped_in is not none {
      times.push("{i + 1} - - -")
      continue
    }

    began = now
    var ran = 0, paused = 0
    loop {
      moved = line.pace * 700 * ran / 3600
      direction = (line.target - from).sign()
      has_no_time = line.kind is :wait or (line.kind is :ramp and direction == 0)
      if has_no_time and line.band is none { break }
      if line.kind is :soak and ran >= line.pace { break }
      if line.kind is :ramp and 0 < (line.target - from).abs() <= moved { break }
      if line.kind is :full and direction == 0 { break }
      setpoint = if line.kind is :ramp { from + direction * moved } else { line.target }
      measured = simple_reading(readings, max_gap, now)
      var state = "running"
      if line.kind is :full {
        temperature = measured else {
          stopped_in = i + 1
          break
        }

        if (temperature - line.target) * direction >= 0 { break }
        if line.limit() is some(limit) and ran + tick > limit {
          (stopped_in, gave_up_after) = (i + 1, ran)
          break
        }
      } else if line.band is some(band) {
        temperature = measured else {
          stopped_in = i + 1
          break
        }

        if temperature < setpoint - band and line.only != :above { state = "held" }
        if temperature > setpoint + band and line.only != :below { state = "held" }
        if state == "running" and has_no_time { break }
        if state == "held" and line.limit() is some(limit) and paused + tick > limit {
          (stopped_in, gave_up_after) = (i + 1, paused)
          break
        }
      }

      rows.add(
        "{now},{i + 1},{degrees(setpoint)},{measured.map(m => degrees(m)) else ""},{state}\n"
      )
      now += tick
      if state == "running" { ran += tick } else { paused += tick }
    }

    ended = if stopped_in is none { clock_text(now) } else { "-" }
    times.push("{i + 1} {clock_text(began)} {ended} {clock_text(paused)}")
    all_paused += paused
    from = line.target
  }

  outcome = match stopped_in {
    none => "total firing time: {clock_text(now)}"
    some(number) if gave_up_after is some(wait) =>
      "unfinished: segment {number} gave up at {clock_text(now)}, after waiting {clock_text(wait)}"
    some(number) => "unfinished: segment {number} needs a reading at {clock_text(now)}, "
      + "but the trace {simple_lack(readings, now)}"
  }

  totals = "paused by holdback: {clock_text(all_paused)}\n{outcome}\n"
  Expected { rows, times, totals, is_finished: stopped_in is none }
}

// Runs the command with its listing and without, and compares both with the simple simulator.
pub fn expect_simple_output(
  drawn: [Line],
  readings: [(Int, Int?)],
  tick: Int,
  max_gap: Int? = none,
) {
  // A limit often ends a firing early, so each is also tried with none.
  has_limits = each(true, false)
  lines = drawn.map(line => if has_limits { line } else { Line { ..line, patience: none } })
  input = log_text(readings)
  expected = simple_output(lines, readings, tick, max_gap else default_gap)
  options = "--tick {tick}s" + if max_gap is some(gap) { " --max-gap {gap}s" } else { "" }
  with_tool(() => {
    write_file("drawn", plan_text(lines) + "\n")
    brief = run_command("run drawn - --summary {options}", input: input)
    table = brief.stdout.lines()
    expect table.size == lines.size + 3 and brief.stdout.ends_with(expected.totals)
    expect table[1..=lines.size].map(row => row.words().list()[..4].join(" ")) == expected.times
    expect brief.exit_code == if expected.is_finished { 0 } else { 1 }

    // Standard error names --max-gap just when raising it would give the tick a reading.
    lacks_reading = expected.totals.contains("needs a reading")
    has_ended = expected.totals.contains("has ended")
    expect brief.stderr.contains("--max-gap") == (lacks_reading and not has_ended)
    expect brief.stderr.contains("ended") == has_ended
    expect run_command("run drawn - {options}", input: input)
      == CommandResult { ..brief, stdout: "{expected.rows}\n{brief.stdout}" }
  })
}
