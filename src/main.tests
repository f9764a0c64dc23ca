// These tests run the real main on a simulated machine, and check its output as a whole. The rest
// of the command's tests are in command/, with a file for each subject, and share the helpers here.
import random
import server/scenarios { CommandResult, run_command, start_command, write_file }
import ./command/drawn { Count, Hundredths, Line }
import ./command/simple_simulator { expect_simple_output }
import ./samples { log, plan }

pub fn with_tool(scene: fn()) {
  scenarios.run(main, autostart: false, files: [("plan", plan), ("log", log)], scene)
}

pub fn refusal(message: Str) -> CommandResult {
  CommandResult { exit_code: 2, stderr: "kiln: {message}\n" }
}

pub const hash_in_number =
  "a '#' after a number needs a space or a tab before it, to begin a comment"

pub fn cut_notice(file: Str, line: Int) -> Text {
  "kiln: {file}:{line}: the last row has no newline, so it may be cut short, and is left out\n"
}

const plan_summary = """
  segment    began    ended   paused  plan
        1  0:00:00  0:03:00  0:00:00  ramp to 50 at 600/h
        2  0:03:00  0:06:00  0:01:00  soak at 50 for 2m holdback 5
        3  0:06:00  0:07:00  0:00:00  ramp to 40 at 600/h
  paused by holdback: 0:01:00
  total firing time: 0:07:00

  """

test "the summary has the real times, from a file or standard input" with scenarios {
  with_tool(() => {
    expect run_command("run plan log -s --tick 1m") == CommandResult { stdout: plan_summary }
    expect run_command("run plan - -s --tick 1m", input: log)
      == CommandResult { stdout: plan_summary }
  })
}

test "every tick is listed before the summary" with scenarios {
  ticks = """
    seconds,segment,setpoint,measured,state
    0,1,20.00,20.00,running
    60,1,30.00,20.00,running
    120,1,40.00,35.00,running
    180,2,50.00,44.99,held
    240,2,50.00,45.00,running
    300,2,50.00,50.50,running
    360,3,50.00,,running
    """
  with_tool(() => {
    expect run_command("run plan log --tick 1m")
      == CommandResult { stdout: "{ticks}\n\n{plan_summary}" }
  })
}

test "a temperature may have a sign, a bare point or an exponent, after a byte-order mark"
    with scenarios {
  stdout = """
    seconds,segment,setpoint,measured,state
    0,1,1.00,1.00,running
    20,1,0.45,0.95,running
    40,1,-0.11,0.39,running
    60,1,-0.66,0.40,held
    80,1,-0.66,-0.50,running

    segment    began    ended   paused  plan
          1  0:00:00  0:01:40  0:00:20  ramp to -1 at 100/h holdback 0.5
    paused by holdback: 0:00:20
    total firing time: 0:01:40

    """
  with_tool(() => {
    write_file("plan", "start at 1\nramp to -1 at 100/h holdback 0.5\n")
    write_file("log", "\u{feff}0,+1.\n20,9.5e-1\n40,.390\n60,0.40\n80,-.5\n100,-1e0\n")
    expect run_command("run plan log --tick 20s") == CommandResult { stdout }
  })
}

test "a schedule with no holdback runs on an empty trace, in whole ticks" with scenarios {
  stdout = """
    seconds,segment,setpoint,measured,state
    0,1,20.00,,running
    60,1,27.00,,running
    120,3,60.00,,running
    180,3,60.00,,running
    240,4,60.00,,running

    segment    began    ended   paused  plan
          1  0:00:00  0:02:00  0:00:00  ramp to 30 at 420/h
          2  0:02:00  0:02:00  0:00:00  soak at 50 for 0s
          3  0:02:00  0:04:00  0:00:00  soak at 60 for 1m1s
          4  0:04:00  0:05:00  0:00:00  ramp to 55 at 600/h
    paused by holdback: 0:00:00
    total firing time: 0:05:00

    """
  unwatched = """
    start at 20
    ramp to 30 at 420/h#dry
    soak at 50 for 0s
    soak at 60 for 61s
    ramp to 55 at 600/h
    """
  with_tool(() => {
    write_file("plan", unwatched)
    expect run_command("run plan - --tick 1m", input: "") == CommandResult { stdout }
  })
}

test "a firing may have the widest temperatures and the longest times" with scenarios {
  stdout = """
    segment          began          ended   paused  plan
          1        0:00:00  2777777:46:40  0:00:00  ramp to 1000000 at full limit 2777777h46m40s
          2  2777777:46:40  5555555:33:20  0:00:00  soak at -1000000 for 2777777h46m40s
    paused by holdback: 0:00:00
    total firing time: 5555555:33:20

    """
  extremes = """
    start at 0
    ramp to 1000000 at full limit 10000000000s
    soak at -1000000 for 10000000000s
    """
  with_tool(() => {
    write_file("plan", extremes)
    write_file("log", "0,999999.99\n10000000000,1000000\n")
    expect run_command("run plan log -s --max-gap 10000000000s") == CommandResult { stdout }
  })
}

test "every command prints whole lines, whether or not the firing finishes" with scenarios {
  command =
    each("run plan log", "run plan log -s", "bench plan log", "model plan", "model plan --top 40")
  tick = each("1s", "1m")
  with_tool(() => {
    expect run_command("{command} --tick {tick}").stdout.ends_with("\n")
  })
}

test "a reader that goes away ends the tool with 141" with scenarios {
  with_tool(() => {
    process = start_command("run plan log")
    process.close_output()
    expect process.wait_for_exit(1m) == 141
  })
}

test "the output matches the simple simulator's" (
  first: Line,
  others: List<Line>,
  steps: List<(Count, Hundredths)>,
  tick: Count,
  trust: Count?,
) with scenarios {
  var readings = List<(Int, Int?)>(), time = 0
  for (gap, temperature) in steps {
    readings.push((time, temperature))
    time += gap * gap
  }

  expect_simple_output([first] + others, readings, tick, trust.map(gap => gap * gap))
}

// This goes through the vector scanners, and the shortcut for a kiln at the band's edge.
test "the output matches the simple simulator's with a noisy reading for each tick" (
  first: Line,
  others: List<Line>,
  seed: u32,
  tick: Count,
) with scenarios {
  var rng = random.new(seed)
  lowest = -8 * rng.below(2)
  readings: List<(Int, Int?)> =
    List.filled_by(rng.below(700), i => (i * tick, lowest + rng.below(9 - lowest)))
  expect_simple_output(([first] + others).repeat(30).first_items(30), readings, tick)
}
