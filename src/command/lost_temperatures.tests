// Rows of a log that have no temperature.
import server/scenarios { CommandResult, run_command, write_file }
import ../main { refusal, with_tool }
import ./drawn { Count, Hundredths, Line, log_text, plan_text, with_losses }
import ./simple_simulator { expect_simple_output }

test "the last good temperature stands in for lost ones" with scenarios {
  stdout = """
    seconds,segment,setpoint,measured,state
    0,1,613.00,612.50,running
    10,1,613.00,612.50,running
    20,1,613.00,612.50,running
    30,1,613.00,613.25,running

    segment    began    ended   paused  plan
          1  0:00:00  0:00:40  0:00:00  soak at 613 for 40s holdback 5
    paused by holdback: 0:00:00
    total firing time: 0:00:40

    """
  with_tool(() => {
    write_file("plan", "soak at 613 for 40s holdback 5\n")
    write_file("log", "seconds,temperature\n0,612.5\n10,nan\n20,\n30,613.25\n")
    expect run_command("run plan log --tick 10s") == CommandResult { stdout }
  })
}

test "holdback goes by the last good temperature" with scenarios {
  stdout = """
    seconds,segment,setpoint,measured,state
    0,1,600.00,590.00,held
    10,1,600.00,590.00,held
    20,1,600.00,590.00,held
    30,1,600.00,598.00,running
    40,1,600.00,598.00,running
    50,1,600.00,598.00,running

    segment    began    ended   paused  plan
          1  0:00:00  0:01:00  0:00:30  soak at 600 for 30s holdback 5
    paused by holdback: 0:00:30
    total firing time: 0:01:00

    """
  input = "0,590\r\n10, ERR \r\n20,Open # plug\r\n30,598\r\n40, \r\n50,NaN\r\n60,601\r\n"
  with_tool(() => {
    write_file("plan", "soak at 600 for 30s holdback 5\n")
    expect run_command("run plan - --tick 10s", input: input) == CommandResult { stdout }
    expect run_command("bench plan - --tick 10s", input: input).exit_code == 0
  })
}

test "a full ramp goes by the last good temperature" with scenarios {
  stdout = """
    seconds,segment,setpoint,measured,state
    0,1,482.00,500.00,running
    60,1,482.00,500.00,running
    120,1,482.00,500.00,running
    180,2,482.00,482.00,running
    240,2,482.00,482.00,running

    segment    began    ended   paused  plan
          1  0:00:00  0:03:00  0:00:00  ramp to 482 at full
          2  0:03:00  0:05:00  0:00:00  soak at 482 for 2m holdback 5
    paused by holdback: 0:00:00
    total firing time: 0:05:00

    """
  with_tool(() => {
    write_file("plan", "start at 800\nramp to 482 at full\nsoak at 482 for 2m holdback 5\n")
    write_file("log", "0,500\n60,\n120,nan\n180,482\n240,err\n300,481\n")
    expect run_command("run plan log --tick 60s") == CommandResult { stdout }
  })
}

test "a limit counts the ticks that the last good temperature holds" with scenarios {
  stdout = """
    segment    began  ended   paused  plan
          1  0:00:00      -  0:02:00  soak at 1222 for 10m holdback 3 below limit 2m
    paused by holdback: 0:02:00
    unfinished: segment 1 gave up at 0:03:00, after waiting 0:02:00

    """
  stderr = "kiln: segment 1 gave up, since it would have waited past its limit of 2m\n"
  with_tool(() => {
    write_file("plan", "soak at 1222 for 10m holdback 3 below limit 2m\n")
    write_file("log", "0,1221\n60,1215\n120,open\n180,open\n240,1222\n")
    expect run_command("run plan log --tick 60s --summary")
      == CommandResult { exit_code: 1, stdout, stderr }
  })
}

test "a thermocouple that's out for longer than --max-gap is a dropout" with scenarios {
  stdout = """
    segment    began  ended   paused  plan
          1  0:00:00      -  0:00:00  soak at 482 for 2h holdback 5
    paused by holdback: 0:00:00
    unfinished: segment 1 needs a reading at 0:01:01, but the trace has none between 0:01:00 and 2:01:40

    """
  unplugged = List.filled_by(120, i => "{120 + 60 * i},open\n").join("")
  with_tool(() => {
    write_file("plan", "soak at 482 for 2h holdback 5\n")
    write_file("log", "0,482\n60,482\n{unplugged}7300,300\n")
    result = run_command("run plan log --summary")
    expect result.stdout == stdout and result.exit_code == 1 and result.stderr.contains("--max-gap")
    expect run_command("run plan log --summary --max-gap 2h40s").exit_code == 0
  })
}

test "a dropout of lost temperatures is named by the good ones on either side" with scenarios {
  stdout = """
    seconds,segment,setpoint,measured,state
    0,1,500.00,500.00,running
    60,1,500.00,501.00,running
    120,1,500.00,,running

    segment    began    ended   paused  plan
          1  0:00:00  0:03:00  0:00:00  soak at 500 for 3m
          2  0:03:00        -  0:00:00  soak at 500 for 1m holdback 5
    paused by holdback: 0:00:00
    unfinished: segment 2 needs a reading at 0:03:00, but the trace has none between 0:01:00 and 0:04:00

    """
  stderr = "kiln: the trace has a gap of 3m during holdback; "
    + "to trust a reading for longer than 2m, raise --max-gap\n"
  with_tool(() => {
    write_file("plan", "soak at 500 for 3m\nsoak at 500 for 1m holdback 5\n")
    write_file("log", "0,500\n60,501\n120,nan\n180,open\n240,499\n")
    expect run_command("run plan log --tick 1m --max-gap 2m")
      == CommandResult { exit_code: 1, stdout, stderr }
  })
}

test "the last good temperature stands in to the end of the log, and no further" with scenarios {
  stdout = """
    seconds,segment,setpoint,measured,state
    0,1,613.00,612.50,running
    10,1,613.00,613.25,running
    20,1,613.00,613.25,running
    30,1,613.00,613.25,running
    40,2,613.00,,running

    segment    began    ended   paused  plan
          1  0:00:00  0:00:40  0:00:00  soak at 613 for 40s holdback 5
          2  0:00:40  0:00:50  0:00:00  soak at 613 for 10s
    paused by holdback: 0:00:00
    total firing time: 0:00:50

    """
  with_tool(() => {
    write_file("plan", "soak at 613 for 40s holdback 5\nsoak at 613 for 10s\n")
    write_file("log", "0,612.5\n10,613.25\n20,nan\n30,\n")
    expect run_command("run plan log --tick 10s") == CommandResult { stdout }
    expect run_command("bench plan log --tick 10s").exit_code == 0
  })
}

test "a thermocouple that never comes back doesn't finish a soak" with scenarios {
  stdout = """
    segment    began  ended   paused  plan
          1  0:00:00      -  0:00:00  soak at 482 for 2h holdback 5
    paused by holdback: 0:00:00
    unfinished: segment 1 needs a reading at 0:01:01, but the trace has only lost temperatures after 0:01:00

    """
  stderr = "kiln: the trace has only lost temperatures for its last 2h; "
    + "to trust a reading for longer than 15m, raise --max-gap\n"
  unplugged = List.filled_by(120, i => "{120 + 60 * i},open\n").join("")
  with_tool(() => {
    write_file("plan", "soak at 482 for 2h holdback 5\n")
    write_file("log", "0,482\n60,482\n{unplugged}")
    expect run_command("run plan log --summary") == CommandResult { exit_code: 1, stdout, stderr }
    expect run_command("run plan log --summary --max-gap 2h").exit_code == 0
  })
}

test "a log that ends in lost temperatures isn't said to have ended" with scenarios {
  stdout = """
    seconds,segment,setpoint,measured,state
    0,1,500.00,500.00,running
    10,1,500.00,501.00,running

    segment    began  ended   paused  plan
          1  0:00:00      -  0:00:00  soak at 500 for 40s holdback 5
    paused by holdback: 0:00:00
    unfinished: segment 1 needs a reading at 0:00:20, but the trace has only lost temperatures after 0:00:10

    """
  stderr = "kiln: the trace has only lost temperatures for its last 15m1s; "
    + "to trust a reading for longer than 15m, raise --max-gap\n"
  with_tool(() => {
    write_file("plan", "soak at 500 for 40s holdback 5\n")
    write_file("log", "0,500\n10,501\n20,open\n911,open\n")
    expect run_command("run plan log --tick 10s") == CommandResult { exit_code: 1, stdout, stderr }
    timed = run_command("bench plan log --tick 10s")
    expect timed.exit_code == 1 and timed.stderr == stderr
  })
}

test "a log that ends in lost temperatures has ended for a tick after its last row" with scenarios {
  stdout = """
    seconds,segment,setpoint,measured,state
    0,1,500.00,500.00,running
    60,1,500.00,,running
    120,1,500.00,,running

    segment    began    ended   paused  plan
          1  0:00:00  0:03:00  0:00:00  soak at 500 for 3m
          2  0:03:00        -  0:00:00  soak at 500 for 0s holdback 5
    paused by holdback: 0:00:00
    unfinished: segment 2 needs a reading at 0:03:00, but the trace has ended

    """
  stderr = "kiln: the trace ended before the firing did\n"
  command = "run plan - --tick 1m --max-gap 1m"
  with_tool(() => {
    write_file("plan", "soak at 500 for 3m\nsoak at 500 for 0s holdback 5\n")
    expect run_command(command, input: "0,500\n60,nan\n120,nan\n")
      == CommandResult { exit_code: 1, stdout, stderr }

    // A row at the tick itself counts, unless it's cut.
    expect run_command(command, input: "0,500\n120,nan\n180,nan\n").stdout
      == stdout.replace("has ended", "has only lost temperatures after 0:00:00")
    expect run_command(command, input: "0,500\n120,nan\n180,nan").stdout == stdout
  })
}

test "a log with lost temperatures is still refused for any other damage" with scenarios {
  no_number = "expected a temperature within 1000000 of zero, with at most two decimals"
  not_later = "each reading has to be later than the one before"
  (text, message) = each(
    ("seconds,temperature\n0,nan\n5,600\n10,600\n", "log:2: {no_number}"),
    ("0,600\n5,nan\n8,nan\n7,600\n10,600\n", "log:4: {not_later}"),
    ("0,600\n2,nan\n4,600\n4,\n10,600\n", "log:4: {not_later}"),
    ("0,600\n5,err\n10,600\n15,error\n20,600\n", "log:4: {no_number}"),
  )
  with_tool(() => {
    write_file("plan", "soak at 600 for 10s holdback 5\n")
    write_file("log", text)
    expect run_command("{each("run", "bench")} plan log") == refusal(message)
  })
}

test "the output matches the simple simulator's when temperatures are lost" (
  first: Line,
  others: List<Line>,
  start: Hundredths,
  steps: List<(Count, Hundredths?)>,
  tick: Count,
  trust: Count?,
) with scenarios {
  expect_simple_output([first] + others, with_losses(start, steps), tick, trust.map(gap => 2 * gap))
}

test "the output matches the simple simulator's when the thermocouple dies" (
  first: Line,
  others: List<Line>,
  start: Hundredths,
  steps: List<(Count, Hundredths?)>,
  silence: List<Count>,
  tick: Count,
  trust: Count,
) with scenarios {
  dead: List<(Count, Hundredths?)> = silence.map(gap => (gap, none))
  expect_simple_output(
    [first] + others,
    with_losses(start, steps.first_items(3) + dead),
    tick,
    trust,
  )
}

test "with no dropout, a lost temperature is just as if the last good one had been written" (
  first: Line,
  others: List<Line>,
  start: Hundredths,
  steps: List<(Count, Hundredths?)>,
  tick: Count,
) with scenarios {
  readings = with_losses(start, steps)
  var mended = copy readings
  for i in 1..mended.size { mended[i].1 = mended[i].1 else mended[i - 1].1 }
  command = "run plan - --tick {tick}s --max-gap 10000000000s"
  with_tool(() => {
    write_file("plan", plan_text([first] + others))
    expected = run_command(command, input: log_text(mended))
    expect expected.exit_code != 2 and run_command(command, input: log_text(readings)) == expected
  })
}
