// Gaps in a log that are longer than --max-gap.
import server/scenarios { CommandResult, run_command, write_file }
import ../main { with_tool }
import ./drawn { Count, Hundredths, Line }
import ./simple_simulator { expect_simple_output }

test "a logger's dropout doesn't count toward a soak" with scenarios {
  stdout = """
    segment    began  ended   paused  plan
          1  0:00:00      -  0:00:00  soak at 482 for 2h holdback 5
    paused by holdback: 0:00:00
    unfinished: segment 1 needs a reading at 0:01:01, but the trace has none between 0:01:00 and 2:01:40

    """
  with_tool(() => {
    write_file("plan", "soak at 482 for 2h holdback 5\n")
    write_file("log", "seconds,temperature\n0,482\n60,482\n7300,300\n")
    result = run_command("run plan log --summary")
    expect result.stdout == stdout and result.exit_code == 1 and result.stderr.contains("--max-gap")
  })
}

test "--max-gap trusts a reading for just that long" with scenarios {
  stdout = """
    segment    began    ended   paused  plan
          1  0:00:00  2:00:00  0:00:00  soak at 482 for 2h holdback 5
    paused by holdback: 0:00:00
    total firing time: 2:00:00

    """
  stderr = "kiln: the trace has a gap of 2h40s during holdback; "
    + "to trust a reading for longer than 2h39s, raise --max-gap\n"
  with_tool(() => {
    write_file("plan", "soak at 482 for 2h holdback 5\n")
    write_file("log", "seconds,min temp\n0,482\n60,482\n7300,300\n")
    expect run_command("run plan log --summary --max-gap {each("2h40s", "10000000000s")}")
      == CommandResult { stdout }
    expect run_command("bench plan log --max-gap 2h40s").exit_code == 0
    result = run_command("{each("run", "bench")} plan log --max-gap 2h39s")
    expect result.exit_code == 1 and result.stderr == stderr
  })
}

test "a held tick doesn't wait through a dropout" with scenarios {
  stdout = """
    segment    began  ended   paused  plan
          1  0:00:00      -  0:00:01  soak at 600 for 1h holdback 10
          2        -      -        -  ramp to 500 at 100/h
    paused by holdback: 0:00:01
    unfinished: segment 1 needs a reading at 0:15:01, but the trace has none between 0:15:00 and 0:30:01

    """
  with_tool(() => {
    write_file("plan", "soak at 600 for 1h holdback 10\nramp to 500 at 100/h\n")
    result = run_command("run plan - --summary", input: "0,600\n900,580\n1801,600\n2400,600\n")
    expect result.stdout == stdout and result.exit_code == 1 and result.stderr.contains("--max-gap")
  })
}

test "a segment with no holdback goes on through a dropout" with scenarios {
  stdout = """
    seconds,segment,setpoint,measured,state
    0,1,20.00,20.00,running
    60,1,35.00,33.00,running
    120,1,50.00,,running
    180,1,65.00,,running
    240,2,80.00,70.00,held
    300,2,80.00,78.00,running
    360,2,80.00,80.00,running

    segment    began    ended   paused  plan
          1  0:00:00  0:04:00  0:00:00  ramp to 80 at 900/h
          2  0:04:00  0:07:00  0:01:00  soak at 80 for 2m holdback 5
    paused by holdback: 0:01:00
    total firing time: 0:07:00

    """
  input = "timing,probe\n0,20\n60,33\n240,70\n300,78\n360,80\n9000,25\n"
  with_tool(() => {
    write_file("plan", "start at 20\nramp to 80 at 900/h\nsoak at 80 for 2m holdback 5\n")
    expect run_command("run plan - --tick 1m --max-gap 2m", input: input)
      == CommandResult { stdout }
  })
}

test "a segment with holdback stops if it begins in a dropout, even if it has no time to run"
    with scenarios {
  stdout = """
    seconds,segment,setpoint,measured,state
    0,1,100.00,98.00,running
    60,1,100.00,,running

    segment    began    ended   paused  plan
          1  0:00:00  0:02:00  0:00:00  soak at 100 for 2m
          2  0:02:00        -  0:00:00  soak at 100 for 0s holdback 1
          3        -        -        -  soak at 100 for 1m holdback 5
    paused by holdback: 0:00:00
    unfinished: segment 2 needs a reading at 0:02:00, but the trace has none between 0:00:00 and 0:03:20

    """
  with_tool(() => {
    write_file(
      "plan",
      "soak at 100 for 2m\nsoak at 100 for 0s holdback 1\nsoak at 100 for 1m holdback 5\n",
    )
    result = run_command("run plan - --tick 1m --max-gap 3m", input: "0,98\n200,100\n")
    expect result.stdout == stdout and result.exit_code == 1 and result.stderr.contains("--max-gap")
  })
}

test "dropouts between ticks aren't blamed when the trace ends" with scenarios {
  stdout = """
    seconds,segment,setpoint,measured,state
    0,1,100.00,100.00,running
    3600,1,100.00,101.00,running

    segment    began  ended   paused  plan
          1  0:00:00      -  0:00:00  soak at 100 for 3h holdback 5
    paused by holdback: 0:00:00
    unfinished: segment 1 needs a reading at 2:00:00, but the trace has ended

    """
  stderr = "kiln: the trace ended before the firing did\n"
  with_tool(() => {
    write_file("plan", "soak at 100 for 3h holdback 5\n")
    expect run_command("run plan - --tick 1h", input: "0,100\n3600,101\n5400,99\n")
      == CommandResult { exit_code: 1, stdout, stderr }
  })
}

test "a dropout stops a full ramp, and is blamed before its limit" with scenarios {
  stdout = """
    seconds,segment,setpoint,measured,state
    0,1,804.00,804.00,running
    60,2,482.00,804.00,running
    120,2,482.00,700.00,running

    segment    began    ended   paused  plan
          1  0:00:00  0:01:00  0:00:00  soak at 804 for 1m
          2  0:01:00        -  0:00:00  ramp to 482 at full limit 2m
    paused by holdback: 0:00:00
    unfinished: segment 2 needs a reading at 0:03:00, but the trace has none between 0:02:00 and 0:20:00

    """
  stderr = "kiln: the trace has a gap of 18m during a full ramp; "
    + "to trust a reading for longer than 15m, raise --max-gap\n"
  with_tool(() => {
    write_file("plan", "soak at 804 for 1m\nramp to 482 at full limit 2m\n")
    write_file("log", "0,804\n60,804\n120,700\n1200,400\n")
    expect run_command("run plan log --tick 1m") == CommandResult { exit_code: 1, stdout, stderr }
  })
}

test "--max-gap is whole seconds in its range, and isn't for the model" with scenarios {
  with_tool(() => {
    gap = each("0s", "1.5s", "10000000001s", "-1s", "30")
    result = run_command("{each("run", "bench")} plan log --max-gap {gap}")
    expect result.exit_code == 2 and result.stdout == "" and result.stderr.contains("--max-gap")
    expect run_command("model plan --max-gap 1h").exit_code == 2
  })
}

// Ticks fall before, on and after the readings at each end of a gap.
test "the output matches the simple simulator's when gaps are about 15 minutes" (
  first: Line,
  others: List<Line>,
  steps: List<(Count, Hundredths)>,
  pace: Count,
) with scenarios {
  gaps = [1, 2, 300, 600, 899, 900, 901, 902, 1800]
  var readings = List<(Int, Int?)>(), time = 0
  for (choice, temperature) in steps {
    readings.push((time, temperature))
    time += gaps[choice - 1]
  }

  expect_simple_output([first] + others, readings, gaps[pace - 1])
}
