// Holdback: its sides, its limit, and segments that have it and no time to run.
import server/scenarios { CommandResult, run_command, write_file }
import ../main { with_tool }

test "a trace that ends during holdback leaves the firing unfinished" with scenarios {
  stdout = """
    segment    began    ended   paused  plan
          1  0:00:00  0:03:00  0:00:00  ramp to 50 at 600/h
          2  0:03:00        -  0:00:21  soak at 50 for 2m holdback 5
          3        -        -        -  ramp to 40 at 600/h
    paused by holdback: 0:00:21
    unfinished: segment 2 needs a reading at 0:03:21, but the trace has ended

    """
  stderr = "kiln: the trace ended before the firing did\n"
  with_tool(() => {
    expect run_command("run plan - --summary", input: "0,20\n200,30\n")
      == CommandResult { exit_code: 1, stdout, stderr }
  })
}

test "holdback on one side only waits for a kiln on that side" with scenarios {
  stdout = """
    seconds,segment,setpoint,measured,state
    0,1,20.00,32.00,running
    60,1,30.00,19.99,held
    120,1,30.00,20.00,running
    180,1,40.00,90.00,running
    240,2,30.00,35.01,held
    300,2,30.00,35.00,running
    360,2,30.00,10.00,running

    segment    began    ended   paused  plan
          1  0:00:00  0:04:00  0:01:00  ramp to 50 at 600/h holdback 10 below
          2  0:04:00  0:07:00  0:01:00  soak at 30 for 2m holdback 5 above
    paused by holdback: 0:02:00
    total firing time: 0:07:00

    """
  with_tool(() => {
    write_file(
      "plan",
      "start at 20\nramp to 50 at 600/h holdback 10 below\nsoak at 30 for 2m holdback 5 above\n",
    )
    write_file("log", "0,32\n60,19.99\n120,20\n180,90\n240,35.01\n300,35\n360,10\n")
    expect run_command("run plan log --tick 1m") == CommandResult { stdout }
  })
}

test "each segment may wait for just its own limit" with scenarios {
  stdout = """
    segment    began    ended   paused  plan
          1  0:00:00  0:30:00  0:20:00  soak at 1100 for 10m holdback 10 limit 20m
          2  0:30:00        -  0:30:00  soak at 1222 for 30m holdback 3 below limit 30m
          3        -        -        -  ramp to 1000 at 100/h
    paused by holdback: 0:50:00
    unfinished: segment 2 gave up at 1:05:00, after waiting 0:30:00

    """
  stderr = "kiln: segment 2 gave up, since it would have waited past its limit of 30m\n"
  with_tool(() => {
    write_file(
      "plan",
      "soak at 1100 for 10m holdback 10 limit 1200s\n"
        + "soak at 1222 for 30m holdback 3 below limit 30m\nramp to 1000 at 100/h\n",
    )
    write_file(
      "log",
      "0,1000\n600,1050\n1200,1100\n1800,1150\n2400,1220\n2700,1210\n3300,1215\n"
        + "3900,1218.99\n4500,1222\n",
    )
    expect run_command("run plan log --summary") == CommandResult { exit_code: 1, stdout, stderr }
    timed = run_command("bench plan log")
    expect timed.exit_code == 1 and timed.stderr == stderr
  })
}

test "a soak of 0s waits for the model's kiln to get into its band" with scenarios {
  with_tool(() => {
    write_file("plan", "start at 20\nramp to 1222 at 300/h\nsoak at 1222 for 0s holdback 3\n")
    result = run_command("run plan - -s", input: run_command("model plan").stdout)
    expect result.exit_code == 0 and result.stdout.ends_with("total firing time: 8:09:59\n")
  })
}

test "a segment with holdback and no time is held until its band or its limit" with scenarios {
  stdout = """
    seconds,segment,setpoint,measured,state
    0,1,1200.00,1190.00,running
    60,2,1222.00,1205.00,held
    120,2,1222.00,1218.99,held
    180,4,1222.00,1219.00,held

    segment    began    ended   paused  plan
          1  0:00:00  0:01:00  0:00:00  ramp to 1222 at 1320/h
          2  0:01:00  0:03:00  0:02:00  soak at 1222 for 0s holdback 3 limit 2m
          3  0:03:00  0:03:00  0:00:00  soak at 1222 for 0s holdback 3
          4  0:03:00        -  0:01:00  ramp to 1222 at 60/h holdback 1 below limit 1m
          5        -        -        -  soak at 1222 for 1m
    paused by holdback: 0:03:00
    unfinished: segment 4 gave up at 0:04:00, after waiting 0:01:00

    """
  stderr = "kiln: segment 4 gave up, since it would have waited past its limit of 1m\n"
  peak = """
    start at 1200
    ramp to 1222 at 1320/h
    soak at 1222 for 0s holdback 3 limit 2m
    soak at 1222 for 0s holdback 3
    ramp to 1222 at 60/h holdback 1 below limit 1m
    soak at 1222 for 1m
    """
  with_tool(() => {
    write_file("plan", peak)
    write_file("log", "0,1190.00\n60,1205.00\n120,1218.99\n180,1219.00\n240,1220.99\n300,1222.00\n")
    expect run_command("run plan log --tick 1m") == CommandResult { exit_code: 1, stdout, stderr }
    timed = run_command("bench plan log --tick 1m")
    expect timed.exit_code == 1 and timed.stderr == stderr
  })
}
