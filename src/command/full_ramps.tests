// Full ramps and their limits.
import server/scenarios { CommandResult, run_command, write_file }
import ../main { with_tool }

test "a full ramp ends at the first tick when the kiln has reached its target" with scenarios {
  stdout = """
    seconds,segment,setpoint,measured,state
    0,1,804.00,700.00,running
    60,1,804.00,803.99,running
    120,2,804.00,804.00,running
    180,3,482.00,805.00,running
    240,3,482.00,640.00,running
    300,3,482.00,482.01,running
    360,5,480.00,479.00,running
    420,5,470.00,,running

    segment    began    ended   paused  plan
          1  0:00:00  0:02:00  0:00:00  ramp to 804 at full
          2  0:02:00  0:03:00  0:00:00  soak at 804 for 1m
          3  0:03:00  0:06:00  0:00:00  ramp to 482 at full limit 3m
          4  0:06:00  0:06:00  0:00:00  ramp to 480 at full
          5  0:06:00  0:08:00  0:00:00  ramp to 460 at 600/h
          6  0:08:00  0:08:00  0:00:00  ramp to 460 at full
    paused by holdback: 0:00:00
    total firing time: 0:08:00

    """
  glass = """
    start at 700
    ramp to 804 at full
    soak at 804 for 1m
    ramp to 482 at full limit 3m
    ramp to 480 at full
    ramp to 460 at 600/h
    ramp to 460 at full
    """
  with_tool(() => {
    write_file("plan", glass)
    write_file("log", "0,700\n60,803.99\n120,804\n180,805\n240,640\n300,482.01\n360,479\n")
    expect run_command("run plan log --tick 1m") == CommandResult { stdout }
    expect run_command("bench plan log --tick 1m").exit_code == 0
  })
}

test "a full ramp gives up at its limit, even if the kiln got there between two ticks"
    with scenarios {
  stdout = """
    seconds,segment,setpoint,measured,state
    0,1,100.00,20.00,running
    60,1,100.00,50.00,running

    segment    began  ended   paused  plan
          1  0:00:00      -  0:00:00  ramp to 100 at full limit 2m30s
          2        -      -        -  soak at 100 for 1m
    paused by holdback: 0:00:00
    unfinished: segment 1 gave up at 0:02:00, after waiting 0:02:00

    """
  stderr = "kiln: segment 1 gave up, since it would have waited past its limit of 2m30s\n"
  with_tool(() => {
    write_file("plan", "start at 20\nramp to 100 at full limit 2m30s\nsoak at 100 for 1m\n")
    write_file("log", "0,20\n60,50\n100,101\n120,99\n180,100\n")
    expect run_command("run plan log --tick 1m") == CommandResult { exit_code: 1, stdout, stderr }
  })
}
