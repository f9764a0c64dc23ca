// The `model` command, and running the trace that it prints.
import server/scenarios { CommandResult, run_command, write_file }
import ../main { with_tool }

test "the model's trace can be run" with scenarios {
  with_tool(() => {
    modeled = run_command("model plan --tick 1m --room 10 --top 110 --time-constant 10m")
    expect modeled.exit_code == 0
    expect modeled.stdout.starts_with("seconds,temperature\n0,10.00\n60,19.52\n120,28.13\n")
    expect run_command("run plan - -s --tick 1m", input: modeled.stdout).stdout
      .ends_with("paused by holdback: 0:02:00\ntotal firing time: 0:08:00\n")
  })
}

test "a longer tick doesn't pause a ramp that the model's kiln can keep up with" with scenarios {
  tick = each("1s", "1m")
  with_tool(() => {
    write_file("plan", "start at 20\nramp to 320 at 200/h holdback 3\n")
    modeled = run_command("model plan --tick {tick}")
    expect run_command("run plan - -s --tick {tick}", input: modeled.stdout).stdout
      .ends_with("paused by holdback: 0:00:00\ntotal firing time: 1:30:00\n")
  })
}

const glaze: [u8] = embed "../../examples/glaze.txt"

test "a longer tick doesn't add hours to the model's firing of README.md's glaze" with scenarios {
  (tick, total) = each(("1s", "15:12:57"), ("10m", "15:20:00"))
  with_tool(() => {
    write_file("plan", glaze)
    modeled = run_command("model plan --tick {tick}")
    expect run_command("run plan - -s --tick {tick}", input: modeled.stdout).stdout
      .ends_with("total firing time: {total}\n")
  })
}

test "the model's kiln makes for the end of a running tick, and the setpoint of a held one"
    with scenarios {
  stdout = "seconds,temperature\n0,20.00\n60,23.33\n120,26.66\n180,29.00\n240,34.70\n300,39.00\n"
    + "360,44.66\n"
  with_tool(() => {
    write_file(
      "plan",
      "start at 20\nramp to 29 at 200/h holdback 3\nramp to 45 at 600/h holdback 3\n"
        + "soak at 45 for 0s holdback 0.5\n",
    )
    expect run_command("model plan --tick 1m") == CommandResult { stdout }
  })
}

test "the model's trace has the reading that ends its last full ramp" with scenarios {
  stdout = "seconds,temperature\n0,20.00\n3600,325.25\n7200,562.99\n10800,748.13\n14400,800.00\n"
    + "18000,800.00\n21600,627.46\n25200,493.09\n28800,482.00\n"
  with_tool(() => {
    write_file(
      "plan",
      "start at 20\nramp to 800 at full\nsoak at 800 for 1h\nramp to 482 at full\n",
    )
    expect run_command("model plan --tick 1h") == CommandResult { stdout }
  })
}

test "the model's trace has the reading that makes a segment give up" with scenarios {
  stdout = "seconds,temperature\n0,20.00\n3600,325.25\n7200,562.99\n"
  stderr = "kiln: segment 1 gave up, since it would have waited past its limit of 2h30m\n"
  with_tool(() => {
    write_file("plan", "start at 20\nramp to 1500 at full limit 2h30m\n")
    expect run_command("model plan --tick 1h") == CommandResult { exit_code: 1, stdout, stderr }
  })
}

test "the model fires a Fahrenheit schedule, given its own --room and --top" with scenarios {
  stdout = "seconds,temperature\n0,70.00\n3600,470.00\n7200,1229.40\n10800,1400.00\n14400,900.00\n"
  fahrenheit = """
    start at 70
    ramp to 470 at 400/h
    ramp to 1400 at full
    soak at 900 for 1h holdback 25 above
    """
  with_tool(() => {
    write_file("plan", fahrenheit)
    expect run_command("model plan --tick 1h --room 70 --top 2400 --time-constant 2h")
      == CommandResult { stdout }
  })
}

test "the model's trace goes as far as a band that's out of its kiln's reach" with scenarios {
  stdout = "seconds,temperature\n0,20.00\n3600,100.00\n"
  stderr = "kiln: segment 2 would wait forever for 1405.01, since the kiln stops at 1400.00\n"
  with_tool(() => {
    write_file("plan", "soak at 100 for 1h\nsoak at 1405.01 for 10m holdback 5\n")
    expect run_command("model plan --tick 1h") == CommandResult { exit_code: 1, stdout, stderr }
  })
}

test "a kiln that's too weak for the schedule is reported" with scenarios {
  with_tool(() => {
    result = run_command("model plan --top 40")
    expect result.exit_code == 1
    expect result.stderr
      == "kiln: segment 2 would wait forever for 50.00, since the kiln stops at 40.00\n"
    expect run_command(
      "model plan {each("--top 20", "--time-constant 0s", "--room 1e7")}"
    ).exit_code == 2
  })
}
