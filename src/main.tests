// These tests run the real main on a simulated machine.
import server/scenarios { CommandResult, run_command, start_command, write_file }

const plan = """
  start at 20
  ramp to 50 at 600/h
  soak at 50 for 2m holdback 5
  ramp to 40 at 600/h
  """

// The kiln is a minute late for the soak.
const log = "0,20\n120,35\n180,44.99\n240,45\n300,50.5\n"

fn with_tool(scene: fn()) {
  scenarios.run(main, autostart: false, files: [("plan", plan), ("log", log)], scene)
}

const plan_summary = """
  segment    began    ended   paused  plan
        1  0:00:00  0:03:00  0:00:00  ramp to 50 at 600/h
        2  0:03:00  0:06:00  0:01:00  soak at 50 for 2m holdback 5
        3  0:06:00  0:07:00  0:00:00  ramp to 40 at 600/h
  paused by holdback: 0:01:00
  total firing time: 0:07:00

  """

test "the summary has the real times, from a file or standard input" with scenarios {
  with_tool(() => {
    expect run_command("run plan log --tick 1m") == CommandResult { stdout: plan_summary }
    expect run_command("run plan - --tick 1m", input: log) == CommandResult { stdout: plan_summary }
  })
}

test "a trace that ends during holdback leaves the firing unfinished" with scenarios {
  stdout = """
    segment    began    ended   paused  plan
          1  0:00:00  0:03:00  0:00:00  ramp to 50 at 600/h
          2  0:03:00        -  0:00:21  soak at 50 for 2m holdback 5
          3        -        -        -  ramp to 40 at 600/h
    paused by holdback: 0:00:21
    unfinished: segment 2 needs a reading at 0:03:21, but the trace has ended

    """
  stderr = "kiln: the trace ended before the firing did\n"
  with_tool(() => {
    expect run_command("run plan -", input: "0,20\n200,30")
      == CommandResult { exit_code: 1, stdout, stderr }
  })
}

fn refusal(message: Str) -> CommandResult {
  CommandResult { exit_code: 2, stderr: "kiln: {message}\n" }
}

test "bad input is refused before anything is printed" with scenarios {
  with_tool(() => {
    write_file("empty", "start at 20\n")
    write_file("typo", "start at 20\n\nsoak at 20 for 1m holdbak 5\n")
    expect run_command("run missing log") == refusal("missing: no such file or folder")
    expect run_command("run empty log") == refusal("empty: the schedule has no segments")
    expect run_command("run typo log")
      == refusal("typo:3: only 'holdback BAND' can follow a segment")
    expect run_command("run plan -", input: "0,20\n0,21")
      == refusal("-:2: each reading has to be later than the one before")
    for tick in ["0s", "1.5s", "25h"] {
      result = run_command("run plan log --tick {tick}")
      expect result.exit_code == 2 and result.stderr.contains("--tick has to be whole seconds")
    }
  })
}

test "a reader that goes away ends the tool with 141" with scenarios {
  with_tool(() => {
    process = start_command("run plan log")
    process.close_output()
    expect process.wait_for_exit(1m) == 141
  })
}
