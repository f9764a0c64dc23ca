// A log whose last row has no newline.
import server/scenarios { CommandResult, run_command, write_file }
import ../main { cut_notice, refusal, with_tool }
import ./drawn { Count, Hundredths, Line, log_text, plan_text, with_losses }

test "a log that's cut in its last number doesn't end a full ramp" with scenarios {
  stdout = """
    seconds,segment,setpoint,measured,state
    0,1,482.00,800.00,running
    10,1,482.00,790.00,running

    segment    began  ended   paused  plan
          1  0:00:00      -  0:00:00  ramp to 482 at full
    paused by holdback: 0:00:00
    unfinished: segment 1 needs a reading at 0:00:20, but the trace has ended

    """
  stderr = cut_notice("log", 3) + "kiln: the trace ended before the firing did\n"
  with_tool(() => {
    write_file("plan", "start at 800\nramp to 482 at full\n")
    write_file("log", "0,800\n10,790\n20,78")
    expect run_command("run plan log --tick 10s") == CommandResult { exit_code: 1, stdout, stderr }
    timed = run_command("bench plan log --tick 10s")
    expect timed.exit_code == 1 and timed.stderr == stderr
  })
}

test "a firing that doesn't need the cut row still finishes" with scenarios {
  stdout = """
    seconds,segment,setpoint,measured,state
    0,1,600.00,600.00,running
    10,1,600.00,600.00,running
    20,1,600.00,601.00,running
    30,2,600.00,601.00,running
    40,2,600.00,,running

    segment    began    ended   paused  plan
          1  0:00:00  0:00:30  0:00:00  soak at 600 for 30s holdback 5
          2  0:00:30  0:00:50  0:00:00  soak at 600 for 20s
    paused by holdback: 0:00:00
    total firing time: 0:00:50

    """
  input = "0,600 # door shut\r\n10,#N/A\r\n20,601\t#ok\r\n30,nan#relay\r\n40,6"
  with_tool(() => {
    write_file("plan", "soak at 600 for 30s holdback 5\nsoak at 600 for 20s\n")
    expect run_command("run plan - --tick 10s", input: input)
      == CommandResult { stdout, stderr: cut_notice("-", 5) }
  })
}

test "a cut row whose temperature is lost doesn't carry the last good one further" with scenarios {
  stdout = """
    seconds,segment,setpoint,measured,state
    0,1,500.00,500.00,running
    10,1,500.00,501.00,running
    20,1,500.00,501.00,running

    segment    began  ended   paused  plan
          1  0:00:00      -  0:00:00  soak at 500 for 40s holdback 5
    paused by holdback: 0:00:00
    unfinished: segment 1 needs a reading at 0:00:30, but the trace has ended

    """
  stderr = cut_notice("log", 4) + "kiln: the trace ended before the firing did\n"
  with_tool(() => {
    write_file("plan", "soak at 500 for 40s holdback 5\n")
    write_file("log", "0,500\n10,501\n20,err\n30,err")
    expect run_command("run plan log --tick 10s") == CommandResult { exit_code: 1, stdout, stderr }
  })
}

test "a cut row that's damaged is refused" with scenarios {
  with_tool(() => {
    write_file("plan", "start at 800\nramp to 482 at full\n")
    write_file("log", "0,800\n10,790\n2")
    expect run_command("run plan log") == refusal("log:3: expected SECONDS,TEMPERATURE")
  })
}

test "a log that's cut anywhere gives what its whole rows do, unless what's left is damaged" (
  first: Line,
  others: List<Line>,
  start: Hundredths,
  steps: List<(Count, Hundredths?)>,
  position: u16,
) with scenarios {
  text = log_text(with_losses(start, steps))
  cut = text[..Int(position) % text.size]
  whole = cut[..(cut.find_last('\n') else -1) + 1]
  with_tool(() => {
    write_file("plan", plan_text([first] + others))
    var expected = run_command("run plan -", input: "{cut}\n")
    if cut != whole and expected.exit_code != 2 {
      expected = run_command("run plan -", input: whole)
      expected.stderr = cut_notice("-", whole.count("\n") + 1) + expected.stderr
    }

    expect run_command("run plan -", input: cut) == expected
  })
}
