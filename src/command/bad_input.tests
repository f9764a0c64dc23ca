// Schedules, logs and options that are refused.
import server/scenarios { run_command, write_file }
import ../main { hash_in_number, refusal, with_tool }

test "bad input is refused before anything is printed" with scenarios {
  with_tool(() => {
    write_file("empty", "start at 20\n")
    write_file("typo", "start at 20\n\nsoak at 20 for 1m holdbak 5\n")
    expect run_command("run missing log") == refusal("missing: no such file or folder")
    expect run_command("run empty log") == refusal("empty: the schedule has no segments")
    expect run_command("run typo log") == refusal(
      "typo:3: only 'holdback BAND' can follow a segment, then 'below' or 'above', then 'limit TIME'"
    )
    expect run_command("run plan -", input: "0,20\n0,21")
      == refusal("-:2: each reading has to be later than the one before")
    for tick in ["0s", "1.5s", "25h"] {
      result = run_command("run plan log --tick {tick}")
      expect result.exit_code == 2 and result.stderr.contains("--tick has to be whole seconds")
    }
  })
}

test "a limit needs a wait, and a full ramp can't have holdback" with scenarios {
  with_tool(() => {
    line = each(
      "soak at 100 for 30m limit 1h",
      "ramp to 90 at 5/h below",
      "ramp to 90 at full holdback 5",
    )
    write_file("plan", "start at 20\nramp to 100 at full limit 1h\n{line}\n")
    result = run_command("run plan log")
    expect result.exit_code == 2 and result.stdout == "" and result.stderr.contains("plan:3")
  })
}

test "a bad line is refused even after a dropout has stopped the run" with scenarios {
  with_tool(() => {
    steady = List.filled_by(2000, i => "{5000 + i},50\n").join("")
    expect run_command("run plan - -s", input: "0,20\n{steady}0,21")
      == refusal("-:2002: each reading has to be later than the one before")
  })
}

test "a bad line is refused even after a segment has given up" with scenarios {
  with_tool(() => {
    write_file("plan", "soak at 100 for 1m holdback 5 limit 10s\n")
    steady = List.filled_by(2000, i => "{i},50\n").join("")
    expect run_command("run plan - {each("", "-s")}", input: "{steady}0,21")
      == refusal("-:2001: each reading has to be later than the one before")
  })
}

test "a number with a # in it is refused" with scenarios {
  with_tool(() => {
    write_file("plan", "start at 800\nramp to 482 at full\n")
    write_file("log", "0,800\n10,{each("1.#QNAN", "-1.#IND", "7#0")}\n20,780\n")
    expect run_command("{each("run", "bench")} plan log") == refusal("log:2: {hash_in_number}")
  })
}
