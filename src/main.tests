// These tests run the real main on a simulated machine.
import random
import server/scenarios { CommandResult, run_command, start_command, write_file }
import ./command/drawn { Count, Hundredths, Line }
import ./command/simple_simulator { expect_simple_output }
import ./samples { log, plan }

pub fn with_tool(scene: fn()) {
  scenarios.run(main, autostart: false, files: [("plan", plan), ("log", log)], scene)
}

const plan_summary = """
  segment    began    ended   paused  plan
        1  0:00:00  0:03:00  0:00:00  ramp to 50 at 600/h
        2  0:03:00  0:06:00  0:01:00  soak at 50 for 2m holdback 5
        3  0:06:00  0:07:00  0:00:00  ramp to 40 at 600/h
  paused by holdback: 0:01:00
  total firing time: 0:07:00

  """

test "the summary has the real times, from a file or standard input" with scenarios {
  with_tool(() => {
    expect run_command("run plan log -s --tick 1m") == CommandResult { stdout: plan_summary }
    expect run_command("run plan - -s --tick 1m", input: log)
      == CommandResult { stdout: plan_summary }
  })
}

test "every tick is listed before the summary" with scenarios {
  ticks = """
    seconds,segment,setpoint,measured,state
    0,1,20.00,20.00,running
    60,1,30.00,20.00,running
    120,1,40.00,35.00,running
    180,2,50.00,44.99,held
    240,2,50.00,45.00,running
    300,2,50.00,50.50,running
    360,3,50.00,,running
    """
  with_tool(() => {
    expect run_command("run plan log --tick 1m")
      == CommandResult { stdout: "{ticks}\n\n{plan_summary}" }
  })
}

test "a temperature may have a sign, a bare point or an exponent, after a byte-order mark"
    with scenarios {
  stdout = """
    seconds,segment,setpoint,measured,state
    0,1,1.00,1.00,running
    20,1,0.45,0.95,running
    40,1,-0.11,0.39,running
    60,1,-0.66,0.40,held
    80,1,-0.66,-0.50,running

    segment    began    ended   paused  plan
          1  0:00:00  0:01:40  0:00:20  ramp to -1 at 100/h holdback 0.5
    paused by holdback: 0:00:20
    total firing time: 0:01:40

    """
  with_tool(() => {
    write_file("plan", "start at 1\nramp to -1 at 100/h holdback 0.5\n")
    write_file("log", "\u{feff}0,+1.\n20,9.5e-1\n40,.390\n60,0.40\n80,-.5\n100,-1e0\n")
    expect run_command("run plan log --tick 20s") == CommandResult { stdout }
  })
}

test "a schedule with no holdback runs on an empty trace, in whole ticks" with scenarios {
  stdout = """
    seconds,segment,setpoint,measured,state
    0,1,20.00,,running
    60,1,27.00,,running
    120,3,60.00,,running
    180,3,60.00,,running
    240,4,60.00,,running

    segment    began    ended   paused  plan
          1  0:00:00  0:02:00  0:00:00  ramp to 30 at 420/h
          2  0:02:00  0:02:00  0:00:00  soak at 50 for 0s
          3  0:02:00  0:04:00  0:00:00  soak at 60 for 1m1s
          4  0:04:00  0:05:00  0:00:00  ramp to 55 at 600/h
    paused by holdback: 0:00:00
    total firing time: 0:05:00

    """
  unwatched = """
    start at 20
    ramp to 30 at 420/h#dry
    soak at 50 for 0s
    soak at 60 for 61s
    ramp to 55 at 600/h
    """
  with_tool(() => {
    write_file("plan", unwatched)
    expect run_command("run plan - --tick 1m", input: "") == CommandResult { stdout }
  })
}

test "a firing may have the widest temperatures and the longest times" with scenarios {
  stdout = """
    segment          began          ended   paused  plan
          1        0:00:00  2777777:46:40  0:00:00  ramp to 1000000 at full limit 2777777h46m40s
          2  2777777:46:40  5555555:33:20  0:00:00  soak at -1000000 for 2777777h46m40s
    paused by holdback: 0:00:00
    total firing time: 5555555:33:20

    """
  extremes = """
    start at 0
    ramp to 1000000 at full limit 10000000000s
    soak at -1000000 for 10000000000s
    """
  with_tool(() => {
    write_file("plan", extremes)
    write_file("log", "0,999999.99\n10000000000,1000000\n")
    expect run_command("run plan log -s --max-gap 10000000000s") == CommandResult { stdout }
  })
}

pub fn cut_notice(file: Str, line: Int) -> Text {
  "kiln: {file}:{line}: the last row has no newline, so it may be cut short, and is left out\n"
}

test "the model's trace can be run" with scenarios {
  with_tool(() => {
    modeled = run_command("model plan --tick 1m --room 10 --top 110 --time-constant 10m")
    expect modeled.exit_code == 0
    expect modeled.stdout.starts_with("seconds,temperature\n0,10.00\n60,19.52\n120,28.13\n")
    expect run_command("run plan - -s --tick 1m", input: modeled.stdout).stdout
      .ends_with("paused by holdback: 0:02:00\ntotal firing time: 0:08:00\n")
  })
}

test "a longer tick doesn't pause a ramp that the model's kiln can keep up with" with scenarios {
  tick = each("1s", "1m")
  with_tool(() => {
    write_file("plan", "start at 20\nramp to 320 at 200/h holdback 3\n")
    modeled = run_command("model plan --tick {tick}")
    expect run_command("run plan - -s --tick {tick}", input: modeled.stdout).stdout
      .ends_with("paused by holdback: 0:00:00\ntotal firing time: 1:30:00\n")
  })
}

const glaze: [u8] = embed "../examples/glaze.txt"

test "a longer tick doesn't add hours to the model's firing of README.md's glaze" with scenarios {
  (tick, total) = each(("1s", "15:12:57"), ("10m", "15:20:00"))
  with_tool(() => {
    write_file("plan", glaze)
    modeled = run_command("model plan --tick {tick}")
    expect run_command("run plan - -s --tick {tick}", input: modeled.stdout).stdout
      .ends_with("total firing time: {total}\n")
  })
}

test "the model's kiln makes for the end of a running tick, and the setpoint of a held one"
    with scenarios {
  stdout = "seconds,temperature\n0,20.00\n60,23.33\n120,26.66\n180,29.00\n240,34.70\n300,39.00\n"
    + "360,44.66\n"
  with_tool(() => {
    write_file(
      "plan",
      "start at 20\nramp to 29 at 200/h holdback 3\nramp to 45 at 600/h holdback 3\n"
        + "soak at 45 for 0s holdback 0.5\n",
    )
    expect run_command("model plan --tick 1m") == CommandResult { stdout }
  })
}

test "the model's trace has the reading that ends its last full ramp" with scenarios {
  stdout = "seconds,temperature\n0,20.00\n3600,325.25\n7200,562.99\n10800,748.13\n14400,800.00\n"
    + "18000,800.00\n21600,627.46\n25200,493.09\n28800,482.00\n"
  with_tool(() => {
    write_file(
      "plan",
      "start at 20\nramp to 800 at full\nsoak at 800 for 1h\nramp to 482 at full\n",
    )
    expect run_command("model plan --tick 1h") == CommandResult { stdout }
  })
}

test "the model's trace has the reading that makes a segment give up" with scenarios {
  stdout = "seconds,temperature\n0,20.00\n3600,325.25\n7200,562.99\n"
  stderr = "kiln: segment 1 gave up, since it would have waited past its limit of 2h30m\n"
  with_tool(() => {
    write_file("plan", "start at 20\nramp to 1500 at full limit 2h30m\n")
    expect run_command("model plan --tick 1h") == CommandResult { exit_code: 1, stdout, stderr }
  })
}

test "the model fires a Fahrenheit schedule, given its own --room and --top" with scenarios {
  stdout = "seconds,temperature\n0,70.00\n3600,470.00\n7200,1229.40\n10800,1400.00\n14400,900.00\n"
  fahrenheit = """
    start at 70
    ramp to 470 at 400/h
    ramp to 1400 at full
    soak at 900 for 1h holdback 25 above
    """
  with_tool(() => {
    write_file("plan", fahrenheit)
    expect run_command("model plan --tick 1h --room 70 --top 2400 --time-constant 2h")
      == CommandResult { stdout }
  })
}

test "the model's trace goes as far as a band that's out of its kiln's reach" with scenarios {
  stdout = "seconds,temperature\n0,20.00\n3600,100.00\n"
  stderr = "kiln: segment 2 would wait forever for 1405.01, since the kiln stops at 1400.00\n"
  with_tool(() => {
    write_file("plan", "soak at 100 for 1h\nsoak at 1405.01 for 10m holdback 5\n")
    expect run_command("model plan --tick 1h") == CommandResult { exit_code: 1, stdout, stderr }
  })
}

test "a kiln that's too weak for the schedule is reported" with scenarios {
  with_tool(() => {
    result = run_command("model plan --top 40")
    expect result.exit_code == 1
    expect result.stderr
      == "kiln: segment 2 would wait forever for 50.00, since the kiln stops at 40.00\n"
    expect run_command(
      "model plan {each("--top 20", "--time-constant 0s", "--room 1e7")}"
    ).exit_code == 2
  })
}

test "bench times each simulator" with scenarios {
  with_tool(() => {
    result = run_command("bench plan log --tick 1m")
    expect result.exit_code == 0
    expect ["ticking", "jumping", "jumping, expanded"].all(
      name => result.stdout.contains("\n{name}  ")
    )
  })
}

test "bench says so if the trace ends before the firing does" with scenarios {
  with_tool(() => {
    result = run_command("bench plan -", input: "0,20\n200,30\n")
    expect result.exit_code == 1 and result.stdout.contains("\njumping  ")
    expect result.stderr == "kiln: the trace ended before the firing did\n"
  })
}

test "every command prints whole lines, whether or not the firing finishes" with scenarios {
  command =
    each("run plan log", "run plan log -s", "bench plan log", "model plan", "model plan --top 40")
  tick = each("1s", "1m")
  with_tool(() => {
    expect run_command("{command} --tick {tick}").stdout.ends_with("\n")
  })
}

pub fn refusal(message: Str) -> CommandResult {
  CommandResult { exit_code: 2, stderr: "kiln: {message}\n" }
}

test "bad input is refused before anything is printed" with scenarios {
  with_tool(() => {
    write_file("empty", "start at 20\n")
    write_file("typo", "start at 20\n\nsoak at 20 for 1m holdbak 5\n")
    expect run_command("run missing log") == refusal("missing: no such file or folder")
    expect run_command("run empty log") == refusal("empty: the schedule has no segments")
    expect run_command("run typo log") == refusal(
      "typo:3: only 'holdback BAND' can follow a segment, then 'below' or 'above', then 'limit TIME'"
    )
    expect run_command("run plan -", input: "0,20\n0,21")
      == refusal("-:2: each reading has to be later than the one before")
    for tick in ["0s", "1.5s", "25h"] {
      result = run_command("run plan log --tick {tick}")
      expect result.exit_code == 2 and result.stderr.contains("--tick has to be whole seconds")
    }
  })
}

test "a limit needs a wait, and a full ramp can't have holdback" with scenarios {
  with_tool(() => {
    line = each(
      "soak at 100 for 30m limit 1h",
      "ramp to 90 at 5/h below",
      "ramp to 90 at full holdback 5",
    )
    write_file("plan", "start at 20\nramp to 100 at full limit 1h\n{line}\n")
    result = run_command("run plan log")
    expect result.exit_code == 2 and result.stdout == "" and result.stderr.contains("plan:3")
  })
}

test "a bad line is refused even after a dropout has stopped the run" with scenarios {
  with_tool(() => {
    steady = List.filled_by(2000, i => "{5000 + i},50\n").join("")
    expect run_command("run plan - -s", input: "0,20\n{steady}0,21")
      == refusal("-:2002: each reading has to be later than the one before")
  })
}

test "a bad line is refused even after a segment has given up" with scenarios {
  with_tool(() => {
    write_file("plan", "soak at 100 for 1m holdback 5 limit 10s\n")
    steady = List.filled_by(2000, i => "{i},50\n").join("")
    expect run_command("run plan - {each("", "-s")}", input: "{steady}0,21")
      == refusal("-:2001: each reading has to be later than the one before")
  })
}

const hash_in_number = "a '#' after a number needs a space or a tab before it, to begin a comment"

test "a number with a # in it is refused" with scenarios {
  with_tool(() => {
    write_file("plan", "start at 800\nramp to 482 at full\n")
    write_file("log", "0,800\n10,{each("1.#QNAN", "-1.#IND", "7#0")}\n20,780\n")
    expect run_command("{each("run", "bench")} plan log") == refusal("log:2: {hash_in_number}")
  })
}

const not_seconds = "the header names another unit, but times have to be in seconds"

test "a log in minutes is refused" with scenarios {
  with_tool(() => {
    write_file("plan.txt", "soak at 100 for 2m holdback 5\n")
    header = each("minutes,temperature", "Time (Min),temperature", "elapsed_ms,temperature")
    write_file("log.csv", "# kiln 2\n{header}\n0,20\n30,100\n200,100\n")
    expect run_command("run plan.txt log.csv --summary") == refusal("log.csv:2: {not_seconds}")
  })
}

const other_units: List<Text> =
  words_of("ms msec millis milliseconds min mins minute minutes h hr hrs hour hours")

// Many of these begin or end like a unit.
const harmless_words: List<Text> =
  words_of("time timing seconds s m elapsed minimum admin msecs milli hh the hourly")

fn words_of(text: Str) -> List<Text> { text.words().map(word => "{word}") }

const separators: List<Text> = [" ", "_", " (", ")", "[", "/", ".", "\t", "@", "`", "\{", "é"]

// `capitals` has a bit for each letter.
data Word { is_unit: Bool, choice: u8, capitals: u16, separator: u8 }

fn column_name(words: [Word]) -> Text {
  var name = ""
  for i, word in words {
    if i > 0 { name.add(separators[Int(word.separator) % separators.size]) }
    choices = if word.is_unit { other_units } else { harmless_words }
    for at, letter in choices[Int(word.choice) % choices.size].bytes {
      name.push(if (word.capitals >> at) & 1 == 1 { letter.upper_ascii() } else { letter })
    }
  }

  name
}

test "a header is refused just if its first column names another unit" (
  first: List<Word>,
  second: List<Word>,
  comment: List<Word>,
  is_bench: Bool,
) with scenarios {
  note = "# {column_name(comment)},probe"
  header = "{column_name(first)},{column_name(second)}  {note}"
  with_tool(() => {
    expected = run_command("run plan log --tick 1m")
    write_file("log", "{note}\n{header}\n{log}")
    if first.any(word => word.is_unit) {
      expect run_command("{if is_bench { "bench" } else { "run" }} plan log --tick 1m")
        == refusal("log:2: {not_seconds}")
    } else {
      expect run_command("run plan log --tick 1m") == expected
    }
  })
}

const hidden_line = "a line has to end with a newline, and not just a carriage return"

test "a comment or a header can't hide the lines after a carriage return" with scenarios {
  with_tool(() => {
    write_file("old_plan", "soak at 20 for 1m  # dry\rsoak at 50 for 2m\r")
    write_file("old_log", "seconds,temperature\r0,50\r600,50\r")
    (files, culprit) = each(("old_plan log", "old_plan"), ("plan old_log", "old_log"))
    expect run_command("run {files} -s") == refusal("{culprit}:1: {hidden_line}")
  })
}

test "a carriage return that hides a row is refused even after a segment has given up"
    with scenarios {
  with_tool(() => {
    write_file("plan", "soak at 100 for 1m holdback 5 limit 10s\n")
    write_file("log", "0,20\n30,21\n60,22 # lid\r90,23\n")
    expect run_command("run plan log") == refusal("log:3: {hidden_line}")
  })
}

table Ending  | text: Str {
  newline     | "\n"
  windows     | "\r\n"
  doubled     | "\r\r\n"
  swapped     | "\n\r"
  bare_return | "\r"
}

table Note | text: Str {
  absent   | ""
  empty    | "#"
  spaced   | "\t#"
  worded   | "  # probe 1, lid shut"
}

// Gives the lines these notes and endings in turn.
fn restyled(text: Str, styles: [(Note, Ending)]) -> Text {
  var styled = ""
  for i, line in text.lines() {
    (note, ending) = styles[i % styles.size]
    styled.add("{line}{note.text}{ending.text}")
  }

  styled
}

test "a file is read in full or refused, however its lines end" (
  is_trace: Bool,
  first: (Note, Ending),
  others: List<(Note, Ending)>,
) with scenarios {
  styles = [first] + others
  with_tool(() => {
    var expected = run_command("run plan log --tick 1m")
    if is_trace {
      text = restyled("seconds,temperature\n\n{log}", styles)
      write_file("log", text)

      // A last row that ends with just a carriage return has no newline.
      if text.cut_last('\n').1 is some(last) and not last.is_blank() {
        expected = run_command("run plan - --tick 1m", input: log.trim_suffix("300,50.5\n"))
        expected.stderr = cut_notice("log", text.count("\n") + 1) + expected.stderr
      }

      // The rows come after the header and a blank line.
      if List.filled_by(log.count("\n"), i => styles[(i + 2) % styles.size].0).find(:empty)
          is some(row) {
        expected = refusal("log:{row + 3}: {hash_in_number}")
      }
    } else {
      write_file("plan", restyled("\n{plan}", styles))
    }

    result = run_command("run plan log --tick 1m")
    may_refuse = styles.any(style => style.1 is :bare_return)
    expect result == expected or (may_refuse and result.exit_code == 2 and result.stdout == "")
  })
}

test "a reader that goes away ends the tool with 141" with scenarios {
  with_tool(() => {
    process = start_command("run plan log")
    process.close_output()
    expect process.wait_for_exit(1m) == 141
  })
}

test "the output matches the simple simulator's" (
  first: Line,
  others: List<Line>,
  steps: List<(Count, Hundredths)>,
  tick: Count,
  trust: Count?,
) with scenarios {
  var readings = List<(Int, Int?)>(), time = 0
  for (gap, temperature) in steps {
    readings.push((time, temperature))
    time += gap * gap
  }

  expect_simple_output([first] + others, readings, tick, trust.map(gap => gap * gap))
}

// This goes through the vector scanners, and the shortcut for a kiln at the band's edge.
test "the output matches the simple simulator's with a noisy reading for each tick" (
  first: Line,
  others: List<Line>,
  seed: u32,
  tick: Count,
) with scenarios {
  var rng = random.new(seed)
  lowest = -8 * rng.below(2)
  readings: List<(Int, Int?)> =
    List.filled_by(rng.below(700), i => (i * tick, lowest + rng.below(9 - lowest)))
  expect_simple_output(([first] + others).repeat(30).first_items(30), readings, tick)
}
