// Carriage returns and comments at the ends of lines, in both files.
import server/scenarios { run_command, write_file }
import ../main { cut_notice, hash_in_number, refusal, with_tool }
import ../samples { log, plan }

const hidden_line = "a line has to end with a newline, and not just a carriage return"

test "a comment or a header can't hide the lines after a carriage return" with scenarios {
  with_tool(() => {
    write_file("old_plan", "soak at 20 for 1m  # dry\rsoak at 50 for 2m\r")
    write_file("old_log", "seconds,temperature\r0,50\r600,50\r")
    (files, culprit) = each(("old_plan log", "old_plan"), ("plan old_log", "old_log"))
    expect run_command("run {files} -s") == refusal("{culprit}:1: {hidden_line}")
  })
}

test "a carriage return that hides a row is refused even after a segment has given up"
    with scenarios {
  with_tool(() => {
    write_file("plan", "soak at 100 for 1m holdback 5 limit 10s\n")
    write_file("log", "0,20\n30,21\n60,22 # lid\r90,23\n")
    expect run_command("run plan log") == refusal("log:3: {hidden_line}")
  })
}

table Ending  | text: Str {
  newline     | "\n"
  windows     | "\r\n"
  doubled     | "\r\r\n"
  swapped     | "\n\r"
  bare_return | "\r"
}

table Note | text: Str {
  absent   | ""
  empty    | "#"
  spaced   | "\t#"
  worded   | "  # probe 1, lid shut"
}

// Gives the lines these notes and endings in turn.
fn restyled(text: Str, styles: [(Note, Ending)]) -> Text {
  var styled = ""
  for i, line in text.lines() {
    (note, ending) = styles[i % styles.size]
    styled.add("{line}{note.text}{ending.text}")
  }

  styled
}

test "a file is read in full or refused, however its lines end" (
  is_trace: Bool,
  first: (Note, Ending),
  others: List<(Note, Ending)>,
) with scenarios {
  styles = [first] + others
  with_tool(() => {
    var expected = run_command("run plan log --tick 1m")
    if is_trace {
      text = restyled("seconds,temperature\n\n{log}", styles)
      write_file("log", text)

      // A last row that ends with just a carriage return has no newline.
      if text.cut_last('\n').1 is some(last) and not last.is_blank() {
        expected = run_command("run plan - --tick 1m", input: log.trim_suffix("300,50.5\n"))
        expected.stderr = cut_notice("log", text.count("\n") + 1) + expected.stderr
      }

      // The rows come after the header and a blank line.
      if List.filled_by(log.count("\n"), i => styles[(i + 2) % styles.size].0).find(:empty)
          is some(row) {
        expected = refusal("log:{row + 3}: {hash_in_number}")
      }
    } else {
      write_file("plan", restyled("\n{plan}", styles))
    }

    result = run_command("run plan log --tick 1m")
    may_refuse = styles.any(style => style.1 is :bare_return)
    expect result == expected or (may_refuse and result.exit_code == 2 and result.stdout == "")
  })
}
