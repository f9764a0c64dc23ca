// A log's header, which is refused if it names another unit than seconds.
import server/scenarios { run_command, write_file }
import ../main { refusal, with_tool }
import ../samples { log }

const not_seconds = "the header names another unit, but times have to be in seconds"

test "a log in minutes is refused" with scenarios {
  with_tool(() => {
    write_file("plan.txt", "soak at 100 for 2m holdback 5\n")
    header = each("minutes,temperature", "Time (Min),temperature", "elapsed_ms,temperature")
    write_file("log.csv", "# kiln 2\n{header}\n0,20\n30,100\n200,100\n")
    expect run_command("run plan.txt log.csv --summary") == refusal("log.csv:2: {not_seconds}")
  })
}

const other_units: List<Text> =
  words_of("ms msec millis milliseconds min mins minute minutes h hr hrs hour hours")

// Many of these begin or end like a unit.
const harmless_words: List<Text> =
  words_of("time timing seconds s m elapsed minimum admin msecs milli hh the hourly")

fn words_of(text: Str) -> List<Text> { text.words().map(word => "{word}") }

const separators: List<Text> = [" ", "_", " (", ")", "[", "/", ".", "\t", "@", "`", "\{", "é"]

// `capitals` has a bit for each letter.
data Word { is_unit: Bool, choice: u8, capitals: u16, separator: u8 }

fn column_name(words: [Word]) -> Text {
  var name = ""
  for i, word in words {
    if i > 0 { name.add(separators[Int(word.separator) % separators.size]) }
    choices = if word.is_unit { other_units } else { harmless_words }
    for at, letter in choices[Int(word.choice) % choices.size].bytes {
      name.push(if (word.capitals >> at) & 1 == 1 { letter.upper_ascii() } else { letter })
    }
  }

  name
}

test "a header is refused just if its first column names another unit" (
  first: List<Word>,
  second: List<Word>,
  comment: List<Word>,
  is_bench: Bool,
) with scenarios {
  note = "# {column_name(comment)},probe"
  header = "{column_name(first)},{column_name(second)}  {note}"
  with_tool(() => {
    expected = run_command("run plan log --tick 1m")
    write_file("log", "{note}\n{header}\n{log}")
    if first.any(word => word.is_unit) {
      expect run_command("{if is_bench { "bench" } else { "run" }} plan log --tick 1m")
        == refusal("log:2: {not_seconds}")
    } else {
      expect run_command("run plan log --tick 1m") == expected
    }
  })
}
