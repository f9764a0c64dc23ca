import system { FakeDisk }
import ./sample_traces { Parsed, any_log, plain_parse, sample_gap, shortest_gap }

with Fs, Disk, FileInfo, FileControl = FakeDisk.new()

fn parse_file(text: [u8], piece_bytes: Size) -> Parsed {
  io.save("log", text)
  (trace, tail) = fold(
    "log",
    piece_bytes,
    sample_gap,
    List<Block>(),
    (edit all, take block) => all.push(block),
  ) catch BadLine(line) {
    return :bad_line(line.number, line.problem)
  }

  :readings(blocks.to_trace(trace, shortest_gap).readings, tail)
}

test "a file is read the same, however it's cut into pieces" (seed: u32, piece_bytes: u8) {
  text = any_log(seed, 120)
  expect parse_file(text, Int(piece_bytes) + 1) == plain_parse(text)
}

test "a header or a byte-order mark counts only at the top, wherever a piece begins" {
  // The blank lines make each file long enough to be read in pieces.
  text = each(
    "# Tuesday\n\n\ntime,probe\n0,20\n5,21",
    "time,probe\n\ntime,probe\n0,20\n",
    "0,20\n\n\ntime,probe\n",
    "\u{feff}0,20\n\u{feff}1,20\n",
    "\n\u{feff}0,20\n",
    "\n\n\n\n5,20\n",
  ) + "\n".repeat(100)
  expect parse_file(text, each(1..24)) == plain_parse(text)
}

test "a header in minutes is refused on its own line, wherever a piece begins" {
  text = "# Tuesday\n\n\nTime (min),probe\n0,20\n5,21" + "\n".repeat(100)
  expect parse_file(text, each(1..24)) == :bad_line(4, :not_seconds)
}

test "a row with a lost temperature is checked like any other, wherever a piece begins" {
  (text, number, problem) = each(
    ("# Tuesday\n\ntime,probe\n0,nan\n5,20\n", 4, Problem.bad_temperature),
    ("0,20\n2,21\n5,nan\n\n\n\n5,21\n", 7, Problem.out_of_order),
    ("0,20\n2,21\n5,nan\n8,\n7,err\n9,21\n", 5, Problem.out_of_order),
    ("0,20\n2,nan\n4,21\n4,\n9,21\n", 4, Problem.out_of_order),
    ("0,20\n2,nan\ntime,probe\n", 3, Problem.bad_time),
  )
  expect parse_file(text + "\n".repeat(100), each(1..24)) == :bad_line(number, problem)
}

test "a cut row is checked and left out, wherever a piece begins" {
  row = each("9,21", "9,nan", "5,21", "7,", "9", "# 9,21")
  text = "\n".repeat(100) + "0,20\n5,21\n7,err\n{row}"
  expect parse_file(text, each(1..24)) == plain_parse(text)
}

test "a file that has become shorter isn't read as if it were whole" {
  io.save("log", "0,20\n5,21\n")
  size_before = 20
  expect with_lines(
    io.open("log"),
    size_before,
    each(0, 8, 16),
    8,
    text => text.size,
  ) fails io.Error { reason: :busy, .. }
}
