import ./model { Steady }
import ./units { Degrees }

test "the model's rows are written as std writes them" (
  digits: u8,
  tick: u16,
  runs: List<(u8, u8, u8)>,
) {
  length = 1 + Int(tick) % 10.pow(digits % 5)
  var piece = Piece { began: max(10.pow(digits % 11) - 100 * length, 0), runs: [] }
  var expected = "", time = piece.began
  for (magnitude, offset, ticks) in runs {
    temperature: Temperature = Degrees.units(10.pow(magnitude % 8) + Int(offset % 16) - 8)
    piece.runs.push(Steady { temperature, ticks })
    for _ in 0..ticks {
      expected.add("{time},{temperature}\n")
      time += length
    }
  }

  var out = Buffer()
  write(piece, length, edit out)
  expect out.text().utf8_lossy() == expected
}
