import ./units { Degrees }

fn text_of(cell: u64) -> Text { cell.le_bytes()[..width(cell)].utf8_lossy() }

// The digits before the point and those after it are worked out apart.
test "a temperature's cell has the text that std writes" {
  for whole in 0..10_000 {
    for hundredths in [100 * whole, 100 * whole + whole % 100, 100 * whole + 99] {
      expect text_of(of_temperature(u32(hundredths), ',')) == "{Degrees.units(hundredths)},"
    }
  }
}

test "a time's text is the cell for its thousands and the cell for its last digits" {
  var thousands = Thousands()
  for time in [1000, 1999, 2000, 10_000_007, 99_999_999_999] {
    index = thousands.move_to(time) else panic("it fits")
    expect text_of(thousands.cell) + text_of(time_endings.cells[index]) == "{time},"
  }

  expect thousands.move_to(each(0, 999, 100_000_000_000)) is none
}
