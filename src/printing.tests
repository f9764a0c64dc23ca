import server/scenarios { run_command }

// Prints 0 to 39, each a different number of times, so that buffers are reused at other sizes.
fn print_numbers() -> u8 {
  _ = print_pieces(
    0,
    (edit next) => if next < 40 { replace(edit next, next + 1) } else { none },
    (number, edit out) => out.add(line_of(number)),
  ) catch _ {
    return 3
  }

  0
}

fn line_of(number: Int) -> Text { "{number} ".repeat(1 + number * 7 % 5) + "\n" }

test "cores that share the buffers print every piece once, in order" with scenarios {
  scenarios.run(print_numbers, autostart: false, () => {
    simulate(only: [], () => {
      expect run_command("").stdout == List.filled_by(40, line_of).join("")
    })
  })
}
