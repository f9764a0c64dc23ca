// The `bench` command.
import server/scenarios { run_command }
import ../main { with_tool }

test "bench times each simulator" with scenarios {
  with_tool(() => {
    result = run_command("bench plan log --tick 1m")
    expect result.exit_code == 0
    expect ["ticking", "jumping", "jumping, expanded"].all(
      name => result.stdout.contains("\n{name}  ")
    )
  })
}

test "bench says so if the trace ends before the firing does" with scenarios {
  with_tool(() => {
    result = run_command("bench plan -", input: "0,20\n200,30\n")
    expect result.exit_code == 1 and result.stdout.contains("\njumping  ")
    expect result.stderr == "kiln: the trace ended before the firing did\n"
  })
}
