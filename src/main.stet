// The kiln command. Only this module and printing.stet read files or print.
import cli
import io
import system
import ./bench
import ./blocks
import ./firing { Replay }
import ./jumping
import ./listing
import ./model { Kiln }
import ./problem { Problem }
import ./schedule { Schedule }
import ./schedule_file
import ./summary
import ./trace { Trace }
import ./trace_file
import ./units { TickLength }
import ./printing { print }

// Simulates a kiln's ramp and soak schedule, with holdback.
data Options {
  tick: Duration = 1s,  // the time from one setpoint to the next
  command: Command,
}
  where 1s <= tick <= 24h and tick.round_down(1s) == tick,
    "--tick has to be whole seconds, from 1s to 24h"

type Command =
  | run(schedule: cli.File, trace: cli.FileOrDash, Run)  // run a schedule against a measured trace
  | model(schedule: cli.File, Kiln)  // print the trace of a simple kiln that follows a schedule
  | bench(schedule: cli.File, trace: cli.FileOrDash)  // time the jumping and ticking simulators

data Run {
  summary: Bool,  // leave out the setpoint of each tick
}

Run is cli.Cli { summary as "-s --summary" }
Options is cli.Cli { tick as "--tick TIME", command as "COMMAND" }

table Cause   | exit_code: u8 {
  unfinished  | 1
  bad_input   | 2
  lost_output | 3
}

type Failure { cause: Cause, message: Text }

fn read_lines(path: Path?, name: Str, add_line: fn([u8]) fails Problem) {
  var number = 0
  io.reader_or_stdin(path).each_line(system.no_limit, line => {
    number += 1
    add_line(line)
  }) catch e {
    message = match e {
      Problem(problem) => "{name}:{number}: {problem.message}"
      io.Error(error) => error.unquoted()
    }

    fail Failure { cause: :bad_input, message }
  }
}

fn read_schedule(file: cli.File) -> Schedule {
  var parser = schedule_file.Parser()
  read_lines(file.path(), file.text(), line => parser.add_line(line))
  if parser.schedule.segments.is_empty() {
    fail Failure { cause: :bad_input, message: "{file.text()}: the schedule has no segments" }
  }

  parser.schedule
}

fn read_trace(file: cli.FileOrDash) -> Trace {
  var parser = trace_file.Parser()
  read_lines(file.path(), file.text(), line => parser.add_line(line))
  parser.trace
}

const ticks_per_piece = 8192

fn run(schedule: Schedule, trace: Trace, tick: TickLength, options: Run) {
  packed = blocks.of_trace(trace)
  firing = jumping.jump(schedule, packed, tick)
  if not options.summary {
    print(listing.header)
    _ = printing.print_pieces(
      Replay(),
      (edit replay) => listing.next_piece(edit replay, firing, tick, ticks_per_piece),
      (piece, edit out) => piece.write(schedule, packed, firing, tick, edit out),
    )
    print("\n")
  }

  print(summary.text(schedule, firing))
  if not firing.is_finished() {
    fail Failure { cause: :unfinished, message: "the trace ended before the firing did" }
  }
}

fn print_model_trace(schedule: Schedule, kiln: Kiln, tick: TickLength) {
  var stall: model.Stall? = none, row = List<u8>()
  io.with_stdout(add => {
    add(trace_file.header)
    stall = kiln.fire(schedule, tick, (time, temperature) => {
      row.clear()
      trace_file.write_row(edit row, time, temperature)
      add(row)
    })
  })

  if stall is some(reason) { fail Failure { cause: :unfinished, message: reason.text() } }
}

fn main() -> u8 {
  options = cli.read<Options>("kiln") catch e { return cli.report(e) }
  tick = options.tick.seconds()
  match options.command {
    :run(plan, log, choices) => run(read_schedule(plan), read_trace(log), tick, choices)
    :model(plan, kiln) => print_model_trace(read_schedule(plan), kiln, tick)
    :bench(plan, log) => {
      comparison = bench.compare(read_schedule(plan), read_trace(log), tick)
      print(comparison)
    }
  } catch e {
    failure = match e {
      Failure(failure) => failure
      io.Error(error) => Failure {
        cause: :lost_output,
        message: "the output is incomplete: {error.unquoted()}",
      }
    }

    return io.report(failure.cause.exit_code, "kiln: {system.unquoted_line(failure.message)}")
  }

  0
}
