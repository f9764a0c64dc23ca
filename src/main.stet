// The kiln command. Only this module, trace_input and printing read files or print.
import cli
import io
import system
import ./bench
import ./blocks { Block }
import ./dropout { MaxGap }
import ./jumping { Simulator }
import ./listing { Listing }
import ./model { Kiln }
import ./model_rows
import ./outcome { Outcome }
import ./printing { print }
import ./problem { Problem }
import ./schedule { Schedule }
import ./schedule_file
import ./summary
import ./trace_input { BadLine }
import ./units { TickLength }

// Simulates a kiln's ramp and soak schedule, with holdback.
data Options {
  tick: Duration = 1s,  // the time from one setpoint to the next
  command: Command,
}
  where 1s <= tick <= 24h and tick.round_down(1s) == tick,
    "--tick has to be whole seconds, from 1s to 24h"

type Command =
  | run(schedule: cli.File, trace: cli.FileOrDash, Run)  // run a schedule against a measured trace
  | model(schedule: cli.File, Kiln)  // print the trace of a simple kiln that follows a schedule
  // time the jumping and ticking simulators
  | bench(schedule: cli.File, trace: cli.FileOrDash, Bench)

type GapTime = Duration
  where 1s <= it <= 10_000_000_000s and it.round_down(1s) == it,
    "has to be whole seconds, from 1s to 10000000000s"

const default_max_gap = 15m

data Run {
  summary: Bool,                       // leave out the setpoint of each tick
  max_gap: GapTime = default_max_gap,  // a longer time between two readings is a dropout
}

data Bench {
  max_gap: GapTime = default_max_gap,  // a longer time between two readings is a dropout
}

Run is cli.Cli { summary as "-s --summary", max_gap as "--max-gap TIME" }
Bench is cli.Cli { max_gap as "--max-gap TIME" }
Options is cli.Cli { tick as "--tick TIME", command as "COMMAND" }

table Cause   | exit_code: u8 {
  unfinished  | 1
  bad_input   | 2
  lost_output | 3
}

type Failure { cause: Cause, message: Text }

fn unfinished(message: Str) -> Failure { Failure { cause: :unfinished, message } }
fn bad_input(message: Str) -> Failure { Failure { cause: :bad_input, message } }

fn read_schedule(file: cli.File) -> Schedule {
  var parser = schedule_file.Parser(), number = 0
  io.reader(file.path()).each_line(system.no_limit, line => {
    number += 1
    parser.add_line(line)
  }) catch e {
    fail match e {
      Problem(problem) => bad_input("{file.text()}:{number}: {problem.message}")
      io.Error(error) => bad_input(error.unquoted())
    }
  }

  if parser.schedule.segments.is_empty() {
    fail bad_input("{file.text()}: the schedule has no segments")
  }

  parser.schedule
}

// These are small enough for a piece to stay in a core's cache.
const trace_piece_bytes = 1 << 18
const ticks_per_piece = 8192
const model_ticks_per_piece = 16384

// The simulator, and the blocks that it has had if the listing will need them.
type Simulation { simulator: Simulator, keeps_blocks: Bool, trace: List<Block> = [] }
  claim blocks.are_a_trace(@trace)
  claim if @keeps_blocks { blocks.log_of(@trace) == @simulator.log() } else { @trace.is_empty() }

fn Simulation.add(edit self, take block: Block) {
  claim @simulator.log() == (old self).simulator.log() + block.log

  @simulator.add(block)
  if @keeps_blocks { @trace.push(block) }
}

// Simulates the firing as it reads the trace. Only if it's asked to does it keep the trace and the
// firing's pauses, which the listing needs.
fn simulate_trace(
  take schedule: Schedule,
  log: cli.FileOrDash,
  tick: TickLength,
  max_gap: MaxGap,
  keeps_all: Bool,
) -> (Outcome, List<Block>) {
  claim if succeeds { blocks.are_a_trace(result.1) }
  claim if succeeds {
    firing = result.0.firing
    firing.schedule == schedule and firing.tick == tick and firing.max_gap == max_gap
  }

  claim if succeeds and keeps_all {
    result.0.firing.has_pauses and result.0.firing.log == blocks.log_of(result.1)
  }

  (Simulation { simulator, trace, .. }, tail) = trace_input.fold(
    log.path(),
    trace_piece_bytes,
    max_gap,
    Simulation {
      simulator: Simulator(schedule, tick, max_gap, keeps_all),
      keeps_blocks: keeps_all,
    },
    (edit simulation, take block) => simulation.add(block),
  ) catch e {
    fail match e {
      BadLine(line) => bad_input("{log.text()}:{line.number}: {line.problem.message}")
      io.Error(error) => bad_input(error.unquoted())
    }
  }

  if tail.cut_line is some(number) {
    notice = "{log.text()}:{number}: the last row has no newline, "
      + "so it may be cut short, and is left out"
    Log.line("kiln: {system.unquoted_line(notice)}")
  }

  (Outcome(simulator.finish(), tail.outage), trace)
}

fn run(take schedule: Schedule, log: cli.FileOrDash, tick: TickLength, options: Run) {
  // It only succeeds if a firing of this schedule, with these options, has finished.
  claim if succeeds {
    last simulate_trace returned (found, _)
      and found.firing.is_finished()
      and found.firing.schedule == schedule
      and found.firing.tick == tick
      and found.firing.max_gap == options.max_gap.seconds()
  }

  // Nothing is printed until all of the trace has been checked.
  has_listing = not options.summary
  (outcome, trace) = simulate_trace(schedule, log, tick, options.max_gap.seconds(), has_listing)
  if has_listing { print_listing(Listing(outcome.firing, trace)) }
  print(summary.text(outcome))
  fail_if_unfinished(outcome)
}

fn fail_if_unfinished(outcome: Outcome) {
  claim succeeds == outcome.firing.is_finished()

  if outcome.stop is some(stop) { fail unfinished(stop.error_text()) }
}

fn print_listing(take rows: Listing) {
  print(listing.header)
  _ = printing.print_pieces(
    rows,
    (edit rest) => rest.next_piece(ticks_per_piece),
    (piece, edit out) => piece.write(edit out),
  )
  print("\n")
}

fn print_comparison(schedule: Schedule, log: cli.FileOrDash, tick: TickLength, options: Bench) {
  (outcome, trace) = simulate_trace(schedule, log, tick, options.max_gap.seconds(), true)
  print(bench.compare(schedule, trace, tick, outcome.firing.max_gap))
  fail_if_unfinished(outcome)
}

fn print_model_trace(schedule: Schedule, kiln: Kiln, tick: TickLength) {
  print(model_rows.header)
  fire = printing.print_pieces(
    kiln.light(tick),
    (edit fire) => fire.next_piece(schedule, model_ticks_per_piece),
    (piece, edit out) => model_rows.write(piece, tick, edit out),
  )
  if fire.stall is some(stall) { fail unfinished(stall.error_text()) }
}

fn main() -> u8 {
  // No command succeeds if a trace has left its firing unfinished.
  claim if result == 0 {
    every simulate_trace returned found { found.0.firing.is_finished() }
  }

  options = cli.read<Options>("kiln") catch e { return cli.report(e) }
  tick = options.tick.seconds()
  match options.command {
    :run(plan, log, choices) => run(read_schedule(plan), log, tick, choices)
    :model(plan, kiln) => print_model_trace(read_schedule(plan), kiln, tick)
    :bench(plan, log, choices) => print_comparison(read_schedule(plan), log, tick, choices)
  } catch e {
    failure = match e {
      Failure(failure) => failure
      io.Error(error) => Failure {
        cause: :lost_output,
        message: "the output is incomplete: {error.unquoted()}",
      }
    }

    return io.report(failure.cause.exit_code, "kiln: {system.unquoted_line(failure.message)}")
  }

  0
}
