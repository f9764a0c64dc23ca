// The kiln command. Only this module, trace_input and printing read files or print.
import cli
import io
import system
import ./bench
import ./blocks { Block }
import ./dropout { MaxGap }
import ./firing { Firing }
import ./jumping { Simulator }
import ./listing { Listing }
import ./model { Kiln }
import ./model_rows
import ./printing { print }
import ./problem { Problem }
import ./schedule { Schedule }
import ./schedule_file
import ./summary
import ./trace_file { Outage }
import ./trace_input { BadLine }
import ./units { TickLength }

// Simulates a kiln's ramp and soak schedule, with holdback.
data Options {
  tick: Duration = 1s,  // the time from one setpoint to the next
  command: Command,
}
  where 1s <= tick <= 24h and tick.round_down(1s) == tick,
    "--tick has to be whole seconds, from 1s to 24h"

type Command =
  | run(schedule: cli.File, trace: cli.FileOrDash, Run)  // run a schedule against a measured trace
  | model(schedule: cli.File, Kiln)  // print the trace of a simple kiln that follows a schedule
  // time the jumping and ticking simulators
  | bench(schedule: cli.File, trace: cli.FileOrDash, Bench)

type GapTime = Duration
  where 1s <= it <= 10_000_000_000s and it.round_down(1s) == it,
    "has to be whole seconds, from 1s to 10000000000s"

const default_max_gap = 15m

data Run {
  summary: Bool,                       // leave out the setpoint of each tick
  max_gap: GapTime = default_max_gap,  // a longer time between two readings is a dropout
}

data Bench {
  max_gap: GapTime = default_max_gap,  // a longer time between two readings is a dropout
}

Run is cli.Cli { summary as "-s --summary", max_gap as "--max-gap TIME" }
Bench is cli.Cli { max_gap as "--max-gap TIME" }
Options is cli.Cli { tick as "--tick TIME", command as "COMMAND" }

table Cause   | exit_code: u8 {
  unfinished  | 1
  bad_input   | 2
  lost_output | 3
}

type Failure { cause: Cause, message: Text }

fn bad_input(message: Str) -> Failure { Failure { cause: :bad_input, message } }

fn read_schedule(file: cli.File) -> Schedule {
  var parser = schedule_file.Parser(), number = 0
  io.reader(file.path()).each_line(system.no_limit, line => {
    number += 1
    parser.add_line(line)
  }) catch e {
    fail match e {
      Problem(problem) => bad_input("{file.text()}:{number}: {problem.message}")
      io.Error(error) => bad_input(error.unquoted())
    }
  }

  if parser.schedule.segments.is_empty() {
    fail bad_input("{file.text()}: the schedule has no segments")
  }

  parser.schedule
}

// These are small enough for a piece to stay in a core's cache.
const trace_piece_bytes = 1 << 18
const ticks_per_piece = 8192
const model_ticks_per_piece = 16384

// The simulator, and the blocks that it has had if the listing will need them.
type Reading { simulator: Simulator, keeps_blocks: Bool, trace: List<Block> = [] }
  claim blocks.are_a_trace(@trace)
  claim if @keeps_blocks { blocks.log_of(@trace) == @simulator.log() } else { @trace.is_empty() }

fn Reading.add(edit self, take block: Block) {
  claim @simulator.log() == (old self).simulator.log() + block.log

  @simulator.add(block)
  if @keeps_blocks { @trace.push(block) }
}

// Simulates the firing as it reads the trace. Only if it's asked to does it keep the trace and the
// firing's pauses, which the listing needs. It also returns any outage that the trace ends with.
fn simulate_trace(
  take schedule: Schedule,
  log: cli.FileOrDash,
  tick: TickLength,
  max_gap: MaxGap,
  keeps_all: Bool,
) -> (Frozen<Firing>, List<Block>, Outage?) {
  claim if succeeds { blocks.are_a_trace(result.1) }
  claim if succeeds {
    result.0.schedule == schedule and result.0.tick == tick and result.0.max_gap == max_gap
  }

  claim if succeeds and keeps_all {
    result.0.has_pauses and result.0.log == blocks.log_of(result.1)
  }

  (Reading { simulator, trace, .. }, tail) = trace_input.fold(
    log.path(),
    trace_piece_bytes,
    max_gap,
    Reading { simulator: Simulator(schedule, tick, max_gap, keeps_all), keeps_blocks: keeps_all },
    (edit reading, take block) => reading.add(block),
  ) catch e {
    fail match e {
      BadLine(line) => bad_input("{log.text()}:{line.number}: {line.problem.message}")
      io.Error(error) => bad_input(error.unquoted())
    }
  }

  if tail.cut_line is some(number) {
    notice = "{log.text()}:{number}: the last row has no newline, "
      + "so it may be cut short, and is left out"
    Log.line("kiln: {system.unquoted_line(notice)}")
  }

  (Frozen.of(simulator.finish()), trace, tail.outage)
}

fn run(take schedule: Schedule, log: cli.FileOrDash, tick: TickLength, options: Run) {
  // It only succeeds if a firing of this schedule, with these options, has finished.
  claim if succeeds {
    last simulate_trace returned (found, _, _)
      and found.is_finished()
      and found.schedule == schedule
      and found.tick == tick
      and found.max_gap == options.max_gap.seconds()
  }

  // Nothing is printed until all of the trace has been checked.
  has_listing = not options.summary
  (firing, trace, outage) =
    simulate_trace(schedule, log, tick, options.max_gap.seconds(), has_listing)
  if has_listing { print_listing(Listing(firing, trace)) }
  print(summary.text(firing, outage))
  fail_if_unfinished(firing, outage)
}

fn fail_if_unfinished(firing: Firing, outage: Outage?) {
  claim succeeds == firing.is_finished()

  if not firing.is_finished() {
    fail Failure { cause: :unfinished, message: why_unfinished(firing, outage) }
  }
}

fn why_unfinished(firing: Firing, outage: Outage?) -> Text {
  segment = firing.schedule.segments[firing.times.size - 1]
  if firing.times[firing.times.size - 1].ending is :gave_up {
    limit = segment.limit else panic("only a segment with a limit gives up")
    return summary.why_gave_up(firing.times.size, limit)
  }

  wait = if segment.is_full() { "a full ramp" } else { "holdback" }
  fault = match summary.lack(firing, outage) {
    :dropout(gap) => "a gap of {units.duration_text(gap.after - gap.before)} during {wait}"
    :outage(lost) =>
      "only lost temperatures for its last {units.duration_text(lost.last_row - lost.last_good)}"
    :ended => return "the trace ended before the firing did"
  }

  "the trace has {fault}; "
    + "to trust a reading for longer than {units.duration_text(firing.max_gap)}, raise --max-gap"
}

fn print_listing(take rows: Listing) {
  print(listing.header)
  _ = printing.print_pieces(
    rows,
    (edit rest) => rest.next_piece(ticks_per_piece),
    (piece, edit out) => piece.write(edit out),
  )
  print("\n")
}

fn print_comparison(schedule: Schedule, log: cli.FileOrDash, tick: TickLength, options: Bench) {
  (firing, trace, outage) = simulate_trace(schedule, log, tick, options.max_gap.seconds(), true)
  print(bench.compare(schedule, trace, tick, firing.max_gap))
  fail_if_unfinished(firing, outage)
}

fn print_model_trace(schedule: Schedule, kiln: Kiln, tick: TickLength) {
  print(model_rows.header)
  fire = printing.print_pieces(
    kiln.light(tick),
    (edit fire) => fire.next_piece(schedule, model_ticks_per_piece),
    (piece, edit out) => model_rows.write(piece, tick, edit out),
  )
  if fire.stall is some(reason) { fail Failure { cause: :unfinished, message: reason.text() } }
}

fn main() -> u8 {
  // No command succeeds if a trace has left its firing unfinished.
  claim if result == 0 {
    every simulate_trace returned found { found.0.is_finished() }
  }

  options = cli.read<Options>("kiln") catch e { return cli.report(e) }
  tick = options.tick.seconds()
  match options.command {
    :run(plan, log, choices) => run(read_schedule(plan), log, tick, choices)
    :model(plan, kiln) => print_model_trace(read_schedule(plan), kiln, tick)
    :bench(plan, log, choices) => print_comparison(read_schedule(plan), log, tick, choices)
  } catch e {
    failure = match e {
      Failure(failure) => failure
      io.Error(error) => Failure {
        cause: :lost_output,
        message: "the output is incomplete: {error.unquoted()}",
      }
    }

    return io.report(failure.cause.exit_code, "kiln: {system.unquoted_line(failure.message)}")
  }

  0
}
