// oneclock [OPTIONS] TABLE [FILE]
import cli
import io
import sockets
import system
import time
import ./clocks { InvalidTable, Table, host_key }
import ./filter { Filter, Settings }
import ./progress { Jitter }
import ./stream { OutputLost }
import ./waiting { Patience, Wait }
import ./years { Hints }

// Rewrites the timestamps of a log into one zone and format.
data Options {
  table_file: cli.File,       // the zone changes, and each host's zone and clock error
  file: cli.FileOrDash?,      // the log, which is standard input by default
  to: Text = "UTC",           // the zone to write: one from the table, or an offset such as +01:00
  host: Text?,                // the host that wrote every line, for a log that doesn't name it
  year: time.Year?,           // the year in which the log starts, if no line says
  lookahead: Size = 100_000,  // how many more lines a doubtful line waits for
  wait: Wait = 2s,            // how long a doubtful line waits, when the input is a pipe
  jitter: Jitter = 5m,        // how far out of order one host's lines may be
}

Options is cli.Cli {
  table_file as "TABLE",
  file as "FILE",
  to as "--to ZONE",
  host as "--host NAME",
  year as "--year YEAR"
}

type BadSetup { message: Text }

fn read_settings(options: Options) -> Settings {
  clocks = Table.parse(io.read_text(options.table_file.path())) catch InvalidTable(e) {
    fail BadSetup { message: "{options.table_file}:{e.line_number}: {e.mistake.message}" }
  }

  output_zone = clocks.zone_named(options.to) else fail BadSetup {
    message: "--to: {options.to} is neither an offset nor a zone in the table",
  }

  only_host = options.host.map(name => host_key(name))
  if only_host is some(name) and clocks.clock_of(name) is none {
    fail BadSetup { message: "--host: {name.utf8_lossy()} isn't in the table" }
  }

  patience = Patience { lines: options.lookahead, time: options.wait }
  hints = Hints { first_year: options.year, today: time.date(Clock.now()) }
  Settings { clocks, output_zone, only_host, patience, jitter: options.jitter, hints }
}

fn run(options: Options) {
  filter = Filter.new(read_settings(options))
  stream.pump(io.reader_or_stdin(options.file?.path()), filter)
}

fn run_and_report(options: Options) -> u8 {
  // The output is the pump's alone, and success means that it ran to its end.
  claim never uses Stdout except [stream.pump]
  claim stream.pump.calls.size <= 1
  claim if result == 0 { stream.pump returned _ }

  run(options) catch failure {
    return match failure {
      BadSetup(e) => io.report(2, "oneclock: {system.unquoted_line(e.message)}")
      io.Error(e) => io.report(2, "oneclock: {e}")
      // This is what `| head` does to any filter.
      OutputLost(e) if e.cause.reason is :closed => 141
      OutputLost(e) => io.report(3, "oneclock: the output is incomplete: {e.cause}")
    }
  }

  0
}

fn main() -> u8 {
  options = cli.read<Options>("oneclock") catch e { return cli.report(e) }

  // A signal ends the input, so that the lines which are waiting still go out.
  (exit_code, received) =
    sockets.until_signal([:int, :term, :hup], 5s, () => run_and_report(options))
  if received is some(signal) { Signals.exit_with_signal(signal) }
  exit_code
}
