// oneclock [OPTIONS] TABLE [FILE]
import cli
import io
import system
import time
import ./clocks { InvalidTable, Table }
import ./filter { Filter, Settings }
import ./progress { Jitter }
import ./waiting { Patience }
import ./years { Hints }

// Rewrites the timestamps of a log into one zone and format.
data Options {
  table_file: cli.File,       // the zone changes, and each host's zone and clock error
  file: cli.FileOrDash?,      // the log, which is standard input by default
  to: Text = "UTC",           // the zone to write: one from the table, or an offset such as +01:00
  host: Text?,                // the host that wrote every line, for a log that doesn't name it
  year: time.Year?,           // the year in which the log starts, if no line says
  lookahead: Size = 100_000,  // how many more lines a doubtful line waits for
  jitter: Jitter = 5m,        // how far out of order one host's lines may be
}

Options is cli.Cli {
  table_file as "TABLE",
  file as "FILE",
  to as "--to ZONE",
  host as "--host NAME",
  year as "--year YEAR"
}

table Problem | exit_code: u8 {
  bad_setup   | 2
  unreadable  | 2
  output_lost | 3
}

type Failure { problem: Problem, message: Text }

fn write(output: [u8]) {
  io.write_stdout(output) catch e {
    fail Failure { problem: :output_lost, message: "the output is incomplete: {e}" }
  }
}

// Appends the lines that are ready to go out.
fn drain(edit filter: Filter, edit output: List<u8>) {
  while filter.next() is some(line) { output.extend(line) }
}

// Passes the input through a chunk at a time. Lines keep their endings, and the last may have none.
fn pump(take reader: io.Reader, take filter: Filter) {
  var partial = List<u8>(), output = List<u8>()
  while reader.next() is some(chunk) {
    var rest = chunk[..]
    while rest.find('\n') is some(end) {
      partial.extend(rest[..=end])
      filter.add(replace(edit partial, []))
      drain(edit filter, edit output)
      rest = rest[end + 1..]
    }

    partial.extend(rest)
    write(replace(edit output, []))
  }

  if not partial.is_empty() { filter.add(partial) }
  filter.close()
  drain(edit filter, edit output)
  write(output)
}

fn bad_setup(take message: Text) -> Failure { Failure { problem: :bad_setup, message } }

fn read_settings(options: Options) -> Settings {
  clocks = Table.parse(io.read_text(options.table_file.path())) catch InvalidTable(e) {
    fail bad_setup("{options.table_file}:{e.line_number}: {e.mistake.message}")
  }

  output_zone = clocks.zone_named(options.to)
    else fail bad_setup("--to: {options.to} is neither an offset nor a zone in the table")
  only_host = options.host.map(name => name.bytes.lower_ascii())
  if only_host is some(name) and clocks.clock_of(name) is none {
    fail bad_setup("--host: {name.utf8_lossy()} isn't in the table")
  }

  patience = Patience { lines: options.lookahead }
  hints = Hints { first_year: options.year, today: time.date(Clock.now()) }
  Settings { clocks, output_zone, only_host, patience, jitter: options.jitter, hints }
}

fn run(options: Options) {
  {
    filter = Filter.new(read_settings(options))
    pump(io.reader_or_stdin(options.file?.path()), filter)
  } catch io.Error(e) {
    fail Failure { problem: :unreadable, message: "{e}" }
  }
}

fn main() -> u8 {
  options = cli.read<Options>("oneclock") catch e { return cli.report(e) }
  run(options) catch e {
    return io.report(e.problem.exit_code, "oneclock: {system.unquoted_line(e.message)}")
  }

  0
}
