// oneclock [OPTIONS] TABLE [FILE]
// oneclock --merge [OPTIONS] TABLE FILE...
import cli
import io
import sockets
import system
import time
import ./clocks { InvalidTable, Table, host_key }
import ./filter { Filter }
import ./merge { InputLog }
import ./output { OutputLost }
import ./progress { Jitter }
import ./settings { Patience, Settings, Wait }
import ./stream
import ./years { Hints }

// Rewrites the timestamps of a log into one zone and format.
data Options {
  table_file: cli.File,  // the zone changes, and each host's zone and clock error
  arguments: List<Argument>,
  merge: Bool,  // merge the FILEs by time, each with the --host and --year before it
  label: Bool,  // in a merge, start each line with its --host, or else its FILE, and a tab
  to: Text = "UTC",  // the zone to write: one from the table, or an offset such as +01:00
  digits: Digits?,  // pad converted times with zeros to at least N digits after the point
  lookahead: Size = 100_000,  // how many more lines a doubtful line waits for
  wait: Wait = 2s,  // how long a doubtful line waits, when the input is a pipe
  jitter: Jitter = 5m,  // how far out of order one host's lines may be
}
  where merge or arguments.count(each => each is :file(_)) <= 1,
    "too many arguments for TABLE [FILE]: expected at most 2",
    merge or not label, "--label needs --merge",
    not merge or arguments.any(each => each is :file(_)), "--merge needs a FILE",
    not merge or arguments.last() is not some(:host(_)), "--host has no FILE after it",
    not merge or arguments.last() is not some(:year(_)), "--year has no FILE after it",
    arguments.count(each => each is :file(file) and file.text() == "-") <= 1,
    "only one FILE may be -"

type Digits = Int where 1 <= it <= 9

// In a merge, the order of these matters.
type Argument =
  | file(cli.FileOrDash)  // the log, which is standard input by default, or the logs to merge
  | host(Text)            // the host that wrote every line, for a log that doesn't name it
  | year(time.Year)       // the year in which the log starts, if no line says

Options is cli.Cli { table_file as "TABLE", to as "--to ZONE" }
Argument is cli.Cli { file as "FILE", host as "--host NAME", year as "--year YEAR" }

type BadSetup { message: Text }

// Returns the settings for a log that has no --host or --year.
fn read_settings(options: Options) -> Settings {
  clocks = Table.parse(io.read_text(options.table_file.path())) catch InvalidTable(e) {
    fail BadSetup { message: "{options.table_file}:{e.line_number}: {e.mistake.message}" }
  }

  output_zone = clocks.zone_named(options.to) else fail BadSetup {
    message: "--to: {options.to} is neither an offset nor a zone in the table",
  }

  patience = Patience { lines: options.lookahead, time: options.wait }
  hints = Hints { first_year: none, today: time.date(Clock.now()) }
  min_digits = options.digits else 0
  Settings { clocks, output_zone, min_digits, patience, jitter: options.jitter, hints }
}

fn listed_host(name: Str, clocks: Table) -> List<u8> {
  key = host_key(name)
  if clocks.clock_of(key) is none {
    fail BadSetup { message: "--host: {key.utf8_lossy()} isn't in the table" }
  }

  key
}

// With one log, the last --host and the last --year count, wherever they stand.
fn run_alone(arguments: [Argument], take settings: Settings) {
  var file: cli.FileOrDash? = none, host: Text? = none
  for argument in arguments {
    match argument {
      :file(named) => file = named
      :host(name) => host = name
      :year(year) => settings.hints.first_year = year
    }
  }

  if host is some(name) { settings.only_host = listed_host(name, settings.clocks) }
  stream.pump(io.reader_or_stdin(file?.path()), Filter.new(settings))
}

fn open_logs(arguments: [Argument], take settings: Settings, has_labels: Bool) -> List<InputLog> {
  claim if succeeds {
    every log in result { log.is_new() }
  }

  var logs = List<InputLog>(), host: Text? = none
  for argument in arguments {
    match argument {
      :file(file) => {
        label = if has_labels { system.raw_name_bytes("{host else file.text()}\t") } else { [] }
        logs.push(InputLog.new(open_reader(file), Filter.new(settings), label))
      }
      :host(name) => {
        settings.only_host = listed_host(name, settings.clocks)
        host = name
      }
      :year(year) => settings.hints.first_year = year
    }
  }

  logs
}

// A folder can be opened, and would only fail at its first read, once other logs' lines were out.
fn open_reader(file: cli.FileOrDash) -> io.Reader {
  reader = io.reader_or_stdin(file.path())
  if file.path() is some(path) and io.stat(path)?.kind == :folder {
    fail io.error(path, :is_folder)
  }

  reader
}

fn run(options: Options) {
  settings = read_settings(options)
  if options.merge {
    var logs = open_logs(options.arguments, settings, options.label)
    merge.merge(edit logs)
  } else {
    run_alone(options.arguments, settings)
  }
}

fn run_and_report(options: Options) -> u8 {
  // The output is the pump's or the merge's alone, and success means that it ran to its end.
  claim never uses Stdout except [stream.pump, merge.merge]
  claim stream.pump.calls.size + merge.merge.calls.size <= 1
  claim if options.merge { stream.pump never called } else { merge.merge never called }
  claim if result == 0 { stream.pump returned _ or merge.merge returned _ }

  run(options) catch failure {
    return match failure {
      BadSetup(e) => io.report(2, "oneclock: {system.unquoted_line(e.message)}")
      io.Error(e) => io.report(2, "oneclock: {e}")
      // This is what `| head` does to any filter.
      OutputLost(e) if e.cause.reason is :closed => 141
      OutputLost(e) => io.report(3, "oneclock: the output is incomplete: {e.cause}")
    }
  }

  0
}

pub fn main() -> u8 {
  options = cli.read<Options>("oneclock") catch e { return cli.report(e) }

  // A signal ends the input, so that the lines which are waiting still go out. Each log may hold
  // as many as it would alone, so each gets as long.
  grace = 5s * max(options.arguments.count(each => each is :file(_)), 1)
  (exit_code, received) =
    sockets.until_signal([:int, :term, :hup], grace, () => run_and_report(options))
  if received is some(signal) { Signals.exit_with_signal(signal) }
  exit_code
}
