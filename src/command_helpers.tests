// The setup for tests that run the real main on a simulated machine.
import tasks
import server/scenarios { CommandResult, HostProcess, run_command, write_file }
import ./filter_helpers { example_table }
import ./main

pub const table_for_2026 = """
  zone eastern -05:00
  change eastern 2026-03-08T07:00:00Z -04:00
  change eastern 2026-11-01T06:00:00Z -05:00
  host web1 eastern
  host db1 eastern fast 90s
  host gate UTC

  """

pub const eastern_names = "abbreviation EDT -04:00\nabbreviation EST -05:00\n"

pub const merge_table = example_table + "host utc1 UTC\n"

// The machine has the example table as "clocks", a table with a mistake, and a log of one line.
pub fn with_tool(scene: fn()) {
  files: [(Str, [u8]); 3] = [
    ("clocks", example_table),
    ("broken", "zone z +01:00\nhost a y\n"),
    ("log", "2026-11-01 01:30:00-05:00 a\n"),
  ]
  scenarios.run(main.main, autostart: false, files: files, scene)
}

pub fn expect_output(arguments: Str, input: Str, expected: Str) {
  expect run_command("clocks {arguments}", input: input) == CommandResult { stdout: expected }
}

// Each case is a line's timestamp, what it should become, and the rest of the line.
pub fn expect_lines(arguments: Str, cases: [(Str, Str, Str)]) {
  expect_output(
    arguments,
    cases.map(((before, _, rest)) => "{before} {rest}\n").join(""),
    cases.map(((_, after, rest)) => "{after} {rest}\n").join(""),
  )
}

// Each case is a whole line, and what it should become.
pub fn expect_whole_lines(arguments: Str, cases: [(Str, Str)]) {
  expect_output(
    arguments,
    cases.map(((before, _)) => "{before}\n").join(""),
    cases.map(((_, after)) => "{after}\n").join(""),
  )
}

pub fn expect_refusal(arguments: Str, message: Str) {
  expect run_command(arguments) == CommandResult { exit_code: 2, stderr: "oneclock: {message}\n" }
}

pub fn write_lines(name: Str, lines: [Str]) { write_file(name, lines.join("\n") + "\n") }

// Returns all that the process has written once this much more time has passed.
pub fn output_after(process: HostProcess, pause: Duration) -> Text {
  _ = tasks.sleep(pause)
  process.stdout()
}

// How many bytes a pipe delivers at once.
pub type PieceSize = Int where 1 <= it <= 60

// Lines for generated logs. They depend on each other for their years and hours, and some are never
// converted.
pub table Sample | text: Str {
  first_hour     | "2026-11-01 01:50:00 web1 a"
  second_hour    | "2026-11-01 01:10:00.50 web1 b\r"
  yearless       | "Nov  1 01:10:00.5 web1 c"
  late           | "Nov  1 01:51:30 db1 d"
  zoned          | "2026-11-01T06:10:00.05Z web1 e"
  fine           | "2026-11-01T06:10:00.5004Z web1 g"
  stranger       | "2026-11-01 01:00:00 stranger f"
  trace          | "  at main"
  blank          | ""
}

pub data SampleLog { lines: List<Sample>, is_cut: Bool } where lines.size <= 12
pub type SampleLogs = List<SampleLog> where 1 <= it.size <= 4
pub type Lookahead = Int where 0 <= it <= 3

pub fn SampleLog.text(self) -> Text {
  whole = @lines.map(line => "{line.text}\n").join("")
  if @is_cut { whole.trim_suffix("\n") } else { whole }
}
