// oneclock [FILE]
import cli
import io
import system
import ./filter

// Rewrites the timestamps of a log into one zone and format.
data Options {
  file: cli.FileOrDash?,  // the log, which is standard input by default
}

Options is cli.Cli { file as "FILE" }

table Problem | exit_code: u8 {
  unreadable  | 2
  output_lost | 3
}

type Failure { problem: Problem, message: Text }

fn write(output: [u8]) {
  io.write_stdout(output) catch e {
    fail Failure { problem: :output_lost, message: "the output is incomplete: {e}" }
  }
}

// Passes the input through a chunk at a time. Lines keep their endings, and the last may have none.
fn pump(take reader: io.Reader) {
  var partial = List<u8>()
  while reader.next() is some(chunk) {
    var output = List<u8>(), rest = chunk[..]
    while rest.find('\n') is some(end) {
      partial.extend(rest[..=end])
      output.extend(filter.convert(replace(edit partial, [])))
      rest = rest[end + 1..]
    }

    partial.extend(rest)
    write(output)
  }

  write(filter.convert(partial))
}

fn run(options: Options) {
  pump(io.reader_or_stdin(options.file?.path())) catch io.Error(e) {
    fail Failure { problem: :unreadable, message: "{e}" }
  }
}

fn main() -> u8 {
  options = cli.read<Options>("oneclock") catch e { return cli.report(e) }
  run(options) catch e {
    return io.report(e.problem.exit_code, "oneclock: {system.unquoted_line(e.message)}")
  }

  0
}
