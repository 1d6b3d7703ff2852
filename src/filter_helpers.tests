// The setup for tests that drive a Filter. command_helpers.tests has it for those that run main.
import time
import ./clocks { Table }
import ./filter { Filter, Sent }
import ./progress { Jitter }
import ./settings { Patience, Settings }
import ./years { Hints }

pub const example_table: Str = embed "../example/clocks.txt"

pub fn moment(text: Str) -> Moment { time.parse(text) else panic("a test's time is valid") }

// `entries` is the table's text. By default, no line waits for others, and today is so far off that
// a guess from it is plainly wrong.
pub fn settings_for(
  entries: Str = example_table,
  to: Str = "UTC",
  host: Str? = none,
  first_year: Int? = none,
  lookahead: Size = 0,
  jitter: Jitter = 5m,
  today: Str = "2050-06-01",
) -> Settings {
  clocks = Table.parse(entries)
  Settings {
    clocks,
    output_zone: clocks.zone_named(to) else panic("a test's zone is valid"),
    only_host: host.map(name => copy name.bytes),
    patience: Patience { lines: lookahead, time: 2s },
    jitter,
    hints: Hints { first_year, today: time.date(moment("{today}T00:00:00Z")) },
  }
}

// Runs the lines through a filter as though they were a file.
pub fn sent_for(input: [List<u8>], given: Settings) -> List<Sent> {
  var filter = Filter.new(given), output = List<Sent>()
  for count, line in input {
    filter.add(line)
    while filter.next() is some(ready) { output.push(ready) }

    // A line waits at most once for its year and once for its hour.
    expect count + 1 - output.size <= 2 * given.patience.lines
  }

  filter.close()
  while filter.next() is some(ready) { output.push(ready) }
  expect output.size == input.size
  output
}

pub fn filtered(input: [Text], given: Settings) -> List<Text> {
  sent_for(input.map(line => copy line.bytes), given).map(sent => sent.rewritten().utf8_lossy())
}

pub fn filtered_line(line: Str, given: Settings) -> Text { filtered([line], given)[0] }
