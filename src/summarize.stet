// The sender's side: turns a list of identifiers into the request that uploads their table.
import io
import streams
import system { no_limit }
import server/config
import ./chain { SystemName }
import ./hours { Hour }
import ./iblt { Table, TableSize }
import ./ids { Id }

const byte_order_mark = "\u{FEFF}"

pub type EntryCount = Int where it >= 0, "must be a whole number, 0 or more"

type Summary { entries: Set<Id>, table: Table }
  // The table is of just these entries, each of them once.
  claim iblt.are_cells_of(@table.cells, @entries.keys())

// Whether there are this many entries, and a report on the table would show that after `entries=`.
spec fn Summary.has_exactly(self, count: Int) -> Bool {
  @entries.size == count and @table.entry_sum() is some(sum) and iblt.count_of(sum) == count
}

// Returns false for a repeat, which is left out.
fn Summary.add(edit self, id: Id) -> Bool {
  claim result == not (old @entries).has(id)
  claim every other: Id {
    @entries.has(other) == (other == id or (old @entries).has(other))
  }

  is_new = @entries.add(id)
  if is_new { @table.add(id) }
  is_new
}

// Whether the request ends with the table of what was read, and the sender's count allows that.
pub spec fn may_print(request: [u8], expected: EntryCount?) -> Bool {
  last read_summary returned summary
    and request.ends_with(summary.table.encode())
    and (expected == 0 or any cell in summary.table.cells { cell != iblt.empty_cell })
    and if expected is some(count) { summary.has_exactly(count) } else { true }
}

// Writes the request for the identifiers on standard input to standard output.
pub fn run(system: SystemName, hour: Hour, size: TableSize, expected: EntryCount?) {
  claim before io.write_stdout(request) { may_print(request, expected) }

  // A list of the right length isn't refused, and nor is one with no count, unless it's empty.
  claim after read_summary(_, _) returned summary {
    if summary.entries.size == expected or (expected is none and summary.entries.size > 0) {
      io.write_stdout called
    }
  }

  summary = read_summary(hour, size)
  check_count(summary.entries.size, expected)
  proof iblt.counts_entries(summary.table, summary.entries.keys())
  io.write_stdout(concat(["TABLE {system} {hour.text()} {size}\n", summary.table.encode()]))
}

fn check_count(found: Int, expected: EntryCount?) {
  if expected is some(count) {
    if found != count {
      fail config.exit_error(1, "expected {count} identifiers, but read {found}")
    }
  } else if found == 0 {
    fail config.exit_error(1, "read no identifiers; if the hour had no entries, give --entries 0")
  }
}

// Reads an identifier from each line of standard input.
fn read_summary(hour: Hour, size: TableSize) -> Summary {
  claim if succeeds {
    every id: Id {
      result.entries.has(id) == any parse_line(_, _) returned parsed { parsed == id }
    }
  }

  var summary = Summary { entries: Set(), table: Table.empty(hour, size) }
  var lines = streams.LineReader.new(no_limit), repeats = 0
  while lines.next(io.read_stdin_chunk) {
    whole = lines.line_with_ending()
    line = if lines.number == 1 { whole.strip_prefix(byte_order_mark) else whole } else { whole }
    id = parse_line(line, lines.number) else continue
    if not summary.add(id) { repeats += 1 }
  }

  if repeats > 0 { Log.line("repeated identifiers left out: {repeats}") }
  summary
}

// Takes a line with its ending, and returns none if it's blank.
fn parse_line(line: [u8], number: Int) -> Id? {
  // Only its line break shows that an identifier is whole, and no line but a blank one is skipped.
  claim if succeeds {
    match result {
      some(id) => line == id.bytes + ['\n'] or line == id.bytes + ['\r', '\n']
      none => line.is_empty() or line == ['\n'] or line == ['\r', '\n']
    }
  }

  text = without_suffix(without_suffix(line, "\n"), "\r")
  has_line_break = line.ends_with("\n")
  if line.is_empty() or (has_line_break and text.is_empty()) { return none }

  // The order of these two refusals matters. A last line with both faults has to be reported as not
  // being an identifier, so that a bad line gets the same message wherever it is.
  id = id_from(text) else fail config.exit_error(1, "line {number} isn't an identifier")
  if not has_line_break {
    fail config.exit_error(1, "the last line has no line break, so the export may have been cut")
  }

  id
}

fn without_suffix(bytes: [u8], suffix: [u8]) -> [u8] { bytes.strip_suffix(suffix) else bytes }

fn id_from(bytes: [u8]) -> Id? { Id.of(try bytes.utf8()) }
