// The sender's side: turns a list of identifiers into the request that uploads their table.
import io
import server/config
import ./chain { SystemName }
import ./hours { Hour }
import ./iblt { Table, TableSize }
import ./ids { Id }

type Summary { entries: Set<Id>, table: Table }
  // The table is of just these entries, each of them once.
  claim iblt.summarize(@table.cells, @entries.keys())

// Returns false for a repeat, which is left out.
fn Summary.add(edit self, id: Id) -> Bool {
  claim result == not (old @entries).has(id)
  claim every other: Id {
    @entries.has(other) == (other == id or (old @entries).has(other))
  }

  is_new = @entries.add(id)
  if is_new { @table.add(id) }
  is_new
}

// Reads an identifier from each line of standard input, and writes the request to standard output.
pub fn run(system: SystemName, hour: Hour, size: TableSize) {
  var summary = Summary { entries: Set(), table: Table.empty(hour, size) }
  var line_number = 0, repeats = 0
  io.each_stdin_line(line => {
    line_number += 1
    if line.is_empty() { return }
    id = parse_id(line) else fail config.exit_error(1, "line {line_number} isn't an identifier")
    if not summary.add(id) { repeats += 1 }
  })

  if repeats > 0 { Log.line("repeated identifiers left out: {repeats}") }

  io.write_stdout(concat(["TABLE {system} {hour.text()} {size}\n", summary.table.encode()]))
}

fn parse_id(line: [u8]) -> Id? { Id.of(try line.utf8()) }
