// The sender's side: turns a list of identifiers into the request that uploads their table.
import io
import server/config
import ./chain { SystemName }
import ./hours { Hour }
import ./iblt { Table, TableSize }
import ./ids { Id }

// Reads an identifier from each line of standard input, and writes the request to standard output.
pub fn run(system: SystemName, hour: Hour, size: TableSize) {
  var seen = Set<Id>(), table = Table.empty(hour, size), line_number = 0, repeats = 0
  io.each_stdin_line(line => {
    line_number += 1
    if line.is_empty() { return }
    id = parse_id(line) else fail config.exit_error(1, "line {line_number} isn't an identifier")
    if seen.add(id) { table.add(id) } else { repeats += 1 }
  })

  if repeats > 0 { Log.line("repeated identifiers left out: {repeats}") }

  io.write_stdout(concat(["TABLE {system} {hour.text()} {size}\n", table.encode()]))
}

fn parse_id(line: [u8]) -> Id? { Id.of(try line.utf8()) }
