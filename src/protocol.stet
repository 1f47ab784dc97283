// Parses the line that begins a request.
import ./access { Role }
import ./hours { Hour }
import ./iblt { TableSize }
import ./rejection { Rejection }

const max_overview_hours = 31 * 24

pub type Request =
  | sign_in(role: Role, token: Text)
  | table(system: Text, hour: Hour, size: TableSize)
  | report(Hour)
  | overview(first: Hour, last: Hour)
  | quit

pub fn parse(line: [u8]) -> Request {
  text = line.utf8() else fail Rejection.command
  match text.words().list() {
    ["SYSTEM", token] => :sign_in(:system, token)
    ["AUDITOR", token] => :sign_in(:auditor, token)
    ["TABLE", system, hour, size] => :table(system, parse_hour(hour), parse_size(size))
    ["REPORT", hour] => :report(parse_hour(hour))
    ["OVERVIEW", first, last] => overview(parse_hour(first), parse_hour(last))
    ["QUIT"] => :quit
    else => fail Rejection.command
  }
}

fn overview(first: Hour, last: Hour) -> Request {
  if not (0 <= Int(last) - Int(first) < max_overview_hours) { fail Rejection.range }
  :overview(first, last)
}

fn parse_hour(word: Str) -> Hour { hours.parse(word) else fail Rejection.hour }

fn parse_size(word: Str) -> TableSize {
  TableSize.of(word.parse_digits(10) else fail Rejection.size) else fail Rejection.size
}
