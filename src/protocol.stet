// Parses the line that begins a request.
import ./access { Role }
import ./hours { Hour }
import ./iblt { TableSize }
import ./rejection { Rejection }

const max_range_hours = 31 * 24

pub type Request =
  | sign_in(role: Role, token: Text)
  | table(system: Text, hour: Hour, size: TableSize)
  | report(Hour)
  | overview(first: Hour, last: Hour)
  | reconcile(first: Hour, last: Hour)
  | sent(system: Text, first: Hour, last: Hour)
  | quit

pub fn parse(line: [u8]) -> Request {
  text = line.utf8() else fail Rejection.command
  match text.words().list() {
    ["SYSTEM", token] => :sign_in(:system, token)
    ["AUDITOR", token] => :sign_in(:auditor, token)
    ["TABLE", system, hour, size] => :table(system, parse_hour(hour), parse_size(size))
    ["REPORT", hour] => :report(parse_hour(hour))
    ["OVERVIEW", first, last] => {
      (from, to) = parse_range(first, last)
      :overview(from, to)
    }
    ["RECONCILE", first, last] => {
      (from, to) = parse_range(first, last)
      :reconcile(from, to)
    }
    ["SENT", system, first, last] => {
      (from, to) = parse_range(first, last)
      :sent(system, from, to)
    }
    ["QUIT"] => :quit
    else => fail Rejection.command
  }
}

fn parse_range(first_word: Str, last_word: Str) -> (Hour, Hour) {
  (first, last) = (parse_hour(first_word), parse_hour(last_word))
  if not (0 <= Int(last) - Int(first) < max_range_hours) { fail Rejection.range }
  (first, last)
}

fn parse_hour(word: Str) -> Hour { hours.parse(word) else fail Rejection.hour }

fn parse_size(word: Str) -> TableSize {
  TableSize.of(word.parse_digits(10) else fail Rejection.size) else fail Rejection.size
}
