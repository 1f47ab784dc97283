// The summarize command, and the exports that it refuses.
import server/scenarios { start_command }
import ../iblt { TableSize }
import ../ids { Id }
import ./harness { ask, in_full, request_line, send_as, table_request, with_server, without_server }

with scenarios

data Exit { exit_code: Int = 0, stdout: List<u8> = [], stderr: Text = "" }

fn run_summarize(options: Str, input: Str, system: Str = "core", hour: Str = "T02") -> Exit {
  process = start_command("summarize --system {system} --hour {in_full(hour)} {options}")
  process.type_text(input)
  process.close_input()
  exit_code = process.wait_for_exit(10s) else panic("summarize ends when its input does")
  Exit { exit_code, stdout: process.stdout_bytes(), stderr: process.stderr() }
}

fn refusal(message: Str) -> Exit { Exit { exit_code: 1, stderr: "error: {message}\n" } }

const no_identifiers = "read no identifiers; if the hour had no entries, give --entries 0"

test "summarize refuses an export with no identifiers, if it has no count" {
  input = each("", "\n\r\n\n")
  without_server(() => { expect run_summarize("", input) == refusal(no_identifiers) })
}

fn wrong_count(expected: Int, found: Int) -> Exit {
  refusal("expected {expected} identifiers, but read {found}")
}

fn printed_table(entries: [Id], size: TableSize = 1_024) -> Exit {
  Exit { stdout: table_request("core", "T02", entries, size) }
}

test "summarize prints an empty table for a count of 0, and the server accepts it" {
  input = each("", "\n\r\n\n")
  with_server(() => {
    request = request_line("TABLE core T02 16") + List.filled(896, u8(0))
    expect run_summarize("--entries 0 --cells 16", input) == Exit { stdout: request }
    expect send_as("core", request) == ["OK"]
  })
}

test "summarize prints the same table with the right count as with none" {
  options = each("", "--entries 3")
  without_server(() => {
    expect run_summarize(options, "a\nb\nc\n") == printed_table(["a", "b", "c"])
  })
}

test "summarize refuses a count that's too low or too high" {
  (input, expected, found) =
    each(("a\n", 0, 1), ("a\nb\nc\n", 2, 3), ("a\nb\nc\n", 4, 3), ("", 3, 0))
  without_server(() => {
    expect run_summarize("--entries {expected}", input) == wrong_count(expected, found)
  })
}

test "summarize doesn't count blank lines or repeats, and tells of repeats even if it refuses" {
  input = "a\r\n\nb\na\n"
  notice = "repeated identifiers left out: 1\n"
  without_server(() => {
    expect run_summarize("--entries 2", input)
      == Exit { ..printed_table(["a", "b"]), stderr: notice }
    expect run_summarize("--entries 3", input)
      == Exit { exit_code: 1, stderr: "{notice}error: expected 3 identifiers, but read 2\n" }
  })
}

test "summarize reports a line that isn't an identifier, whatever the count" {
  options = each("", "--entries 0", "--entries 1", "--entries 2", "--entries 3")
  without_server(() => {
    expect run_summarize(options, "a\nb\nc d\n") == refusal("line 3 isn't an identifier")
  })
}

test "a line of just a space isn't blank" {
  without_server(() => {
    expect run_summarize("", "a\n \nb\n") == refusal("line 2 isn't an identifier")
  })
}

const no_line_break = "the last line has no line break, so the export may have been cut"

test "summarize refuses an export whose last identifier has no line break, whatever the count" {
  last_line = each("JE-1", "JE-103", "JE-103\r", "JE-101")
  options = each("", "--entries 2", "--entries 3", "--entries 4")
  without_server(() => {
    expect run_summarize(options, "JE-101\nJE-102\n{last_line}") == refusal(no_line_break)
  })
}

test "summarize takes LF or CR LF as a line break, and drops a byte order mark" {
  mark = each("", "\u{FEFF}")
  input =
    each("JE-101\nJE-102\nJE-103\n", "JE-101\r\nJE-102\r\nJE-103\r\n", "JE-101\nJE-102\nJE-103\n\n")
  without_server(() => {
    exit = run_summarize("--entries 3", "{mark}{input}")
    expect exit == printed_table(["JE-101", "JE-102", "JE-103"])
    expect exit.stdout.size == 57_378
    expect run_summarize("--entries 0", mark) == printed_table([])
  })
}

test "a last line that isn't an identifier is reported as that, even with no line break" {
  last_line = each("c d", "\r", "\u{FEFF}", "\u{FEFF}c\n", "c\r\r\n")
  without_server(() => {
    expect run_summarize("", "a\n{last_line}") == refusal("line 2 isn't an identifier")
  })
}

// Numbers of several lengths, so that what's left of one can be another.
data ExportLine { number: u16, has_cr: Bool }

test "wherever an export is cut, no table has an entry that it didn't" (lines: [ExportLine; 3]) {
  entries = lines.map(line => Id("{line.number}"))
  export = lines.map(line => "{line.number}{if line.has_cr { "\r" } else { "" }}\n").join("")
  without_server(() => {
    for size in 1..=export.size {
      arrived = export.first_bytes(size)
      exit = run_summarize("--cells 16", arrived)
      if arrived.ends_with("\n") {
        expect exit.stdout
          == printed_table(Set.of(entries[..arrived.count("\n")]).keys(), 16).stdout
      } else {
        expect exit == refusal(no_line_break)
      }
    }
  })
}

// A script passes the empty one if its query for the count printed nothing.
test "summarize takes only a whole number, 0 or more, as a count" {
  count = each("-1", "2.5", "many", "''")
  without_server(() => {
    exit = run_summarize("--entries {count}", "a\n")
    expect exit.exit_code == 2 and exit.stdout.is_empty()
  })
}

test "summarize takes a count of up to 2^63 - 1" {
  without_server(() => {
    expect run_summarize("--entries 9223372036854775807", "a\n") == wrong_count(Int.max_value(), 1)
    exit = run_summarize("--entries 9223372036854775808", "a\n")
    expect exit.exit_code == 2 and exit.stdout.is_empty()
  })
}

test "summarize refuses an export that stopped early, so the whole one can still be sent" {
  with_server(chain: "branch,core", () => {
    for system in ["branch", "core"] {
      for hour in ["T01", "T03"] {
        expect send_as(system, run_summarize("--entries 0", "", system, hour).stdout) == ["OK"]
      }
    }

    lines = List.filled_by(1_000, index => "{index + 1}\n")
    expect send_as("branch", run_summarize("", lines.join(""), "branch").stdout) == ["OK"]

    export = lines.filter(line => line != "7\n")
    expect run_summarize("--entries 999", export[..300].join("")) == wrong_count(999, 300)
    expect ask("REPORT T02") == ["OK 1", "waiting T02 branch>core entries=1000/- cells=1024/-"]

    expect send_as("core", run_summarize("--entries 999", export.join("")).stdout) == ["OK"]
    expect ask("REPORT T02") == [
      "OK 2",
      "differ T02 branch>core entries=1000/999 cells=1024/1024 missing=1 extra=0 delayed=0 pending=0",
      "missing 7 branch>core",
    ]
  })
}
