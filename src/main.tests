// These tests run the real main on a simulated network, disk and clock.
import tasks
import server/scenarios { power_loss, send_sigterm, set_disk_fault, start, start_command, wait }
import ./iblt { table_of }
import ./ids { Id }
import ./scenes/harness {
  ask, in_full, in_short, request_for, request_line, send, send_as, table_request, token, upload,
  with_server, without_server,
}

with scenarios

// ## What's on file

// Branch sends two hours on a connection that stays open.
fn send_branch_hours() {
  expect send("branch", "SYSTEM {token("branch")}\n") == ["OK"]
  expect send("branch", table_request("branch", "T01", ["a", "b", "c"], 1_024)) == ["OK"]
  expect send("branch", table_request("branch", "T01", ["a", "b", "c"], 64)) == ["OK"]
  expect send("branch", table_request("branch", "T03", [], 1_024)) == ["OK"]
}

const branch_hours: List<Text> = [
  "OK 4",
  "sent T01 branch entries=3 total=66d80bfb3a748e50 cells=64,1024",
  "unsent T02 branch",
  "sent T03 branch entries=0 total=0000000000000000 cells=1024",
  "unsent T04 branch",
]

test "SENT gives each hour's count, hash total and sizes, or says that it's unsent" {
  with_server(() => {
    send_branch_hours()
    expect send("branch", request_line("SENT branch T01 T04")) == branch_hours
    expect ask("SENT branch T01 T04") == branch_hours
  })
}

test "SENT shows only the named system's tables, for up to 31 days and for hours to come" {
  with_server(() => {
    send_branch_hours()
    expect send_as("core", table_request("core", "T02", ["JE-109"], 1_024)) == ["OK"]
    sent = "sent T02 core entries=1 total=00e62a7ee5985720 cells=1024"
    expect ask("SENT core T01 T02", caller: "core") == ["OK 2", "unsent T01 core", sent]

    month = List.filled_by(744, at => {
      hour = "2026-03-{(1 + at / 24).zero_pad(2)}T{(at % 24).zero_pad(2)}:00Z"
      if at == 26 { Text(sent) } else { in_short("unsent {hour} core") }
    })

    expect ask("SENT core 2026-03-01T00:00Z 2026-03-31T23:00Z", caller: "core")
      == ["OK 744"] + month
    expect ask("SENT core 2999-01-01T00:00Z 2999-01-01T00:00Z", caller: "core")
      == ["OK 1", "unsent 2999-01-01T00:00Z core"]
  })
}

test "a table that's refused, cut off or repeated changes nothing on file, and nor does a restart" {
  with_server(() => {
    send_branch_hours()
    expect send_as("branch", table_request("branch", "T01", ["a", "b", "x"], 4_096))
      == ["ERR conflict"]
    expect send_as("branch", table_request("branch", "T02", ["d"], 1_024).first_items(512 * 56))
      .is_empty()
    expect send_as("branch", table_request("branch", "T03", [], 1_024)) == ["OK"]
    expect ask("SENT branch T01 T04", caller: "branch") == branch_hours

    power_loss()
    start([])
    expect ask("SENT branch T01 T04", caller: "branch") == branch_hours
  })
}

test "a system may ask only about itself" {
  with_server(() => {
    send_branch_hours()
    for system in ["core", "ledger"] {
      expect ask("SENT branch T01 T04", caller: system) == ["ERR denied"]
    }

    expect ask("SENT vault T01 T04", caller: "core") == ["ERR system"]
  })
}

test "a hash total has 16 digits, even with its top bit set" {
  with_server(() => {
    entries = List.filled_by(100_000, n => Id("{n + 1}"))
    expect send_as("ledger", table_request("ledger", "T05", entries, 65_536)) == ["OK"]
    expect ask("SENT ledger T05 T05")
      == ["OK 1", "sent T05 ledger entries=100000 total=a204fd445be729f1 cells=65536"]
  })
}

test "SENT needs a sign-in, a name in the chain and an overview's range" {
  with_server(() => {
    for system in ["branch", "vault"] {
      expect send("stranger-{system}", request_line("SENT {system} T01 T04")) == ["ERR denied"]
    }

    expect ask("SENT vault T01 T04") == ["ERR system"]
    expect ask("SENT core T04 T01") == ["ERR range"]
    expect ask("SENT core 2026-03-01T00:00Z 2026-04-01T00:00Z") == ["ERR range"]
    expect ask("SENT core T01 today") == ["ERR hour"]
    expect ask("SENT T01 T04") == ["ERR command"]
    expect ask("SENT core 1970-01-01T00:00Z 1970-01-01T00:00Z")[0] == "OK 1"
    expect ask("SENT core 9999-12-01T00:00Z 9999-12-31T23:00Z")[0] == "OK 744"
  })
}

// ## Summarizing an export

data Outcome { exit_code: Int = 0, stdout: List<u8> = [], stderr: Text = "" }

fn run_summarize(options: Str, input: Str, system: Str = "core", hour: Str = "T02") -> Outcome {
  process = start_command("summarize --system {system} --hour {in_full(hour)} {options}")
  process.type_text(input)
  process.close_input()
  exit_code = process.wait_for_exit(10s) else panic("summarize ends when its input does")
  Outcome { exit_code, stdout: process.stdout_bytes(), stderr: process.stderr() }
}

fn refusal(message: Str) -> Outcome { Outcome { exit_code: 1, stderr: "error: {message}\n" } }

const no_identifiers = "read no identifiers; if the hour had no entries, give --entries 0"

test "summarize refuses an export with no identifiers, if it has no count" {
  input = each("", "\n\r\n\n")
  without_server(() => { expect run_summarize("", input) == refusal(no_identifiers) })
}

fn wrong_count(expected: Int, found: Int) -> Outcome {
  refusal("expected {expected} identifiers, but read {found}")
}

fn printed_table(entries: [Id], size: TableSize = 1_024) -> Outcome {
  Outcome { stdout: table_request("core", "T02", entries, size) }
}

test "summarize prints an empty table for a count of 0, and the server accepts it" {
  input = each("", "\n\r\n\n")
  with_server(() => {
    request = request_line("TABLE core T02 16") + List.filled(896, u8(0))
    expect run_summarize("--entries 0 --cells 16", input) == Outcome { stdout: request }
    expect send_as("core", request) == ["OK"]
  })
}

test "summarize prints the same table with the right count as with none" {
  options = each("", "--entries 3")
  without_server(() => {
    expect run_summarize(options, "a\nb\nc\n") == printed_table(["a", "b", "c"])
  })
}

test "summarize refuses a count that's too low or too high" {
  (input, expected, found) =
    each(("a\n", 0, 1), ("a\nb\nc\n", 2, 3), ("a\nb\nc\n", 4, 3), ("", 3, 0))
  without_server(() => {
    expect run_summarize("--entries {expected}", input) == wrong_count(expected, found)
  })
}

test "summarize doesn't count blank lines or repeats, and tells of repeats even if it refuses" {
  input = "a\r\n\nb\na\n"
  notice = "repeated identifiers left out: 1\n"
  without_server(() => {
    expect run_summarize("--entries 2", input)
      == Outcome { ..printed_table(["a", "b"]), stderr: notice }
    expect run_summarize("--entries 3", input)
      == Outcome { exit_code: 1, stderr: "{notice}error: expected 3 identifiers, but read 2\n" }
  })
}

test "summarize reports a line that isn't an identifier, whatever the count" {
  options = each("", "--entries 0", "--entries 1", "--entries 2", "--entries 3")
  without_server(() => {
    expect run_summarize(options, "a\nb\nc d\n") == refusal("line 3 isn't an identifier")
  })
}

const no_line_break = "the last line has no line break, so the export may have been cut"

test "summarize refuses an export whose last identifier has no line break, whatever the count" {
  last_line = each("JE-1", "JE-103", "JE-103\r", "JE-101")
  options = each("", "--entries 2", "--entries 3", "--entries 4")
  without_server(() => {
    expect run_summarize(options, "JE-101\nJE-102\n{last_line}") == refusal(no_line_break)
  })
}

test "summarize takes LF or CR LF as a line break, and drops a byte order mark" {
  mark = each("", "\u{FEFF}")
  input =
    each("JE-101\nJE-102\nJE-103\n", "JE-101\r\nJE-102\r\nJE-103\r\n", "JE-101\nJE-102\nJE-103\n\n")
  without_server(() => {
    outcome = run_summarize("--entries 3", "{mark}{input}")
    expect outcome == printed_table(["JE-101", "JE-102", "JE-103"])
    expect outcome.stdout.size == 57_378
    expect run_summarize("--entries 0", mark) == printed_table([])
  })
}

test "a last line that isn't an identifier is reported as that, even with no line break" {
  last_line = each("c d", "\r", "\u{FEFF}", "\u{FEFF}c\n", "c\r\r\n")
  without_server(() => {
    expect run_summarize("", "a\n{last_line}") == refusal("line 2 isn't an identifier")
  })
}

// Numbers of several lengths, so that what's left of one can be another.
data ExportLine { number: u16, has_cr: Bool }

test "wherever an export is cut, no table has an entry that it didn't" (lines: [ExportLine; 3]) {
  entries = lines.map(line => Id("{line.number}"))
  export = lines.map(line => "{line.number}{if line.has_cr { "\r" } else { "" }}\n").join("")
  without_server(() => {
    for size in 1..=export.size {
      arrived = export.first_bytes(size)
      outcome = run_summarize("--cells 16", arrived)
      if arrived.ends_with("\n") {
        expect outcome.stdout
          == printed_table(Set.of(entries[..arrived.count("\n")]).keys(), 16).stdout
      } else {
        expect outcome == refusal(no_line_break)
      }
    }
  })
}

// A script passes the empty one if its query for the count printed nothing.
test "summarize takes only a whole number, 0 or more, as a count" {
  count = each("-1", "2.5", "many", "''")
  without_server(() => {
    outcome = run_summarize("--entries {count}", "a\n")
    expect outcome.exit_code == 2 and outcome.stdout.is_empty()
  })
}

test "summarize refuses an export that stopped early, so the whole one can still be sent" {
  with_server(chain: "branch,core", () => {
    for system in ["branch", "core"] {
      for hour in ["T01", "T03"] {
        expect send_as(system, run_summarize("--entries 0", "", system, hour).stdout) == ["OK"]
      }
    }

    lines = List.filled_by(1_000, index => "{index + 1}\n")
    expect send_as("branch", run_summarize("", lines.join(""), "branch").stdout) == ["OK"]

    export = lines.filter(line => line != "7\n")
    expect run_summarize("--entries 999", export[..300].join("")) == wrong_count(999, 300)
    expect ask("REPORT T02") == ["OK 1", "waiting T02 branch>core entries=1000/- cells=1024/-"]

    expect send_as("core", run_summarize("--entries 999", export.join("")).stdout) == ["OK"]
    expect ask("REPORT T02") == [
      "OK 2",
      "differ T02 branch>core entries=1000/999 cells=1024/1024 missing=1 extra=0 delayed=0 pending=0",
      "missing 7 branch>core",
    ]
  })
}

// ## Races and failures

test "of two senders that race with different entries, just one is accepted" {
  size = each(TableSize(16), TableSize(64))
  with_server(() => {
    requests = [table_request("core", "T09", ["a"], 16), table_request("core", "T09", ["b"], size)]
    replies = simulate(only: [], () => tasks.map(requests, request => send_as("core", request)))
    expect replies.sorted() == [["ERR conflict"], ["OK"]]
    for index, request in requests { expect send_as("core", request) == replies[index] }
  })
}

test "of two tables that race with the same total in other cells, just one is accepted" {
  with_server(() => {
    var shuffled = table_of(64, ["a"])
    shuffled.cells[..16].reverse()
    requests = [table_request("core", "T09", ["a"], 16), request_for("core", "T09", shuffled)]
    replies = simulate(only: [], () => tasks.map(requests, request => send_as("core", request)))
    expect replies.sorted() == [["ERR conflict"], ["OK"]]
    for index, request in requests { expect send_as("core", request) == replies[index] }
  })
}

test "a report that races with uploads never calls a delayed entry missing" {
  with_server(() => {
    for system in ["branch", "core"] { upload(system, "T08", []) }
    upload("branch", "T09", ["late"])
    upload("core", "T09", [])
    (_, _, lines) = simulate(
      only: [],
      () => tasks.all(
        () => upload("branch", "T10", []),
        () => upload("core", "T10", ["late"]),
        () => ask("REPORT T09"),
      ),
    )
    expect lines[2] == "pending late branch>core only=branch needs=T10"
      or lines[2] == "delayed late branch>core sent=T09 received=T10"
  })
}

test "a request that races with larger tables than it began with is answered in full" {
  (request, count) = each(("REPORT T09", "OK 3"), ("OVERVIEW T09 T09", "OK 2"))
  with_server(() => {
    for system in ["branch", "core"] { upload(system, "T08", []) }
    upload("branch", "T09", ["late"])
    upload("core", "T09", [])
    upload("branch", "T10", [], 256)
    (_, lines) = simulate(
      only: [],
      () => tasks.all(() => upload("core", "T10", ["late"], 256), () => ask(request)),
    )

    heading = "differ T09 branch>core entries=1/0 cells=64/64 missing=0 extra=0"
    expect lines[0] == count
    expect lines[1] == "{heading} delayed=0 pending=1"
      or lines[1] == "{heading} delayed=1 pending=0"
  })
}

test "a reconciliation that races with uploads uses one result for each hour" {
  with_server(chain: "branch,core", () => {
    for hour in ["T07", "T08", "T10", "T11"] {
      upload("branch", hour, if hour == "T08" { ["delayed", "lost"] } else { [] })
      upload("core", hour, [])
    }

    upload("branch", "T09", [], 256)
    (_, first_reply, second_reply) = simulate(
      only: [],
      () => tasks.all(
        () => upload("core", "T09", ["delayed"], 256),
        () => ask("RECONCILE T08 T10"),
        () => ask("RECONCILE T08 T10"),
      ),
    )

    without_it: List<Text> = [
      "OK 4",
      "incomplete T08 T10 branch>core hours=2/3 missing=0 extra=0 pending=2 late=0 delayed=0",
      "waiting T09 branch>core entries=0/- cells=256/-",
      "pending delayed branch>core only=branch hour=T08 needs=T09",
      "pending lost branch>core only=branch hour=T08 needs=T09",
    ]
    with_it: List<Text> = [
      "OK 2",
      "open T08 T10 branch>core hours=3/3 missing=1 extra=0 pending=0 late=0 delayed=1",
      "missing lost branch>core sent=T08",
    ]
    for reply in [first_reply, second_reply] { expect reply == without_it or reply == with_it }
    expect ask("RECONCILE T08 T10") == with_it
  })
}

// What core's line in SENT lists for T09, where the tests below send just a.
fn sizes_on_file() -> Text? {
  line = ask("SENT core T09 T09")[1]
  if line == "unsent T09 core" { return none }
  heading = "sent T09 core entries=1 total=a786eff8147c4e72 cells="
  expect line.starts_with(heading)
  line.trim_prefix(heading)
}

test "each of several senders that race finds its size on file as soon as it has OK" {
  sizes: List<TableSize> = [16, 16, 64]
  with_server(() => {
    set_disk_fault(each(:ok, :slow(1s)))
    listed = simulate(only: [], () => tasks.map(sizes, size => {
      upload("core", "T09", ["a"], size)
      sizes_on_file()
    }))

    for at, size in sizes { expect listed[at] == "{size}" or listed[at] == "16,64" }
    expect sizes_on_file() == "16,64"
  })
}

test "a table that's cut off leaves nothing behind" {
  with_server(() => {
    request = table_request("core", "T09", ["a"])
    expect send_as("core", request[..request.size - 1]).is_empty()
    upload("core", "T09", ["b"])
  })
}

test "a table that can't be saved isn't confirmed or reported" {
  with_server(() => {
    upload("branch", "T09", ["a"])
    set_disk_fault(:full)
    expect send_as("core", table_request("core", "T09", ["a"])) == ["ERR down"]
    expect ask("REPORT T09")[1] == "waiting T09 branch>core entries=1/- cells=64/-"
    expect sizes_on_file() is none

    set_disk_fault(:ok)
    upload("core", "T09", ["a"])
  })
}

test "a shutdown waits for a table that's being saved" {
  with_server(() => {
    expect send("a", "SYSTEM {token("core")}\n") == ["OK"]
    set_disk_fault(:slow(1s))
    (reply, _) = tasks.all(
      () => send("a", table_request("core", "T09", ["a"])),
      () => {
        wait(100ms)
        send_sigterm()
      },
    )
    expect reply == ["OK"]
  })
}

// This runs many times, with a crash, a power loss or a failing disk at each write in turn.
test "whatever fails, a confirmed table is kept, and any other can be sent again" {
  with_server(() => {
    upload("branch", "T09", ["a"])
    reply = simulate(() => send_as("core", table_request("core", "T09", ["a"])))

    agreed = "agree T09 branch>core entries=1/1 cells=64/64"
    waiting = "waiting T09 branch>core entries=1/- cells=64/-"
    line = ask("REPORT T09")[1]
    expect line == agreed or (line == waiting and reply != ["OK"])
    expect sizes_on_file() == if line == agreed { some("64") } else { none }

    upload("core", "T09", ["a"])
    power_loss()
    start([])
    expect ask("REPORT T09")[1] == agreed
  })
}

test "whatever fails, a second table of several pages is saved whole or not at all" {
  with_server(() => {
    upload("branch", "T09", ["a"], 2_048)
    upload("core", "T09", ["a"])
    reply = simulate(() => send_as("core", table_request("core", "T09", ["a"], 2_048)))

    agreed = "agree T09 branch>core entries=1/1 cells=2048/64,2048"
    mismatched = "mismatch T09 branch>core entries=1/1 cells=2048/64"
    line = ask("REPORT T09")[1]
    expect line == agreed or (line == mismatched and reply != ["OK"])
    expect sizes_on_file() == if line == agreed { "64,2048" } else { "64" }

    upload("core", "T09", ["a"], 2_048)
    expect ask("REPORT T09")[1] == agreed
  })
}
