// What SENT says is on file.
import server/scenarios { power_loss, start }
import ../ids { Id }
import ./harness { ask, in_short, request_line, send, send_as, table_request, token, with_server }

with scenarios

// Branch sends two hours on a connection that stays open.
fn send_branch_hours() {
  expect send("branch", "SYSTEM {token("branch")}\n") == ["OK"]
  expect send("branch", table_request("branch", "T01", ["a", "b", "c"], 1_024)) == ["OK"]
  expect send("branch", table_request("branch", "T01", ["a", "b", "c"], 64)) == ["OK"]
  expect send("branch", table_request("branch", "T03", [], 1_024)) == ["OK"]
}

const branch_hours: List<Text> = [
  "OK 4",
  "sent T01 branch entries=3 total=66d80bfb3a748e50 cells=64,1024",
  "unsent T02 branch",
  "sent T03 branch entries=0 total=0000000000000000 cells=1024",
  "unsent T04 branch",
]

test "SENT gives each hour's count, hash total and sizes, or says that it's unsent" {
  with_server(() => {
    send_branch_hours()
    expect send("branch", request_line("SENT branch T01 T04")) == branch_hours
    expect ask("SENT branch T01 T04") == branch_hours
  })
}

test "SENT shows only the named system's tables, for up to 31 days and for hours to come" {
  with_server(() => {
    send_branch_hours()
    expect send_as("core", table_request("core", "T02", ["JE-109"], 1_024)) == ["OK"]
    sent = "sent T02 core entries=1 total=00e62a7ee5985720 cells=1024"
    expect ask("SENT core T01 T02", caller: "core") == ["OK 2", "unsent T01 core", sent]

    month = List.filled_by(744, at => {
      hour = "2026-03-{(1 + at / 24).zero_pad(2)}T{(at % 24).zero_pad(2)}:00Z"
      if at == 26 { Text(sent) } else { in_short("unsent {hour} core") }
    })

    expect ask("SENT core 2026-03-01T00:00Z 2026-03-31T23:00Z", caller: "core")
      == ["OK 744"] + month
    expect ask("SENT core 2999-01-01T00:00Z 2999-01-01T00:00Z", caller: "core")
      == ["OK 1", "unsent 2999-01-01T00:00Z core"]
  })
}

test "a table that's refused, cut off or repeated changes nothing on file, and nor does a restart" {
  with_server(() => {
    send_branch_hours()
    expect send_as("branch", table_request("branch", "T01", ["a", "b", "x"], 4_096))
      == ["ERR conflict"]
    expect send_as("branch", table_request("branch", "T02", ["d"], 1_024).first_items(512 * 56))
      .is_empty()
    expect send_as("branch", table_request("branch", "T03", [], 1_024)) == ["OK"]
    expect ask("SENT branch T01 T04", caller: "branch") == branch_hours

    power_loss()
    start([])
    expect ask("SENT branch T01 T04", caller: "branch") == branch_hours
  })
}

test "a system may ask only about itself" {
  with_server(() => {
    send_branch_hours()
    for system in ["core", "ledger"] {
      expect ask("SENT branch T01 T04", caller: system) == ["ERR denied"]
    }

    expect ask("SENT vault T01 T04", caller: "core") == ["ERR system"]
  })
}

test "a hash total has 16 digits, even with its top bit set" {
  with_server(() => {
    entries = List.filled_by(100_000, n => Id("{n + 1}"))
    expect send_as("ledger", table_request("ledger", "T05", entries, 65_536)) == ["OK"]
    expect ask("SENT ledger T05 T05")
      == ["OK 1", "sent T05 ledger entries=100000 total=a204fd445be729f1 cells=65536"]
  })
}

test "SENT needs a sign-in, a name in the chain and an overview's range" {
  with_server(() => {
    for system in ["branch", "vault"] {
      expect send("stranger-{system}", request_line("SENT {system} T01 T04")) == ["ERR denied"]
    }

    expect ask("SENT vault T01 T04") == ["ERR system"]
    expect ask("SENT core T04 T01") == ["ERR range"]
    expect ask("SENT core 2026-03-01T00:00Z 2026-04-01T00:00Z") == ["ERR range"]
    expect ask("SENT core T01 today") == ["ERR hour"]
    expect ask("SENT T01 T04") == ["ERR command"]
    expect ask("SENT core 1970-01-01T00:00Z 1970-01-01T00:00Z")[0] == "OK 1"
    expect ask("SENT core 9999-12-01T00:00Z 9999-12-31T23:00Z")[0] == "OK 744"
  })
}
