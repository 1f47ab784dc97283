// Who may send tables, and who may read what.
import server/scenarios
import ../ids { Id }
import ./harness {
  ask, auditor, filled_table, request_line, send, send_as, table_request, token, upload,
  with_server,
}

with scenarios

test "only a system itself can send its tables" {
  (sign_in, replies) = each(
    ("", "ERR denied"),
    ("SYSTEM guess\n", "ERR denied"),
    ("SYSTEM {token(auditor)}\n", "ERR denied"),
    ("SYSTEM {token("branch")}\n", "OK\nERR denied"),
    ("AUDITOR {token(auditor)}\n", "OK\nERR denied"),
    ("AUDITOR {token("core")}\n", "ERR denied"),
  )
  with_server(() => {
    expect send("a", concat([sign_in, filled_table("core", "T09", 1)])).join("\n") == replies
    expect send_as("core", filled_table("core", "T09", 0)) == ["OK"]
  })
}

test "only an auditor can read the findings" {
  line = each("REPORT T09", "OVERVIEW T09 T10", "RECONCILE T09 T10")
  with_server(() => {
    expect send("stranger", request_line(line)) == ["ERR denied"]
    expect ask(line, caller: "core") == ["ERR denied"]
  })
}

// Tries each kind of request as a stranger and as core, and returns all of the replies.
fn replies_to_outsiders() -> List<List<Text>> {
  requests = [
    request_line("REPORT T09"),
    request_line("OVERVIEW T08 T10"),
    request_line("RECONCILE T08 T10"),
    request_line("SENT branch T09 T09"),
    table_request("branch", "T09", ["a"]),
    request_line("SENT core T09 T09"),
    table_request("core", "T09", ["a"]),
    table_request("core", "T09", ["a"], 16),
    table_request("core", "T09", ["b"]),
  ]
  requests.map(request => send("stranger-{Random.below(1 << 40)}", request))
    + requests.map(request => send_as("core", request))
}

test "nobody but an auditor can tell what another system has sent" {
  entries: List<Id>? = each(none, [], ["a"], ["a", "b"])
  denied: List<Text> = ["ERR denied"]
  with_server(() => {
    if entries is some(sent) {
      for system in ["branch", "ledger"] { upload(system, "T09", sent) }
    }

    expect replies_to_outsiders()
      == List.filled(14, denied) + [["OK 1", "unsent T09 core"], ["OK"], ["OK"], ["ERR conflict"]]
  })
}

test "signing in again gives up the earlier role" {
  (first, second, request) = each(
    ("AUDITOR {token(auditor)}", "SYSTEM {token("core")}", request_line("REPORT T09")),
    ("AUDITOR {token(auditor)}", "SYSTEM {token("core")}", request_line("SENT branch T09 T09")),
    ("SYSTEM {token("core")}", "AUDITOR {token(auditor)}", filled_table("core", "T09", 0)),
    ("SYSTEM {token("core")}", "SYSTEM {token("branch")}", filled_table("core", "T09", 0)),
  )
  with_server(() => {
    expect send("a", concat(["{first}\n{second}\n", request])) == ["OK", "OK", "ERR denied"]
  })
}

test "an auditor can't send a table under their own name" {
  with_server(() => {
    expect send_as(auditor, filled_table(auditor, "T09", 0)) == ["ERR denied"]
  })
}

test "a request's form is checked before its caller" {
  (line, reason) = each(
    ("SENT vault T04 T01", "range"),
    ("RECONCILE T04 T01", "range"),
    ("REPORT today", "hour"),
    ("TABLE core T01 48", "size"),
  )
  with_server(() => {
    expect send("stranger", request_line(line)) == ["ERR {reason}"]
  })
}
