// Callers who act at the same time, and a connection, a disk or a process that fails.
import tasks
import server/scenarios { power_loss, send_sigterm, set_disk_fault, start, wait }
import ../iblt { table_of, TableSize }
import ./harness { ask, request_for, send, send_as, table_request, token, upload, with_server }

with scenarios

test "of two senders that race with different entries, just one is accepted" {
  size = each(TableSize(16), TableSize(64))
  with_server(() => {
    requests = [table_request("core", "T09", ["a"], 16), table_request("core", "T09", ["b"], size)]
    replies = simulate(only: [], () => tasks.map(requests, request => send_as("core", request)))
    expect replies.sorted() == [["ERR conflict"], ["OK"]]
    for index, request in requests { expect send_as("core", request) == replies[index] }
  })
}

test "of two tables that race with the same total in other cells, just one is accepted" {
  with_server(() => {
    var shuffled = table_of(64, ["a"])
    shuffled.cells[..16].reverse()
    requests = [table_request("core", "T09", ["a"], 16), request_for("core", "T09", shuffled)]
    replies = simulate(only: [], () => tasks.map(requests, request => send_as("core", request)))
    expect replies.sorted() == [["ERR conflict"], ["OK"]]
    for index, request in requests { expect send_as("core", request) == replies[index] }
  })
}

test "a report that races with uploads never calls a delayed entry missing" {
  with_server(() => {
    for system in ["branch", "core"] { upload(system, "T08", []) }
    upload("branch", "T09", ["late"])
    upload("core", "T09", [])
    (_, _, lines) = simulate(
      only: [],
      () => tasks.all(
        () => upload("branch", "T10", []),
        () => upload("core", "T10", ["late"]),
        () => ask("REPORT T09"),
      ),
    )
    expect lines[2] == "pending late branch>core only=branch needs=T10"
      or lines[2] == "delayed late branch>core sent=T09 received=T10"
  })
}

test "a request that races with larger tables than it began with is answered in full" {
  (request, count) = each(("REPORT T09", "OK 3"), ("OVERVIEW T09 T09", "OK 2"))
  with_server(() => {
    for system in ["branch", "core"] { upload(system, "T08", []) }
    upload("branch", "T09", ["late"])
    upload("core", "T09", [])
    upload("branch", "T10", [], 256)
    (_, lines) = simulate(
      only: [],
      () => tasks.all(() => upload("core", "T10", ["late"], 256), () => ask(request)),
    )

    heading = "differ T09 branch>core entries=1/0 cells=64/64 missing=0 extra=0"
    expect lines[0] == count
    expect lines[1] == "{heading} delayed=0 pending=1"
      or lines[1] == "{heading} delayed=1 pending=0"
  })
}

test "a reconciliation that races with uploads uses one result for each hour" {
  with_server(chain: "branch,core", () => {
    for hour in ["T07", "T08", "T10", "T11"] {
      upload("branch", hour, if hour == "T08" { ["delayed", "lost"] } else { [] })
      upload("core", hour, [])
    }

    upload("branch", "T09", [], 256)
    (_, first_reply, second_reply) = simulate(
      only: [],
      () => tasks.all(
        () => upload("core", "T09", ["delayed"], 256),
        () => ask("RECONCILE T08 T10"),
        () => ask("RECONCILE T08 T10"),
      ),
    )

    without_it: List<Text> = [
      "OK 4",
      "incomplete T08 T10 branch>core hours=2/3 missing=0 extra=0 pending=2 late=0 delayed=0",
      "waiting T09 branch>core entries=0/- cells=256/-",
      "pending delayed branch>core only=branch hour=T08 needs=T09",
      "pending lost branch>core only=branch hour=T08 needs=T09",
    ]
    with_it: List<Text> = [
      "OK 2",
      "open T08 T10 branch>core hours=3/3 missing=1 extra=0 pending=0 late=0 delayed=1",
      "missing lost branch>core sent=T08",
    ]
    for reply in [first_reply, second_reply] { expect reply == without_it or reply == with_it }
    expect ask("RECONCILE T08 T10") == with_it
  })
}

// What core's line in SENT lists for T09, where the tests below send just a.
fn sizes_on_file() -> Text? {
  line = ask("SENT core T09 T09")[1]
  if line == "unsent T09 core" { return none }
  heading = "sent T09 core entries=1 total=a786eff8147c4e72 cells="
  expect line.starts_with(heading)
  line.trim_prefix(heading)
}

test "each of several senders that race finds its size on file as soon as it has OK" {
  sizes: List<TableSize> = [16, 16, 64]
  with_server(() => {
    set_disk_fault(each(:ok, :slow(1s)))
    listed = simulate(only: [], () => tasks.map(sizes, size => {
      upload("core", "T09", ["a"], size)
      sizes_on_file()
    }))

    for at, size in sizes { expect listed[at] == "{size}" or listed[at] == "16,64" }
    expect sizes_on_file() == "16,64"
  })
}

// ## Failures

test "a table that's cut off leaves nothing behind" {
  with_server(() => {
    request = table_request("core", "T09", ["a"])
    expect send_as("core", request[..request.size - 1]).is_empty()
    upload("core", "T09", ["b"])
  })
}

test "a table that can't be saved isn't confirmed or reported" {
  with_server(() => {
    upload("branch", "T09", ["a"])
    set_disk_fault(:full)
    expect send_as("core", table_request("core", "T09", ["a"])) == ["ERR down"]
    expect ask("REPORT T09")[1] == "waiting T09 branch>core entries=1/- cells=64/-"
    expect sizes_on_file() is none

    set_disk_fault(:ok)
    upload("core", "T09", ["a"])
  })
}

test "a shutdown waits for a table that's being saved" {
  with_server(() => {
    expect send("a", "SYSTEM {token("core")}\n") == ["OK"]
    set_disk_fault(:slow(1s))
    (reply, _) = tasks.all(
      () => send("a", table_request("core", "T09", ["a"])),
      () => {
        wait(100ms)
        send_sigterm()
      },
    )
    expect reply == ["OK"]
  })
}

// This runs many times, with a crash, a power loss or a failing disk at each write in turn.
test "whatever fails, a confirmed table is kept, and any other can be sent again" {
  with_server(() => {
    upload("branch", "T09", ["a"])
    reply = simulate(() => send_as("core", table_request("core", "T09", ["a"])))

    agreed = "agree T09 branch>core entries=1/1 cells=64/64"
    waiting = "waiting T09 branch>core entries=1/- cells=64/-"
    line = ask("REPORT T09")[1]
    expect line == agreed or (line == waiting and reply != ["OK"])
    expect sizes_on_file() == if line == agreed { some("64") } else { none }

    upload("core", "T09", ["a"])
    power_loss()
    start([])
    expect ask("REPORT T09")[1] == agreed
  })
}

test "whatever fails, a second table of several pages is saved whole or not at all" {
  with_server(() => {
    upload("branch", "T09", ["a"], 2_048)
    upload("core", "T09", ["a"])
    reply = simulate(() => send_as("core", table_request("core", "T09", ["a"], 2_048)))

    agreed = "agree T09 branch>core entries=1/1 cells=2048/64,2048"
    mismatched = "mismatch T09 branch>core entries=1/1 cells=2048/64"
    line = ask("REPORT T09")[1]
    expect line == agreed or (line == mismatched and reply != ["OK"])
    expect sizes_on_file() == if line == agreed { "64,2048" } else { "64" }

    upload("core", "T09", ["a"], 2_048)
    expect ask("REPORT T09")[1] == agreed
  })
}
