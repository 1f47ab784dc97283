// These tests run the real main on a simulated network, disk and clock.
import tasks
import server/scenarios {
  close, move_clock, power_loss, send_sigterm, set_disk_fault, start, wait, write_bytes,
}
import ./iblt { Table }
import ./ids { Id }

with scenarios

fn token(name: Str) -> Text { "{name}-0123456789abcdef" }

// Starts the server at 12:30 on the day that the tests' tables are from.
fn with_server(scenario: fn()) {
  system_tokens = ["branch", "core", "ledger"].map(name => "{name}:{token(name)}").join(",")
  scenarios.run(
    main,
    settings: [
      "serve",
      "--listen",
      "127.0.0.1:8090",
      "--chain",
      "branch,core,ledger",
      "SYSTEM_TOKENS={system_tokens}",
      "AUDITOR_TOKENS=ann:{token("ann")}",
    ],
    () => {
      move_clock(Moment.from_seconds(1_799_238_600) - Clock.now())
      scenario()
    },
  )
}

// Sends bytes on the named connection, and returns the reply, which is empty if there wasn't one.
fn send(connection: Str, bytes: [u8]) -> Text {
  write_bytes(connection, bytes, 10s).bytes().utf8_lossy().trim_end()
}

// Signs in on a new connection, and returns the reply to one request.
fn send_signed_in(command: Str, name: Str, request: [u8]) -> Text {
  connection = "{name}-{Random.below(1 << 40)}"
  _ = send(connection, "{command} {token(name)}\n")
  reply = send(connection, request)
  close(connection)
  reply
}

fn send_as(system: Str, request: [u8]) -> Text { send_signed_in("SYSTEM", system, request) }

fn ask(request: Str) -> List<Text> {
  send_signed_in("AUDITOR", "ann", "{request}\n").lines().map(line => Text(line))
}

fn table_of(hour: Str, entries: [Id], size: TableSize) -> Table {
  period = hours.parse("2027-01-06T{hour}:00Z") else panic("a test's hour has two digits")
  var table = Table.empty(period, size)
  for id in entries { table.add(id) }
  table
}

fn request_for(system: Str, table: Table) -> List<u8> {
  concat(["TABLE {system} {table.hour.text()} {table.cells.size}\n", table.encode()])
}

fn table_request(system: Str, hour: Str, entries: [Id], size: TableSize = 64) -> List<u8> {
  request_for(system, table_of(hour, entries, size))
}

fn upload(system: Str, hour: Str, entries: [Id], size: TableSize = 64) {
  expect send_as(system, table_request(system, hour, entries, size)) == "OK"
}

fn filled_table(system: Str, hour: Str, byte: u8) -> List<u8> {
  concat(["TABLE {system} 2027-01-06T{hour}:00Z 16\n", List.filled(16 * 56, byte)])
}

test "an accepted table survives a power failure, and can be repeated but not replaced" {
  with_server(() => {
    expect send_as("core", filled_table("core", "09", 0)) == "OK"

    power_loss()
    start([])
    expect send_as("core", filled_table("core", "09", 1)) == "ERR conflict"
    expect send_as("core", filled_table("core", "09", 0)) == "OK"
  })
}

test "a table is accepted only once its hour has ended" {
  with_server(() => {
    expect send_as("core", filled_table("core", "11", 0)) == "OK"
    expect send_as("core", filled_table("core", "12", 0)) == "ERR early"
    move_clock(30m)
    expect send_as("core", filled_table("core", "12", 0)) == "OK"
  })
}

test "a bad line closes the connection, and what follows it isn't run" {
  (line, reason) = each(
    ("HELLO", "command"),
    ("TABLE core 2027-01-06T09:00Z", "command"),
    ("TABLE core 2027-01-06T09:30Z 16", "hour"),
    ("TABLE core 2027-01-06T09:00Z 8", "size"),
    ("TABLE core 2027-01-06T09:00Z 48", "size"),
    ("TABLE core 2027-01-06T09:00Z 131072", "size"),
    ("TABLE mint 2027-01-06T09:00Z 16", "denied"),
  )
  with_server(() => {
    expect send("a", "SYSTEM {token("core")}\n") == "OK"
    reply = write_bytes("a", concat(["{line}\n", filled_table("core", "09", 1)]), 1s)
    expect reply.bytes() == "ERR {reason}\n"
    expect reply.is_closed()
    expect send_as("core", filled_table("core", "09", 0)) == "OK"
  })
}

test "only a system itself can send its tables" {
  (sign_in, replies) = each(
    ("", "ERR denied"),
    ("SYSTEM guess\n", "ERR denied"),
    ("SYSTEM {token("ann")}\n", "ERR denied"),
    ("SYSTEM {token("branch")}\n", "OK\nERR denied"),
    ("AUDITOR {token("ann")}\n", "OK\nERR denied"),
    ("AUDITOR {token("core")}\n", "ERR denied"),
  )
  with_server(() => {
    expect send("a", concat([sign_in, filled_table("core", "09", 1)])) == replies
    expect send_as("core", filled_table("core", "09", 0)) == "OK"
  })
}

test "a report says which entries are missing, where they disappeared and which were only delayed" {
  with_server(() => {
    for system in ["branch", "core", "ledger"] { upload(system, "08", ["old"]) }
    upload("branch", "09", ["fine", "late", "lost-1", "lost-2"])
    upload("core", "09", ["fine", "lost-2"])
    upload("ledger", "09", ["fine", "unknown"])
    upload("branch", "10", [])
    for system in ["core", "ledger"] { upload(system, "10", ["late"]) }

    expect ask("REPORT 2027-01-06T09:00Z") == [
      "OK 6",
      "differ 2027-01-06T09:00Z branch>core entries=4/2 cells=64/64 missing=1 extra=0 delayed=1 pending=0",
      "delayed late branch>core sent=2027-01-06T09:00Z received=2027-01-06T10:00Z",
      "missing lost-1 branch>core",
      "differ 2027-01-06T09:00Z core>ledger entries=2/2 cells=64/64 missing=1 extra=1 delayed=0 pending=0",
      "missing lost-2 core>ledger",
      "extra unknown core>ledger",
    ]
    expect ask("REPORT 2027-01-06T10:00Z") == [
      "OK 3",
      "differ 2027-01-06T10:00Z branch>core entries=0/1 cells=64/64 missing=0 extra=0 delayed=1 pending=0",
      "delayed late branch>core sent=2027-01-06T09:00Z received=2027-01-06T10:00Z",
      "agree 2027-01-06T10:00Z core>ledger entries=1/1 cells=64/64",
    ]
  })
}

test "an entry is pending until both adjacent hours are in" {
  with_server(() => {
    upload("branch", "09", ["a"])
    upload("core", "09", [])
    upload("branch", "10", [])
    expect ask("REPORT 2027-01-06T09:00Z") == [
      "OK 3",
      "differ 2027-01-06T09:00Z branch>core entries=1/0 cells=64/64 missing=0 extra=0 delayed=0 pending=1",
      "pending a branch>core only=branch needs=2027-01-06T10:00Z",
      "waiting 2027-01-06T09:00Z core>ledger entries=0/- cells=64/-",
    ]

    upload("core", "10", [])
    expect ask("REPORT 2027-01-06T09:00Z")[2]
      == "pending a branch>core only=branch needs=2027-01-06T08:00Z"
    for system in ["branch", "core"] { upload(system, "08", []) }
    expect ask("REPORT 2027-01-06T09:00Z")[2] == "missing a branch>core"
  })
}

test "an hour is unresolved until both neighbors send larger tables" {
  with_server(() => {
    batch = List.filled_by(20, n => Id("JE-{n}"))
    upload("branch", "09", batch, 16)
    for system in ["core", "ledger"] { upload(system, "09", [], 16) }
    upload("core", "09", [], 256)
    expect ask("REPORT 2027-01-06T09:00Z") == [
      "OK 2",
      "unresolved 2027-01-06T09:00Z branch>core entries=20/0 cells=16/16,256",
      "agree 2027-01-06T09:00Z core>ledger entries=0/0 cells=16,256/16",
    ]

    upload("branch", "09", batch, 256)
    lines = ask("REPORT 2027-01-06T09:00Z")
    expect lines[..2] == [
      "OK 22",
      "differ 2027-01-06T09:00Z branch>core entries=20/0 cells=16,256/16,256 missing=0 extra=0 delayed=0 pending=20",
    ]
  })
}

// Branch has a and b, and core has only a. Branch has also sent its entries in the largest table.
fn lose_b() {
  for system in ["branch", "core"] {
    for hour in ["08", "10"] { upload(system, hour, []) }
  }

  upload("branch", "09", ["a", "b"])
  upload("core", "09", ["a"])
  upload("branch", "09", ["a", "b"], 65_536)
  expect ask("REPORT 2027-01-06T09:00Z")[2] == "missing b branch>core"
}

test "a larger table with the right total in the wrong cells is refused, and the true one isn't" {
  with_server(() => {
    lose_b()
    var forged = table_of("09", ["a"], 65_536)
    forged.cells[..16_384].reverse()
    expect send_as("core", request_for("core", forged)) == "ERR conflict"

    upload("core", "09", ["a"], 65_536)
    expect ask("REPORT 2027-01-06T09:00Z")[2] == "missing b branch>core"
  })
}

test "a larger table that can't be decoded doesn't hide what a smaller one named" {
  with_server(() => {
    lose_b()

    // This moves a by 16 cells, which core's table of 64 can't show.
    var forged = table_of("09", ["a"], 65_536)
    place = iblt.mark_of("a", 65_536).places[0]
    forged.cells.swap(place, place ^ 16)
    expect send_as("core", request_for("core", forged)) == "OK"
    expect ask("REPORT 2027-01-06T09:00Z")[1..3] == [
      "differ 2027-01-06T09:00Z branch>core entries=2/1 cells=64,65536/64,65536 missing=1 extra=0 delayed=0 pending=0",
      "missing b branch>core",
    ]
  })
}

test "the same entries in tables of different sizes or hours aren't called agreement" {
  with_server(() => {
    upload("branch", "09", ["a"], 16)
    upload("core", "09", ["a"], 32)
    upload("ledger", "10", ["a"], 32)
    expect ask("REPORT 2027-01-06T09:00Z") == [
      "OK 2",
      "mismatch 2027-01-06T09:00Z branch>core entries=1/1 cells=16/32",
      "waiting 2027-01-06T09:00Z core>ledger entries=1/- cells=32/-",
    ]
  })
}

test "only an auditor can read the findings" {
  request = each("REPORT 2027-01-06T09:00Z\n", "OVERVIEW 2027-01-06T09:00Z 2027-01-06T10:00Z\n")
  with_server(() => {
    expect send("stranger", request) == "ERR denied"
    expect send_as("core", request) == "ERR denied"
  })
}

// Tries each kind of request as a stranger and as core, and returns all of the replies.
fn replies_to_outsiders() -> List<Text> {
  requests = [
    concat(["REPORT 2027-01-06T09:00Z\n"]),
    concat(["OVERVIEW 2027-01-06T08:00Z 2027-01-06T10:00Z\n"]),
    table_request("branch", "09", ["a"]),
    table_request("core", "09", ["a"]),
    table_request("core", "09", ["a"], 16),
    table_request("core", "09", ["b"]),
  ]
  requests.map(request => send("stranger-{Random.below(1 << 40)}", request))
    + requests.map(request => send_as("core", request))
}

test "nobody but an auditor can tell what another system has sent" {
  entries: List<Id>? = each(none, [], ["a"], ["a", "b"])
  with_server(() => {
    if entries is some(sent) {
      for system in ["branch", "ledger"] { upload(system, "09", sent) }
    }

    expect replies_to_outsiders()
      == List.filled(9, Text("ERR denied")) + ["OK", "OK", "ERR conflict"]
  })
}

test "signing in again gives up the earlier role" {
  (first, second, request) = each(
    ("AUDITOR {token("ann")}", "SYSTEM {token("core")}", concat(["REPORT 2027-01-06T09:00Z\n"])),
    ("SYSTEM {token("core")}", "AUDITOR {token("ann")}", filled_table("core", "09", 0)),
    ("SYSTEM {token("core")}", "SYSTEM {token("branch")}", filled_table("core", "09", 0)),
  )
  with_server(() => {
    expect send("a", concat(["{first}\n{second}\n", request])) == "OK\nOK\nERR denied"
  })
}

test "an auditor can't send a table under their own name" {
  with_server(() => {
    expect send_signed_in("AUDITOR", "ann", filled_table("ann", "09", 0)) == "ERR denied"
  })
}

test "an overview has a line for every link and hour, even one that nobody sent" {
  with_server(() => {
    for system in ["branch", "core"] { upload(system, "08", []) }
    upload("branch", "09", ["late", "lost"])
    upload("core", "09", [])
    upload("branch", "10", [])
    upload("core", "10", ["late"])
    expect ask("OVERVIEW 2027-01-06T08:00Z 2027-01-06T10:00Z") == [
      "OK 6",
      "agree 2027-01-06T08:00Z branch>core entries=0/0 cells=64/64",
      "differ 2027-01-06T09:00Z branch>core entries=2/0 cells=64/64 missing=1 extra=0 delayed=1 pending=0",
      "differ 2027-01-06T10:00Z branch>core entries=0/1 cells=64/64 missing=0 extra=0 delayed=1 pending=0",
      "waiting 2027-01-06T08:00Z core>ledger entries=0/- cells=64/-",
      "waiting 2027-01-06T09:00Z core>ledger entries=0/- cells=64/-",
      "waiting 2027-01-06T10:00Z core>ledger entries=1/- cells=64/-",
    ]
  })
}

test "an overview covers from one hour to 31 days, anywhere in the calendar" {
  with_server(() => {
    expect ask("OVERVIEW 1970-01-01T00:00Z 1970-01-01T00:00Z")[0] == "OK 2"
    expect ask("OVERVIEW 9999-12-01T00:00Z 9999-12-31T23:00Z")[0] == "OK 1488"
    expect ask("OVERVIEW 2027-01-01T00:00Z 2027-02-01T00:00Z") == ["ERR range"]
    expect ask("OVERVIEW 2027-01-06T09:00Z 2027-01-06T08:00Z") == ["ERR range"]
  })
}

test "requests may be sent together, and QUIT closes the connection after their replies" {
  with_server(() => {
    tables = ["08", "09"].map(hour => table_request("core", hour, ["a"]))
    reply =
      write_bytes("a", concat(["SYSTEM {token("core")}\r\n", tables[0], tables[1], "QUIT\n"]), 10s)
    expect reply.bytes() == "OK\nOK\nOK\n"
    expect reply.is_closed()
  })
}

// ## Races and failures

test "of two senders that race with different entries, just one is accepted" {
  size = each(TableSize(16), TableSize(64))
  with_server(() => {
    requests = [table_request("core", "09", ["a"], 16), table_request("core", "09", ["b"], size)]
    replies = simulate(only: [], () => tasks.map(requests, request => send_as("core", request)))
    expect replies.sorted() == ["ERR conflict", "OK"]
    for index, request in requests { expect send_as("core", request) == replies[index] }
  })
}

test "a report that races with uploads never calls a delayed entry missing" {
  with_server(() => {
    for system in ["branch", "core"] { upload(system, "08", []) }
    upload("branch", "09", ["late"])
    upload("core", "09", [])
    (_, _, lines) = simulate(
      only: [],
      () => tasks.all(
        () => upload("branch", "10", []),
        () => upload("core", "10", ["late"]),
        () => ask("REPORT 2027-01-06T09:00Z"),
      ),
    )
    expect lines[2] == "pending late branch>core only=branch needs=2027-01-06T10:00Z"
      or lines[2] == "delayed late branch>core sent=2027-01-06T09:00Z received=2027-01-06T10:00Z"
  })
}

test "a table that's cut off leaves nothing behind" {
  with_server(() => {
    request = table_request("core", "09", ["a"])
    expect send_as("core", request[..request.size - 1]) == ""
    upload("core", "09", ["b"])
  })
}

test "a table that can't be saved isn't confirmed or reported" {
  with_server(() => {
    upload("branch", "09", ["a"])
    set_disk_fault(:full)
    expect send_as("core", table_request("core", "09", ["a"])) == "ERR down"
    expect ask("REPORT 2027-01-06T09:00Z")[1]
      == "waiting 2027-01-06T09:00Z branch>core entries=1/- cells=64/-"

    set_disk_fault(:ok)
    upload("core", "09", ["a"])
  })
}

test "a shutdown waits for a table that's being saved" {
  with_server(() => {
    expect send("a", "SYSTEM {token("core")}\n") == "OK"
    set_disk_fault(:slow(1s))
    (reply, _) = tasks.all(
      () => send("a", table_request("core", "09", ["a"])),
      () => {
        wait(100ms)
        send_sigterm()
      },
    )
    expect reply == "OK"
  })
}

// This runs many times, with a crash, a power loss or a failing disk at each write in turn.
test "whatever fails, a confirmed table is kept, and any other can be sent again" {
  with_server(() => {
    upload("branch", "09", ["a"])
    reply = simulate(() => send_as("core", table_request("core", "09", ["a"])))

    agreed = "agree 2027-01-06T09:00Z branch>core entries=1/1 cells=64/64"
    waiting = "waiting 2027-01-06T09:00Z branch>core entries=1/- cells=64/-"
    line = ask("REPORT 2027-01-06T09:00Z")[1]
    expect line == agreed or (line == waiting and reply != "OK")

    upload("core", "09", ["a"])
    power_loss()
    start([])
    expect ask("REPORT 2027-01-06T09:00Z")[1] == agreed
  })
}
