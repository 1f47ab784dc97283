// Uploading tables, and what is refused.
import server/scenarios { move_clock, power_loss, start, write_bytes }
import ../iblt { table_of, TableSize }
import ../ids { Id }
import ./harness {
  ask, filled_table, request_for, request_line, send, send_as, table_request, token, upload,
  with_server,
}

with scenarios

test "an accepted table survives a power failure, and can be repeated but not replaced" {
  with_server(() => {
    expect send_as("core", filled_table("core", "T09", 0)) == ["OK"]

    power_loss()
    start([])
    expect send_as("core", filled_table("core", "T09", 1)) == ["ERR conflict"]
    expect send_as("core", filled_table("core", "T09", 0)) == ["OK"]
  })
}

test "a table is accepted only once its hour has ended" {
  with_server(() => {
    expect send_as("core", filled_table("core", "T11", 0)) == ["OK"]
    expect send_as("core", filled_table("core", "T12", 0)) == ["ERR early"]
    move_clock(30m)
    expect send_as("core", filled_table("core", "T12", 0)) == ["OK"]
  })
}

test "a bad line closes the connection, and what follows it isn't run" {
  (line, reason) = each(
    ("HELLO", "command"),
    ("TABLE core T09", "command"),
    ("TABLE core 2026-03-02T09:30Z 16", "hour"),
    ("TABLE core T09 8", "size"),
    ("TABLE core T09 48", "size"),
    ("TABLE core T09 131072", "size"),
    ("TABLE mint T09 16", "denied"),
  )
  with_server(() => {
    expect send("a", "SYSTEM {token("core")}\n") == ["OK"]
    reply = write_bytes("a", request_line(line) + filled_table("core", "T09", 1), 1s)
    expect reply.bytes() == "ERR {reason}\n"
    expect reply.is_closed()
    expect send_as("core", filled_table("core", "T09", 0)) == ["OK"]
  })
}

test "requests may be sent together, and QUIT closes the connection after their replies" {
  with_server(() => {
    tables = ["T08", "T09"].map(hour => table_request("core", hour, ["a"]))
    reply =
      write_bytes("a", concat(["SYSTEM {token("core")}\r\n", tables[0], tables[1], "QUIT\n"]), 10s)
    expect reply.bytes() == "OK\nOK\nOK\n"
    expect reply.is_closed()
  })
}

// ## Damaged tables

// Core's table of just a for T01, with each word written by `encode`.
fn table_written_by(encode: fn(u64) -> [u8; 8]) -> List<u8> {
  var request = request_line("TABLE core T01 1024")
  for cell in table_of(1_024, ["a"]).cells {
    for word in cell { request.extend(encode(word)) }
  }

  request
}

test "a table with little-endian or negated words is refused, and leaves room for the true one" {
  with_server(() => {
    expect send_as("core", table_written_by(word => word.le_bytes())) == ["ERR damaged"]
    expect send_as("core", table_written_by(word => (0 -% word).be_bytes())) == ["ERR damaged"]
    expect ask("SENT core T01 T01", caller: "core") == ["OK 1", "unsent T01 core"]

    expect send_as("core", table_written_by(word => word.be_bytes())) == ["OK"]
    expect ask("SENT core T01 T01", caller: "core")
      == ["OK 1", "sent T01 core entries=1 total=a786eff8147c4e72 cells=1024"]
  })
}

fn table_counting(count: u64) -> List<u8> {
  var table = table_of(16, [])
  for index in [0, 4, 8, 12] { table.cells[index][0] = count }
  request_for("core", "T02", table)
}

test "a cell may count up to 2^32 - 1 entries" {
  with_server(() => {
    expect send_as("core", table_counting(4_294_967_296)) == ["ERR damaged"]
    expect send_as("core", table_counting(4_294_967_295)) == ["OK"]
  })
}

// ## False larger tables

// Branch has a and b, and core has only a. Branch has also sent its entries in the largest table.
fn lose_b() {
  for system in ["branch", "core"] {
    for hour in ["T08", "T10"] { upload(system, hour, []) }
  }

  upload("branch", "T09", ["a", "b"])
  upload("core", "T09", ["a"])
  upload("branch", "T09", ["a", "b"], 65_536)
  expect ask("REPORT T09")[2] == "missing b branch>core"
}

test "a larger table with the right total in the wrong cells is refused, and the true one isn't" {
  with_server(() => {
    lose_b()
    var forged = table_of(65_536, ["a"])
    forged.cells[..16_384].reverse()
    expect send_as("core", request_for("core", "T09", forged)) == ["ERR conflict"]

    upload("core", "T09", ["a"], 65_536)
    expect ask("REPORT T09")[2] == "missing b branch>core"
  })
}

test "a larger table that can't be decoded doesn't hide what a smaller one named" {
  with_server(() => {
    lose_b()

    // This moves a by 16 cells, which core's table of 64 can't show.
    var forged = table_of(65_536, ["a"])
    place = iblt.mark_of("a", 65_536).places[0]
    forged.cells.swap(place, place ^ 16)
    expect send_as("core", request_for("core", "T09", forged)) == ["OK"]
    expect ask("REPORT T09")[1..3] == [
      "differ T09 branch>core entries=2/1 cells=64,65536/64,65536 missing=1 extra=0 delayed=0 pending=0",
      "missing b branch>core",
    ]
  })
}

// These were searched for. In 16 cells, the first list makes the same table as b and the second.
const decoys_for_b: List<Id> = [
  "AGAiL", "Ev4k2", "JjPlR", "Rai9O", "a5kHH", "aUYZ8", "s6000", "xtf8Y", "z3Ts2",
]

const decoys_with_b: List<Id> = [
  "5go4F", "OdXiA", "VPKkW", "X6msU", "fx3b1", "jQaIX", "kkchH", "zjfhV",
]

test "a larger table that decodes to other entries doesn't hide what a smaller one named" {
  size = each(TableSize(1_024), TableSize(65_536))
  with_server(() => {
    for system in ["branch", "core"] {
      for hour in ["T08", "T10"] { upload(system, hour, []) }
    }

    upload("branch", "T09", decoys_for_b + ["a", "b"], 16)
    upload("core", "T09", decoys_for_b + ["a"], 16)
    upload("branch", "T09", decoys_for_b + ["a", "b"], size)
    expect ask("REPORT T09")[2] == "missing b branch>core"

    // Core now says that it has b, and that the difference is in the decoys.
    forged = table_of(size, decoys_with_b + ["a", "b"])
    expect send_as("core", request_for("core", "T09", forged)) == ["OK"]
    expect ask("REPORT T09")[1..3] == [
      "differ T09 branch>core entries=11/10 cells=16,{size}/16,{size} missing=1 extra=0 delayed=0 pending=0",
      "missing b branch>core",
    ]
  })
}
