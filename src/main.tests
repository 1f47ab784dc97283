// These tests run the real main on a simulated network, disk and clock.
import server/scenarios { close, move_clock, power_loss, start, write_bytes }

with scenarios

fn token(name: Str) -> Text { "{name}-0123456789abcdef" }

// Starts the server at 12:30 on the day that the tests' tables are from.
fn with_server(scenario: fn()) {
  system_tokens = ["branch", "core", "ledger"].map(name => "{name}:{token(name)}").join(",")
  scenarios.run(
    main,
    settings: [
      "serve",
      "--listen",
      "127.0.0.1:8090",
      "--chain",
      "branch,core,ledger",
      "SYSTEM_TOKENS={system_tokens}",
      "AUDITOR_TOKENS=ann:{token("ann")}",
    ],
    () => {
      move_clock(Moment.from_seconds(1_799_238_600) - Clock.now())
      scenario()
    },
  )
}

// Sends bytes on the named connection, and returns the reply, which is empty if there wasn't one.
fn send(connection: Str, bytes: [u8]) -> Text {
  write_bytes(connection, bytes, 10s).bytes().utf8_lossy().trim_end()
}

// Signs in on a new connection, and returns the reply to one request.
fn send_signed_in(command: Str, name: Str, request: [u8]) -> Text {
  connection = "{name}-{Random.below(1 << 40)}"
  _ = send(connection, "{command} {token(name)}\n")
  reply = send(connection, request)
  close(connection)
  reply
}

fn send_as(system: Str, request: [u8]) -> Text { send_signed_in("SYSTEM", system, request) }

fn filled_table(system: Str, hour: Str, byte: u8) -> List<u8> {
  concat(["TABLE {system} 2027-01-06T{hour}:00Z 16\n", List.filled(16 * 56, byte)])
}

test "an accepted table survives a power failure, and can be repeated but not replaced" {
  with_server(() => {
    expect send_as("core", filled_table("core", "09", 0)) == "OK"

    power_loss()
    start([])
    expect send_as("core", filled_table("core", "09", 1)) == "ERR conflict"
    expect send_as("core", filled_table("core", "09", 0)) == "OK"
  })
}

test "a table is accepted only once its hour has ended" {
  with_server(() => {
    expect send_as("core", filled_table("core", "11", 0)) == "OK"
    expect send_as("core", filled_table("core", "12", 0)) == "ERR early"
    move_clock(30m)
    expect send_as("core", filled_table("core", "12", 0)) == "OK"
  })
}

test "a bad line closes the connection, and what follows it isn't run" {
  (line, reason) = each(
    ("HELLO", "command"),
    ("TABLE core 2027-01-06T09:00Z", "command"),
    ("TABLE core 2027-01-06T09:30Z 16", "hour"),
    ("TABLE core 2027-01-06T09:00Z 8", "size"),
    ("TABLE core 2027-01-06T09:00Z 48", "size"),
    ("TABLE core 2027-01-06T09:00Z 131072", "size"),
    ("TABLE mint 2027-01-06T09:00Z 16", "denied"),
  )
  with_server(() => {
    expect send("a", "SYSTEM {token("core")}\n") == "OK"
    reply = write_bytes("a", concat(["{line}\n", filled_table("core", "09", 1)]), 1s)
    expect reply.bytes() == "ERR {reason}\n"
    expect reply.is_closed()
    expect send_as("core", filled_table("core", "09", 0)) == "OK"
  })
}

test "only a system itself can send its tables" {
  (sign_in, replies) = each(
    ("", "ERR denied"),
    ("SYSTEM guess\n", "ERR denied"),
    ("SYSTEM {token("ann")}\n", "ERR denied"),
    ("SYSTEM {token("branch")}\n", "OK\nERR denied"),
    ("AUDITOR {token("ann")}\n", "OK\nERR denied"),
    ("AUDITOR {token("core")}\n", "ERR denied"),
  )
  with_server(() => {
    expect send("a", concat([sign_in, filled_table("core", "09", 1)])) == replies
    expect send_as("core", filled_table("core", "09", 0)) == "OK"
  })
}
