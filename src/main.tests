// These tests run the real main on a simulated network, disk and clock.
import server/scenarios { move_clock, power_loss, start, write_bytes }

with scenarios

// Starts the server at 12:30 on the day that the tests' tables are from.
fn with_server(scenario: fn()) {
  scenarios.run(
    main,
    settings: ["serve", "--listen", "127.0.0.1:8090", "--chain", "branch,core,ledger"],
    () => {
      move_clock(Moment.from_seconds(1_799_238_600) - Clock.now())
      scenario()
    },
  )
}

// Sends bytes on the named connection, and returns the reply, which is empty if there wasn't one.
fn send(connection: Str, bytes: [u8]) -> Text {
  write_bytes(connection, bytes, 10s).bytes().utf8_lossy().trim_end()
}

fn filled_table(system: Str, hour: Str, byte: u8) -> List<u8> {
  concat(["TABLE {system} 2027-01-06T{hour}:00Z 16\n", List.filled(16 * 56, byte)])
}

test "an accepted table survives a power failure, and can be repeated but not replaced" {
  with_server(() => {
    expect send("before", filled_table("core", "09", 0)) == "OK"

    power_loss()
    start([])
    expect send("other", filled_table("core", "09", 1)) == "ERR conflict"
    expect send("same", filled_table("core", "09", 0)) == "OK"
  })
}

test "a table is accepted only once its hour has ended" {
  with_server(() => {
    expect send("a", filled_table("core", "11", 0)) == "OK"
    expect send("a", filled_table("core", "12", 0)) == "ERR early"
    move_clock(30m)
    expect send("b", filled_table("core", "12", 0)) == "OK"
  })
}

test "a bad line closes the connection, and what follows it isn't run" {
  (line, reason) = each(
    ("HELLO", "command"),
    ("TABLE core 2027-01-06T09:00Z", "command"),
    ("TABLE core 2027-01-06T09:30Z 16", "hour"),
    ("TABLE core 2027-01-06T09:00Z 8", "size"),
    ("TABLE core 2027-01-06T09:00Z 48", "size"),
    ("TABLE core 2027-01-06T09:00Z 131072", "size"),
    ("TABLE mint 2027-01-06T09:00Z 16", "system"),
  )
  with_server(() => {
    reply = write_bytes("a", concat(["{line}\n", filled_table("core", "09", 1)]), 1s)
    expect reply.bytes() == "ERR {reason}\n"
    expect reply.is_closed()
    expect send("b", filled_table("core", "09", 0)) == "OK"
  })
}
