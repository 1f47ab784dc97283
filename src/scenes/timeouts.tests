// Connections that are idle, silent or slow.
import server/scenarios { write_bytes }
import ./harness { ask, send, table_request, token, with_server }

with scenarios

// Core signs in and sends `opening`, and then the bytes of `trickle`, one every 7 seconds. This
// returns the seconds until the server closes the connection, which it has to do with no reply.
fn seconds_until_closed(opening: [u8], trickle: [u8] = []) -> Int {
  expect send("core", "SYSTEM {token("core")}\n") == ["OK"]
  start = Clock.monotonic()
  var reply = write_bytes("core", opening, 7s), unsent = trickle
  while not reply.is_closed() and Clock.monotonic() - start < 10m {
    expect reply.bytes().is_empty()
    next = unsent.first_items(1)
    reply = write_bytes("core", next, 7s)
    unsent = unsent[next.size..]
  }

  expect reply.bytes().is_empty()
  Int((Clock.monotonic() - start + 500ms).seconds())
}

test "an idle connection is closed after 5 minutes" {
  with_server(() => { expect seconds_until_closed([]) == 300 })
}

test "a connection that falls silent within a request is closed after 30 seconds" {
  with_server(() => {
    expect seconds_until_closed(table_request("core", "T02", ["x"], 16)[..400]) == 30
    expect ask("SENT core T02 T02") == ["OK 1", "unsent T02 core"]
  })
}

test "a request that keeps trickling in is cut off after 2 minutes" {
  with_server(() => {
    request = table_request("core", "T03", ["x"], 16)
    expect seconds_until_closed(request[..400], trickle: request[400..]) == 120
    expect ask("SENT core T03 T03") == ["OK 1", "unsent T03 core"]
  })
}
