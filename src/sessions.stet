// How a request waits for a reservation, and when it gives way. memory.stet says what it reserves.
//
// A caller who has closed its sending side may have gone, or may still be reading, and only a reply
// would show which. So its request goes on while it's the only one, and gives way to any other.
import tasks { UnitId }
import server/listener
import ./rejection { Rejection }

// How long such a request may run beside another. Of two, the earlier gives way first, since the
// later may well be the same caller's second try.
const max_time_beside_later = 3s
const max_time_beside_earlier = 6s

// The listener waits this long for memory, but not at all once the caller has closed its side.
const max_wait_for_memory = 30s
const retry_delay = 20ms

pub shared port Requests = UnderWay { begin, end, is_in_the_way }

// When each request began, by the connection that it came on.
pub data UnderWay { starts: Map<UnitId, MonotonicTime> = Map() }

fn UnderWay.begin(edit self, id: UnitId, now: MonotonicTime) { @starts[id] = now }

fn UnderWay.end(edit self, id: UnitId) { @starts.swap_remove(id) }

fn UnderWay.is_in_the_way(self, id: UnitId, now: MonotonicTime) -> Bool {
  start = @starts.get(id) else panic("only a request that has begun asks")
  @starts.any((other, other_start) => {
    other != id
      and if other_start >= start {
        now - other_start >= max_time_beside_later
      } else {
        now - start >= max_time_beside_earlier
      }
  })
}

// One connection's part in this. However the connection ends, its request is no longer under way.
pub unique type Session { id: UnitId, has_closed: Bool = false } cleanup Requests.end(id)

pub fn Session.new() -> Session { Session { id: tasks.current_unit() } }

pub fn Session.begin_request(self) { Requests.begin(@id, Clock.monotonic()) }

pub fn Session.end_request(self) { Requests.end(@id) }

// Gives up any earlier reservation, and waits for a new one. This is where a request gives way.
pub fn Session.reserve(edit self, edit connection: listener.Connection, bytes: Int) {
  release(edit connection)
  deadline = Clock.monotonic() + max_wait_for_memory
  loop {
    if @has_caller_closed(edit connection) and Requests.is_in_the_way(@id, Clock.monotonic()) {
      fail Rejection.busy
    }

    return connection.reserve_memory(bytes) catch :full {
      may_retry = @has_caller_closed(edit connection) and Clock.monotonic() < deadline
      if may_retry and tasks.sleep(retry_delay) is :woke { continue }
      fail listener.EndReason.full
    }
  }
}

const never_woken = tasks.Notify.new()

// The listener tells of a close only as the result of a wait. So this waits for no time, on a key
// that nothing wakes, just to get that result. It tells only once, so the answer is kept.
fn Session.has_caller_closed(edit self, edit connection: listener.Connection) -> Bool {
  if connection.wait_for(never_woken, 0s, () => false) is :peer_closed { @has_closed = true }
  @has_closed
}

// A request mustn't hold a reservation, or an earlier reply, while it waits for other requests. A
// send ends the reservation.
pub fn release(edit connection: listener.Connection) {
  connection.send("")
  connection.flush()
}
