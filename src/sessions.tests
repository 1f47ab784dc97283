fn new_id() -> UnitId { tasks.isolated(tasks.current_unit) }

test "a request is never in the way by itself, or once the others have ended" (minutes: u16) {
  (id, other, start) = (new_id(), new_id(), Clock.monotonic())
  var requests = UnderWay {}
  requests.begin(id, start)
  requests.begin(other, start)
  requests.end(other)
  expect not requests.is_in_the_way(id, start + 1m * minutes)
}

test "of two requests, the earlier is in the way after 3 seconds together, and the later after 6" {
  (earlier, later, start) = (new_id(), new_id(), Clock.monotonic())
  both_began = start + each(1ms, 5s, 1h)
  var requests = UnderWay {}
  requests.begin(earlier, start)
  requests.begin(later, both_began)

  (together, in_the_way) = each(
    (2_999ms, [false, false]),
    (3s, [true, false]),
    (5_999ms, [true, false]),
    (6s, [true, true]),
  )
  expect [earlier, later].map(id => requests.is_in_the_way(id, both_began + together)) == in_the_way
}
