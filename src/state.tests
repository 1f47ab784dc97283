import ./ids { Id }

const later = Moment.from_seconds(100 * 3600)

fn table_of(size: TableSize, entries: [Id]) -> Table {
  var table = Table.empty(Hour(9), size)
  for id in entries { table.add(id) }
  table
}

test "a system may send the same entries at more sizes, but not other entries" {
  var state = State {}
  state.accept("core", table_of(64, ["a", "b"]), later)
  state.accept("core", table_of(16, ["b", "a"]), later)
  state.accept("core", table_of(16, ["a", "b"]), later)
  expect state.accept("core", table_of(each(16, 256), ["a", "c"]), later) fails Rejection.conflict
  expect state.filing("core", Hour(9))?.sizes == [16, 64]
  expect state.filing("ledger", Hour(9)) is none
}

test "a table that was damaged on its way is refused, and leaves room for the right one" {
  var state = State {}, damaged = table_of(16, ["a", "b"])
  damaged.cells[each(0, 7, 15)][each(0..7)] ^= 4
  expect state.accept("core", damaged, later) fails Rejection.damaged
  state.accept("core", table_of(16, ["a", "b"]), later)
}

test "a table reads back whole, however many pages it takes" {
  var state = State {}
  entries = List.filled_by(3_000, n => Id("JE-{n}"))
  sizes: List<TableSize> = [16, 1_024, 4_096]
  for size in sizes { state.accept("core", table_of(size, entries), later) }
  for size in sizes {
    expect state.table("core", Hour(9), size) == table_of(size, entries)
  }
}

test "a table with the same total in other cells doesn't replace the first" {
  var state = State {}, shuffled = table_of(16, ["a"])
  state.accept("core", shuffled, later)
  shuffled.cells[..4].reverse()
  expect state.accept("core", shuffled, later) fails Rejection.conflict
  expect state.table("core", Hour(9), 16) == table_of(16, ["a"])
}
