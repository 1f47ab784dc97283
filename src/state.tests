import ./ids { Id }

const later = Moment.from_seconds(100 * 3600)

fn table_of(size: TableSize, entries: [Id]) -> Table {
  var table = Table.empty(Hour(9), size)
  for id in entries { table.add(id) }
  table
}

test "a system may send the same entries at more sizes, but not other entries" {
  var state = State {}
  state.accept("core", table_of(64, ["a", "b"]), later)
  state.accept("core", table_of(16, ["b", "a"]), later)
  state.accept("core", table_of(16, ["a", "b"]), later)
  expect state.accept("core", table_of(each(16, 256), ["a", "c"]), later) fails Rejection.conflict
  expect state.filing("core", Hour(9))?.sizes == [16, 64]
  expect state.filing("ledger", Hour(9)) is none
}

test "a table that was damaged on its way is refused, and leaves room for the right one" {
  var state = State {}, damaged = table_of(16, ["a", "b"])
  damaged.cells[each(0, 7, 15)][each(0..7)] ^= 4
  expect state.accept("core", damaged, later) fails Rejection.damaged
  state.accept("core", table_of(16, ["a", "b"]), later)
}

test "a table reads back whole, however many pages it takes" {
  var state = State {}
  entries = List.filled_by(3_000, n => Id("JE-{n}"))
  sizes: List<TableSize> = [16, 1_024, 4_096]
  for size in sizes { state.accept("core", table_of(size, entries), later) }
  for size in sizes {
    expect state.table("core", Hour(9), size) == table_of(size, entries)
  }
}

test "a table with the same total in other cells doesn't replace the first" {
  var state = State {}, shuffled = table_of(16, ["a"])
  state.accept("core", shuffled, later)
  shuffled.cells[..4].reverse()
  expect state.accept("core", shuffled, later) fails Rejection.conflict
  expect state.table("core", Hour(9), 16) == table_of(16, ["a"])
}

test "a table with the same total in other cells is refused at any other size too" {
  (first, second) = each((16, 64), (64, 16), (64, 2_048), (2_048, 1_024))
  var state = State {}, shuffled = table_of(second, ["a"])
  state.accept("core", table_of(first, ["a"]), later)
  quarter = each(0..4)
  shuffled.cells[quarter * second / 4..(quarter + 1) * second / 4].reverse()
  expect state.accept("core", shuffled, later) fails Rejection.conflict
  state.accept("core", table_of(second, ["a"]), later)
}

test "a table has to fit every earlier one, and not just the smallest" {
  var state = State {}
  for size in [16, 256] { state.accept("core", table_of(size, ["a"]), later) }

  // This moves a by four cells, which the table of 16 can't show.
  size = each(64, 1_024)
  var moved = table_of(size, ["a"])
  place = iblt.mark_of("a", size).places[0]
  moved.cells.swap(place, place ^ 4)
  expect moved.is_consistent_with(table_of(16, ["a"]))
  expect state.accept("core", moved, later) fails Rejection.conflict
}
