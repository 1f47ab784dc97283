import ./iblt { table_of }
import ./ids { Id }

const later = Moment.from_seconds(100 * 3600)

test "a system may send the same entries at more sizes, but not other entries" {
  var state = State {}
  state.accept("core", table_of(64, ["a", "b"]), later)
  state.accept("core", table_of(16, ["b", "a"]), later)
  state.accept("core", table_of(16, ["a", "b"]), later)
  expect state.accept("core", table_of(each(16, 256), ["a", "c"]), later) fails Rejection.conflict
  expect state.filing("core", Hour(9))?.sizes == [16, 64]
  expect state.filing("ledger", Hour(9)) is none
}

test "a table that was damaged on its way is refused, and leaves room for the right one" {
  var state = State {}, damaged = table_of(16, ["a", "b"])
  damaged.cells[each(0, 7, 15)][each(0..7)] ^= 4
  expect state.accept("core", damaged, later) fails Rejection.damaged
  state.accept("core", table_of(16, ["a", "b"]), later)
}

// Two counts that cancel out leave every quarter's sum at 0, and one of them is at least 2^63.
test "a table is refused if any cell counts 2^32 entries or more" (count: u64, place: u8) {
  if count == 0 { return }
  var state = State {}, damaged = table_of(16, [])
  damaged.cells[Int(place) % 16][0] = count
  damaged.cells[(Int(place) % 16) ^ 1][0] = 0 -% count
  expect state.accept("core", damaged, later) fails Rejection.damaged
  expect state.filing("core", Hour(9)) is none
}

test "a table that an older version accepted with such a count stays as it is" {
  var state = State {}, swapped = table_of(16, [])
  for index in [0, 4, 8, 12] { swapped.cells[index][0] = 1 << 56 }
  filing = Filing { entry_sum: swapped.cells[0], sizes: [16] }
  state.filings.put(("core", Hour(9)), filing)
  state.save_pages("core", swapped)

  expect state.accept("core", swapped, later) fails Rejection.damaged
  expect state.accept("core", table_of(16, ["a"]), later) fails Rejection.conflict
  expect state.filing("core", Hour(9)) == filing and state.table("core", Hour(9), 16) == swapped
}

test "a table reads back whole, however many pages it takes" {
  var state = State {}
  entries = List.filled_by(3_000, n => Id("JE-{n}"))
  sizes: List<TableSize> = [16, 1_024, 4_096]
  for size in sizes { state.accept("core", table_of(size, entries), later) }
  for size in sizes {
    expect state.table("core", Hour(9), size) == table_of(size, entries)
  }
}

test "a table with the same sum in other cells doesn't replace the first" {
  var state = State {}, shuffled = table_of(16, ["a"])
  state.accept("core", shuffled, later)
  shuffled.cells[..4].reverse()
  expect state.accept("core", shuffled, later) fails Rejection.conflict
  expect state.table("core", Hour(9), 16) == table_of(16, ["a"])
}

test "a table with the same sum in other cells is refused at any other size too" {
  (first, second) = each((16, 64), (64, 16), (64, 2_048), (2_048, 1_024))
  var state = State {}, shuffled = table_of(second, ["a"])
  state.accept("core", table_of(first, ["a"]), later)
  quarter = each(0..4)
  shuffled.cells[quarter * second / 4..(quarter + 1) * second / 4].reverse()
  expect state.accept("core", shuffled, later) fails Rejection.conflict
  state.accept("core", table_of(second, ["a"]), later)
}

test "a table has to fit every earlier one, and not just the smallest" {
  var state = State {}
  for size in [16, 256] { state.accept("core", table_of(size, ["a"]), later) }

  // This moves a by four cells, which the table of 16 can't show.
  size = each(64, 1_024)
  var moved = table_of(size, ["a"])
  place = iblt.mark_of("a", size).places[0]
  moved.cells.swap(place, place ^ 4)
  expect moved.is_consistent_with(table_of(16, ["a"]))
  expect state.accept("core", moved, later) fails Rejection.conflict
}

test "a false larger table shuts out true ones from the smallest size at which it's false" {
  // The false table has a moved by some cells, which shows in a quarter that's longer than that.
  (distance, first_refused) = each((16, 128), (32, 256), (128, 1_024))
  var state = State {}, moved = table_of(1_024, ["a"])
  place = iblt.mark_of("a", 1_024).places[0]
  moved.cells.swap(place, place ^ distance)
  state.accept("core", table_of(64, ["a"]), later)
  state.accept("core", moved, later)

  size = TableSize(1 << each(4..=16))
  if size < first_refused {
    state.accept("core", table_of(size, ["a"]), later)
  } else {
    expect state.accept("core", table_of(size, ["a"]), later) fails Rejection.conflict
  }
}

// ## The rules, which these tests break on purpose

const key: (Text, Hour) = ("core", Hour(9))

// Returns the rule that an edit breaks, once core has sent tables of 16 and 64 cells.
fn rule_broken_by(make_edit: fn(edit State) fails Rejection) -> Text? {
  var before = State {}
  for size in [16, 64] { before.accept("core", table_of(size, ["a"]), later) }

  var after = copy before, tx = saved_state.fake_tx("", later)
  make_edit(edit after)
  saved_state.run_rules(before, after, edit tx)
  "{(try tx.broken_rule).text()}"
}

test "the rules allow a repeat, another size and another system" {
  (system, size) = each(("core", 16), ("core", 32), ("core", 2_048), ("ledger", 16))
  expect rule_broken_by(state => state.accept(system, table_of(size, ["a"]), later)) is none
}

test "a page can't be changed or removed" {
  rule = "an accepted table is never changed or removed"
  page: (Text, Hour, Int, Int) = ("core", Hour(9), 16, 0)
  expect rule_broken_by(state => state.pages.remove(page)) == rule
  expect rule_broken_by(state => state.pages.put(page, Page { cells: [] })) == rule
}

test "a filing can't be dropped, lose a size or change its sum" {
  rule = "a filing keeps its sum and sizes"
  expect rule_broken_by(state => state.filings.remove(key)) == rule

  sizes: List<TableSize> = each([], [16], [64], [16, 32])
  expect rule_broken_by(state => {
    _ = state.filings.update(key, it => { it.sizes = sizes })
  }) == rule

  expect rule_broken_by(state => {
    _ = state.filings.update(key, it => { it.entry_sum[0] = 2 })
  }) == rule
}

test "a page can't be added to an accepted table, or saved with no filing" {
  (size, number) = each((16, 1), (32, 0))
  expect rule_broken_by(state => state.pages.put(("core", Hour(9), size, number), Page {
    cells: [],
  })) == "a page is saved as its table is filed"
}
