// Other modules' tests build their tables with this too.
pub fn table_of(size: TableSize, entries: [Id]) -> Table {
  var table = Table.empty(Hour(9), size)
  for id in entries { table.add(id) }
  table
}

test "a table reads back as it was sent" (numbers: List<u16>) {
  var table = Table.empty(Hour(9), 32)
  for number in numbers { table.add("JE-{number}") }
  expect decode(Hour(9), table.encode()) == table
}

test "only a whole table of an allowed size is read" {
  expect decode(Hour(9), List.filled(each(0, 8 * 56, 16 * 56 - 1, 16 * 56 + 1, 24 * 56), u8(0)))
    is none
}

test "a table's sum is the same at any size, and counts its entries" (numbers: List<u16>) {
  var small = Table.empty(Hour(9), 16), large = Table.empty(Hour(9), 256)
  for number in numbers {
    small.add("JE-{number}")
    large.add("JE-{number}")
  }

  expect small.entry_sum() is some(sum)
    and large.entry_sum() == sum
    and count_of(sum) == numbers.size
}

test "a table folds to the one that its entries make at any smaller size" (numbers: List<u16>) {
  (from, to) = each((16, 16), (32, 16), (256, 16), (256, 128), (2_048, 64))
  var large = Table.empty(Hour(9), from), small = Table.empty(Hour(9), to)
  for number in numbers {
    large.add("JE-{number}")
    small.add("JE-{number}")
  }

  expect fold(large.cells, to) == small.cells
}
