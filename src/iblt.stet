// Invertible Bloom lookup tables, and the form in which they're sent.
//
// A table is split into four quarters, and an entry is added to one cell in each. So its four cells
// are always different ones.
part proofs/folding

import sha256
import ./hours { Hour }
import ./ids { Id }

const words_per_cell = 7
pub const bytes_per_cell = 8 * words_per_cell
pub const max_cells = 65_536

// The number of cells in a table.
pub type TableSize = Int
  where 16 <= it <= max_cells and (it & (it - 1)) == 0, "must be a power of two from 16 to 65536"

// A count, five words of identifiers and a checksum. Each is a sum modulo 2^64.
pub type Cell = [u64; words_per_cell]

pub const empty_cell: Cell = [0; words_per_cell]

pub fn count_of(cell: Cell) -> u64 { cell[0] }

pub fn checksum_of(cell: Cell) -> u64 { cell[6] }

fn plus(a: Cell, b: Cell) -> Cell {
  claim every word in 0..words_per_cell { result[word] == a[word] +% b[word] }

  var sum = a
  for word in 0..words_per_cell { sum[word] = a[word] +% b[word] }
  sum
}

pub fn minus(a: Cell, b: Cell) -> Cell {
  claim every word in 0..words_per_cell { result[word] == a[word] -% b[word] }

  var rest = a
  for word in 0..words_per_cell { rest[word] = a[word] -% b[word] }
  rest
}

// From here to `are_cells_of` is README.md's recipe for a table. This is one of an entry's seven
// words.
pub spec fn word_of(id: Id, word: Int) -> Int {
  opaque
  match word {
    0 => 1
    6 => sha256.sha256(id).be64(16) else 0
    else => ids.to_words(id).get(word - 1) else 0
  }
}

spec fn hash_of(id: Id, quarter: Int) -> Int {
  opaque

  claim 0 <= result < 1 << 32

  if 0 <= quarter < 4 { sha256.sha256(id).be32(4 * quarter) else 0 } else { 0 }
}

// The entry's cell in one quarter of a table.
spec fn place_of(id: Id, size: Int, quarter: Int) -> Int {
  if size < 4 { 0 } else { quarter * (size / 4) + hash_of(id, quarter) % (size / 4) }
}

// What the entry adds to one word of one cell.
pub spec fn amount_of(id: Id, size: Int, index: Int, word: Int) -> Int {
  opaque
  if any quarter in 0..4 { place_of(id, size, quarter) == index } { word_of(id, word) } else { 0 }
}

pub spec fn sum_of(entries: [Id], size: Int, index: Int, word: Int) -> Int {
  entries.sum(id => amount_of(id, size, index, word))
}

// Whether these are the cells that the entries make.
pub spec fn are_cells_of(cells: [Cell], entries: [Id]) -> Bool {
  every index in 0..cells.size {
    every word in 0..words_per_cell {
      (cells[index][word] - sum_of(entries, cells.size, index, word)) % (1 << 64) == 0
    }
  }
}

// What one entry adds to a table, and the cells that it's added to.
pub data Mark { value: Cell, places: [Int; 4] }

pub fn mark_of(id: Id, size: TableSize) -> Mark {
  claim 0 <= result.places[0] < result.places[1] < result.places[2] < result.places[3] < size
  claim every word in 0..words_per_cell { result.value[word] == word_of(id, word) }
  claim every quarter in 0..4 { result.places[quarter] == place_of(id, size, quarter) }

  digest = sha256.sha256(id)
  words = ids.to_words(id)
  checksum = digest.be64(16) else panic("a digest has 32 bytes")
  var places = [0; 4]
  for quarter in 0..4 {
    hash = digest.be32(4 * quarter) else panic("a digest has 32 bytes")
    places[quarter] = quarter * (size / 4) + Int(hash) % (size / 4)
  }

  Mark { value: [1, words[0], words[1], words[2], words[3], words[4], checksum], places }
}

// One system's summary of the entries that it recorded in one hour.
pub data Table { hour: Hour, cells: List<Cell> } where TableSize.of(cells.size) is not none

pub fn Table.empty(hour: Hour, size: TableSize) -> Table {
  claim result.hour == hour and result.cells.size == size and are_cells_of(result.cells, [])

  Table { hour, cells: List.filled(size, empty_cell) }
}

pub fn Table.add(edit self, id: Id) {
  claim @hour == old @hour and @cells.size == old @cells.size
  claim every entries: List<Id> {
    if are_cells_of(old @cells, entries) { are_cells_of(@cells, entries + [id]) }
  }

  mark = mark_of(id, @cells.size)
  spec before = @cells
  for quarter, place in mark.places {
    invariant @cells.size == before.size and @hour == old @hour
    invariant every at in 0..before.size {
      @cells[at]
        == if mark.places[..quarter].has(at) { plus(before[at], mark.value) } else { before[at] }
    }

    @cells[place] = plus(@cells[place], mark.value)
  }

  prove every at in 0..before.size {
    every word in 0..words_per_cell {
      (@cells[at][word] - before[at][word] - amount_of(id, before.size, at, word)) % (1 << 64) == 0
    }
  }
}

// The sum of all the entries, which doesn't depend on the table's size. Each quarter adds up to it,
// so this returns none for a table whose quarters differ.
pub fn Table.entry_sum(self) -> Cell? {
  // A true table is never taken for a damaged one.
  claim every entries: List<Id> {
    if are_cells_of(@cells, entries) {
      result is some(sum) and every word in 0..words_per_cell {
        (sum[word] - entries.sum(id => word_of(id, word))) % (1 << 64) == 0
      }
    }
  }

  sums = fold(@cells, 4)
  prove every entries: List<Id> {
    if are_cells_of(@cells, entries) {
      every quarter in 0..4 {
        sums[quarter] == sums[0] and every word in 0..words_per_cell {
          (sums[quarter][word] - entries.sum(id => word_of(id, word))) % (1 << 64) == 0
        }
      }
    }
  } by {
    every_entry_is_in_each_quarter(entries)
  }

  if sums.all(sum => sum == sums[0]) { sums[0] } else { none }
}

// No real hour has 2^32 entries. A larger count is a sender's slip, such as little-endian words.
pub fn Table.has_real_counts(self) -> Bool {
  claim every entries: List<Id> {
    if are_cells_of(@cells, entries) and entries.size < 1 << 32 { result }
  }

  prove every id: Id {
    every index in 0..@cells.size { 0 <= amount_of(id, @cells.size, index, 0) <= 1 }
  }

  @cells.all(cell => count_of(cell) < 1 << 32)
}

// A table counts its entries, so it's empty only if it has none.
pub proof fn counts_entries(table: Table, entries: List<Id>) {
  require are_cells_of(table.cells, entries)
  claim table.entry_sum() is some(sum) and count_of(sum) == entries.size
  claim entries.is_empty() or any cell in table.cells { cell != empty_cell }

  prove every id: Id { word_of(id, 0) == 1 } by { unfold word_of(id, 0) }
  prove entries.sum(id => word_of(id, 0)) == entries.size
  prove if every cell in table.cells { cell == empty_cell } { are_cells_of(table.cells, []) }
}

// Whether two tables of one hour could be of the same entries, going by all that the smaller says.
pub fn Table.is_consistent_with(self, other: Table) -> Bool {
  // If the larger is of some entries, the smaller passes exactly when it's of those entries too.
  claim every entries: List<Id> {
    if @cells.size >= other.cells.size and are_cells_of(@cells, entries) {
      result == are_cells_of(other.cells, entries)
    }
  }

  claim every entries: List<Id> {
    if @cells.size < other.cells.size and are_cells_of(other.cells, entries) {
      result == are_cells_of(@cells, entries)
    }
  }

  if @cells.size >= other.cells.size {
    folds_to(@cells, other.cells)
  } else {
    folds_to(other.cells, @cells)
  }
}

fn folds_to(larger: [Cell], smaller: [Cell]) -> Bool {
  require FoldSize.of(larger.size) is not none,
    FoldSize.of(smaller.size) is not none,
    smaller.size <= larger.size
  claim every entries: List<Id> {
    if are_cells_of(larger, entries) { result == are_cells_of(smaller, entries) }
  }

  fold(larger, smaller.size) == smaller
}

// A table's size, or down to one cell for each quarter.
type FoldSize = Int where 4 <= it <= max_cells and (it & (it - 1)) == 0

// The cells that the same entries would make at a smaller size. Sizes are powers of two, so entries
// that share a cell in a larger table share one in a smaller table too.
fn fold(cells: [Cell], size: FoldSize) -> List<Cell> {
  require FoldSize.of(cells.size) is not none, size <= cells.size
  claim result.size == size
  claim every entries: List<Id> {
    if are_cells_of(cells, entries) { are_cells_of(result, entries) }
  }

  var folded = List.filled(size, empty_cell)
  proof nothing_is_folded_at_first(cells.size, size)
  for index, cell in cells {
    invariant every entries: List<Id> {
      if are_cells_of(cells, entries) { is_folded_up_to(folded, entries, cells.size, index) }
    }

    place = index / (cells.size / 4) * (size / 4) + index % (size / 4)
    spec before = folded
    folded[place] = plus(folded[place], cell)
    prove every entries: List<Id> {
      if are_cells_of(cells, entries) { is_folded_up_to(folded, entries, cells.size, index + 1) }
    } by {
      fold_one_cell(cells, before, folded, entries, index)
    }
  }

  prove every entries: List<Id> {
    if are_cells_of(cells, entries) { are_cells_of(folded, entries) }
  } by {
    all_is_folded_at_last(folded, entries, cells.size)
  }

  folded
}

spec fn is_sent_as(cells: [Cell], bytes: [u8]) -> Bool {
  bytes.size == cells.size * bytes_per_cell and every index in 0..cells.size {
    every word in 0..words_per_cell {
      bytes.be64(index * bytes_per_cell + 8 * word) == cells[index][word]
    }
  }
}

pub fn Table.encode(self) -> List<u8> {
  claim is_sent_as(@cells, result)

  var bytes = List<u8>()
  for cell in @cells {
    spec before = bytes
    for done, word in cell {
      invariant bytes.size == before.size + 8 * done and bytes[..before.size] == before
      invariant every at in 0..done { bytes.be64(before.size + 8 * at) == cell[at] }

      bytes.put_be64(word)
    }
  }

  bytes
}

pub fn decode(hour: Hour, bytes: [u8]) -> Table? {
  claim (result is not none)
    == (bytes.size % bytes_per_cell == 0 and TableSize.of(bytes.size / bytes_per_cell) is not none)
  claim if result is some(table) { table.hour == hour and is_sent_as(table.cells, bytes) }

  size = try TableSize.of(bytes.size / bytes_per_cell)
  if bytes.size != size * bytes_per_cell { return none }
  var cells = List.filled(size, empty_cell)
  for index, edit cell in cells {
    for word in 0..words_per_cell {
      cell[word] = try bytes.be64(index * bytes_per_cell + 8 * word)
    }
  }

  Table { hour, cells }
}

pub proof fn reads_back(table: Table) { claim decode(table.hour, table.encode()) == table }
