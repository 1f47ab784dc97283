// Invertible Bloom lookup tables, and the form in which they're sent.
//
// A table is split into four quarters, and an entry is added to one cell in each. So its four cells
// are always different ones.
import sha256
import ./hours { Hour }
import ./ids { Id }

const words_per_cell = 7
pub const bytes_per_cell = 8 * words_per_cell
pub const max_cells = 65_536

// The number of cells in a table.
pub type TableSize = Int
  where 16 <= it <= max_cells and (it & (it - 1)) == 0, "must be a power of two from 16 to 65536"

// A count, five words of identifiers and a checksum. Each is a sum modulo 2^64.
pub type Cell = [u64; words_per_cell]

pub const empty_cell: Cell = [0; words_per_cell]

fn plus(a: Cell, b: Cell) -> Cell {
  var sum = a
  for word in 0..words_per_cell { sum[word] = a[word] +% b[word] }
  sum
}

pub fn minus(a: Cell, b: Cell) -> Cell {
  claim every word in 0..words_per_cell { result[word] == a[word] -% b[word] }

  var rest = a
  for word in 0..words_per_cell { rest[word] = a[word] -% b[word] }
  rest
}

// What one entry adds to a table, and the cells that it's added to.
pub data Mark { value: Cell, places: [Int; 4] }

pub fn mark_of(id: Id, size: TableSize) -> Mark {
  claim 0 <= result.places[0] < result.places[1] < result.places[2] < result.places[3] < size

  digest = sha256.sha256(id)
  words = ids.to_words(id)
  checksum = digest.be64(16) else panic("a digest has 32 bytes")
  var places = [0; 4]
  for quarter in 0..4 {
    hash = digest.be32(4 * quarter) else panic("a digest has 32 bytes")
    places[quarter] = quarter * (size / 4) + Int(hash) % (size / 4)
  }

  Mark { value: [1, words[0], words[1], words[2], words[3], words[4], checksum], places }
}

// One system's summary of the entries that it recorded in one hour.
pub data Table { hour: Hour, cells: List<Cell> } where TableSize.of(cells.size) is not none

pub fn Table.empty(hour: Hour, size: TableSize) -> Table {
  Table { hour, cells: List.filled(size, empty_cell) }
}

pub fn Table.add(edit self, id: Id) {
  mark = mark_of(id, @cells.size)
  for place in mark.places { @cells[place] = plus(@cells[place], mark.value) }
}

// The sum of all the entries, which doesn't depend on the table's size. Each quarter adds up to it,
// so this returns none for a table whose quarters differ.
pub fn Table.total(self) -> Cell? {
  var totals = [empty_cell; 4]
  for index, cell in @cells {
    quarter = index / (@cells.size / 4)
    totals[quarter] = plus(totals[quarter], cell)
  }

  if totals.all(total => total == totals[0]) { totals[0] } else { none }
}

// Whether two tables could be of the same entries, going by all that the smaller one says.
pub fn Table.is_consistent_with(self, other: Table) -> Bool {
  size = min(@cells.size, other.cells.size)
  @folded(size) == other.folded(size)
}

// The table that the same entries would make at a smaller size. Sizes are powers of two, so entries
// that share a cell in a larger table share one in a smaller table too.
fn Table.folded(self, size: TableSize) -> Table {
  require size <= @cells.size

  var cells = List.filled(size, empty_cell)
  for index, cell in @cells {
    place = folded_place(index, @cells.size, size)
    cells[place] = plus(cells[place], cell)
  }

  Table { hour: @hour, cells }
}

fn folded_place(index: Int, from: TableSize, to: TableSize) -> Int {
  index / (from / 4) * (to / 4) + index % (to / 4)
}

pub fn Table.encode(self) -> List<u8> {
  var bytes = List<u8>()
  for cell in @cells {
    for word in cell { bytes.put_be64(word) }
  }

  bytes
}

pub fn decode(hour: Hour, bytes: [u8]) -> Table? {
  size = try TableSize.of(bytes.size / bytes_per_cell)
  if bytes.size != size * bytes_per_cell { return none }
  var cells = List.filled(size, empty_cell)
  for index, edit cell in cells {
    for word in 0..words_per_cell {
      cell[word] = try bytes.be64(index * bytes_per_cell + 8 * word)
    }
  }

  Table { hour, cells }
}
