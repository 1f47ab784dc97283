// Invertible Bloom lookup tables, and the form in which they're sent.
import ./hours { Hour }

const words_per_cell = 7
pub const bytes_per_cell = 8 * words_per_cell
pub const max_cells = 65_536

// The number of cells in a table.
pub type TableSize = Int
  where 16 <= it <= max_cells and (it & (it - 1)) == 0, "must be a power of two from 16 to 65536"

// A count, five words of identifiers and a checksum. Each is a sum modulo 2^64.
pub type Cell = [u64; words_per_cell]

// One system's summary of the entries that it recorded in one hour.
pub data Table { hour: Hour, cells: List<Cell> } where TableSize.of(cells.size) is not none

pub fn decode(hour: Hour, bytes: [u8]) -> Table? {
  size = try TableSize.of(bytes.size / bytes_per_cell)
  if bytes.size != size * bytes_per_cell { return none }
  var cells = List<Cell>.filled(size, [0; words_per_cell])
  for index, edit cell in cells {
    for word in 0..words_per_cell {
      cell[word] = try bytes.be64(index * bytes_per_cell + 8 * word)
    }
  }

  Table { hour, cells }
}
