// Subtracts one system's table from its neighbor's, and peels out the entries that only one has.
import ./iblt { Cell, Table, TableSize }
import ./ids { Id }

// Entries are copied from the upstream system to the downstream one.
pub type Side = upstream | downstream

// Each entry that only one of two systems has, and which of them has it.
pub type Strays = Map<Id, Side>

pub type Difference =
  | incomparable     // The tables' sizes or hours don't match.
  | unresolved       // They differ, by too much to decode.
  | decoded(Strays)  // With no strays, they agree.

pub fn between(upstream: Table, downstream: Table) -> Difference {
  if upstream.hour != downstream.hour or upstream.cells.size != downstream.cells.size {
    return :incomparable
  }

  cells = List.filled_by(upstream.cells.size, index => {
    iblt.minus(upstream.cells[index], downstream.cells[index])
  })

  :decoded(peel(cells) else return :unresolved)
}

// Finds a cell that holds just one entry, and takes that entry out of all of its cells, which may
// leave others with just one. Returns none unless that empties every cell.
fn peel(take cells: List<Cell>) -> Strays? {
  size = TableSize(cells.size)
  var strays = Strays(), to_visit = List.filled_by(size, index => index)
  while to_visit.pop() is some(index) {
    (id, side) = lone_entry(cells[index], index, size) else continue

    // With true tables, each entry comes out once and empties a cell for good. Made-up ones could
    // keep this loop going forever.
    if strays.has(id) or strays.size == size { return none }

    mark = iblt.mark_of(id, size)
    for place in mark.places {
      cells[place] = iblt.minus(cells[place], signed(mark.value, side))
      to_visit.push(place)
    }

    strays[id] = side
  }

  if cells.all(cell => cell == iblt.empty_cell) { strays } else { none }
}

// A count of 1 may also be two entries from one side and one from the other, but then the checksum
// doesn't match.
fn lone_entry(cell: Cell, index: Int, size: TableSize) -> (Id, Side)? {
  side: Side = if cell[0] == 1 { :upstream } else { :downstream }
  value = signed(cell, side)
  if value[0] != 1 { return none }
  id = try ids.from_words([value[1], value[2], value[3], value[4], value[5]])
  mark = iblt.mark_of(id, size)
  if mark.value == value and mark.places.has(index) { (id, side) } else { none }
}

// The downstream table is the one that's subtracted, so its entries appear negated.
fn signed(value: Cell, side: Side) -> Cell {
  match side {
    :upstream => value
    :downstream => iblt.minus(iblt.empty_cell, value)
  }
}
