// Subtracts one system's table from its neighbor's, and peels out the entries that only one has.
import ./iblt { Cell, Table, TableSize }
import ./ids { Id }

// Entries are copied from the upstream system to the downstream one.
pub type Side = upstream | downstream

// Each entry that only one of two systems has, and which of them has it.
pub type Strays = Map<Id, Side>

pub type Difference =
  | incomparable     // The tables' sizes or hours don't match.
  | unresolved       // They differ, by too much to decode.
  | decoded(Strays)  // With no strays, they agree.

// What a stray adds to one word of one cell of the upstream table, less what it adds downstream.
spec fn share_of(id: Id, side: Side, size: TableSize, index: Int, word: Int) -> Int {
  amount = iblt.amount_of(id, size, index, word)
  if side is :upstream { amount } else { -amount }
}

spec fn net_of(strays: Strays, size: TableSize, index: Int, word: Int) -> Int {
  strays.entry_list().sum(stray => share_of(stray.key, stray.value, size, index, word))
}

spec fn is_blank(cells: [Cell]) -> Bool {
  every cell in cells { cell == iblt.empty_cell }
}

pub fn between(upstream: Table, downstream: Table) -> Difference {
  // Tables are compared exactly when their hours and sizes match.
  claim (result is :incomparable)
    == (upstream.hour != downstream.hour or upstream.cells.size != downstream.cells.size)

  // Tables agree exactly when they're the same, so a failure to decode never passes for agreement.
  claim (result is :decoded(strays) and strays.is_empty()) == (upstream == downstream)

  // The strays account for the whole difference, in every word of every cell.
  claim if result is :decoded(strays) {
    every index in 0..upstream.cells.size {
      every word in 0..7 {
        (
          upstream.cells[index][word] - downstream.cells[index][word]
            - net_of(strays, upstream.cells.size, index, word)
        ) % (1 << 64) == 0
      }
    }
  }

  if upstream.hour != downstream.hour or upstream.cells.size != downstream.cells.size {
    return :incomparable
  }

  cells = List.filled_by(upstream.cells.size, index => {
    iblt.minus(upstream.cells[index], downstream.cells[index])
  })

  :decoded(peel(cells) else return :unresolved)
}

// Systems that have the same entries agree, in whatever order they added them.
pub proof fn same_entries_agree(upstream: Table, downstream: Table, sent: [Id], received: [Id]) {
  require iblt.are_cells_of(upstream.cells, sent), iblt.are_cells_of(downstream.cells, received)
  require upstream.hour == downstream.hour, upstream.cells.size == downstream.cells.size
  require is_permutation(sent, received)
  claim between(upstream, downstream) is :decoded(strays) and strays.is_empty()
}

spec fn held_by(strays: Strays, side: Side) -> [Id] {
  strays.entry_list().filter(stray => stray.value == side).map(stray => stray.key)
}

// If each system were given the strays that the other holds, their entries would make the same
// table. So unless different entries do make the same table, the strays are exactly what they lack.
pub proof fn strays_make_up_the_difference(
  upstream: Table,
  downstream: Table,
  sent: [Id],
  received: [Id],
  strays: Strays,
) {
  require iblt.are_cells_of(upstream.cells, sent), iblt.are_cells_of(downstream.cells, received)
  require between(upstream, downstream) is :decoded(found) and identical(found, strays)
  claim every index in 0..upstream.cells.size {
    every word in 0..7 {
      (
        iblt.sum_of(sent + held_by(strays, :downstream), upstream.cells.size, index, word)
          - iblt.sum_of(received + held_by(strays, :upstream), upstream.cells.size, index, word)
      ) % (1 << 64) == 0
    }
  } by {
    net_by_sides(strays, upstream.cells.size, index, word)
  }
}

proof fn net_by_sides(strays: Strays, size: TableSize, index: Int, word: Int) {
  claim net_of(strays, size, index, word)
    == iblt.sum_of(held_by(strays, :upstream), size, index, word)
      - iblt.sum_of(held_by(strays, :downstream), size, index, word)
}

// Finds a cell that holds just one entry, and takes that entry out of all of its cells, which may
// leave others with just one. Returns none unless that empties every cell.
fn peel(take cells: List<Cell>) -> Strays? {
  require TableSize.of(cells.size) is not none
  claim (result is some(strays) and strays.is_empty()) == is_blank(old cells)
  claim if result is some(strays) {
    every index in 0..(old cells).size {
      every word in 0..7 {
        ((old cells)[index][word] - net_of(strays, (old cells).size, index, word)) % (1 << 64) == 0
      }
    }
  }

  spec start = cells
  size = TableSize(cells.size)
  var strays = Strays(), to_visit = List.filled_by(size, index => index)
  while to_visit.pop() is some(index) {
    invariant cells.size == size
    invariant if strays.is_empty() { cells == start } else { not is_blank(start) }
    invariant every at in 0..size {
      every word in 0..7 {
        (start[at][word] - cells[at][word] - net_of(strays, size, at, word)) % (1 << 64) == 0
      }
    }

    (id, side) = lone_entry(cells[index], index, size) else continue

    // With true tables, each entry comes out once and empties a cell for good. Made-up ones could
    // keep this loop going forever.
    if strays.has(id) or strays.size == size { return none }

    mark = iblt.mark_of(id, size)
    spec before = cells
    for quarter, place in mark.places {
      invariant cells.size == size
      invariant every at in 0..size {
        cells[at]
          == if mark.places[..quarter].has(at) {
            iblt.minus(before[at], signed(mark.value, side))
          } else {
            before[at]
          }
      }

      cells[place] = iblt.minus(cells[place], signed(mark.value, side))
      to_visit.push(place)
    }

    // This keeps the proof of the last invariant short.
    prove every at in 0..size {
      every word in 0..7 {
        (before[at][word] - cells[at][word] - share_of(id, side, size, at, word)) % (1 << 64) == 0
      }
    }

    strays[id] = side
  }

  if cells.all(cell => cell == iblt.empty_cell) { strays } else { none }
}

// A count of 1 may also be two entries from one side and one from the other, but then the checksum
// doesn't match.
fn lone_entry(cell: Cell, index: Int, size: TableSize) -> (Id, Side)? {
  claim if result is not none { cell != iblt.empty_cell }

  // A cell that holds just one entry gives back that very identifier, and its side.
  claim every id: Id {
    every side: Side {
      if cell == signed(iblt.mark_of(id, size).value, side)
          and iblt.mark_of(id, size).places.has(index) {
        result == (id, side)
      }
    }
  }

  side: Side = if cell[0] == 1 { :upstream } else { :downstream }
  value = signed(cell, side)
  if value[0] != 1 { return none }
  id = try ids.from_words([value[1], value[2], value[3], value[4], value[5]])
  mark = iblt.mark_of(id, size)
  if mark.value == value and mark.places.has(index) { (id, side) } else { none }
}

// The downstream table is the one that's subtracted, so its entries appear negated.
fn signed(value: Cell, side: Side) -> Cell {
  match side {
    :upstream => value
    :downstream => iblt.minus(iblt.empty_cell, value)
  }
}
