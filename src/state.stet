// The saved tables. They're kept on disk, since every hour adds more.
import sha256
import server/saved_state
import server/store
import ./hours { Hour }
import ./iblt { Cell, Table, TableSize }
import ./ids { Id }
import ./rejection { Rejection }

// What one system has sent for one hour. After an unresolved hour it sends a larger table, and the
// smaller one is kept, since its other neighbor may have only that size. `entry_sum` is what all of
// the hour's entries would add up to in one cell.
pub data Filing { entry_sum: Cell, sizes: List<TableSize> }

// This is the name that saved rows have. A reply's `total=` is something else, the hash total.
pub Filing is store.Row { entry_sum as "total" }

pub fn Filing.entry_count(self) -> u64 { iblt.count_of(@entry_sum) }

pub fn Filing.hash_total(self) -> u64 { iblt.checksum_of(@entry_sum) }

pub fn Filing.sizes_text(self) -> Text { @sizes.map(size => "{size}").join(",") }

// If a table is of some entries, its filing has their count and their hash total, at any size.
pub proof fn filing_totals_entries(filing: Filing, table: Table, entries: List<Id>) {
  require iblt.are_cells_of(table.cells, entries), table.entry_sum() == filing.entry_sum
  claim filing.entry_count() == entries.size
  claim filing.hash_total() == entries.sum(id => sha256.sha256(id).be64(16) else 0) % (1 << 64)

  iblt.counts_entries(table, entries)
  prove every id: Id { iblt.word_of(id, 6) == (sha256.sha256(id).be64(16) else 0) }
}

// A table is saved in pages, because one large row would hold up the whole store.
const cells_per_page = 1_024

data Page { cells: List<Cell> }

pub type State {
  filings: store.Table<(Text, Hour), Filing, store.OnDisk> = store.Table(),

  // The key is the system, the hour, the table's size and the page's number.
  pages: store.Table<(Text, Hour, Int, Int), Page, store.OnDisk> = store.Table(),
}

pub State is store.Tables

pub const database = saved_state.Database<State>.new()

pub State is saved_state.Stored {
  fn rules(before: State, after: State, edit tx: saved_state.Tx) {
    tables_are_fixed = after.pages.all_old_rows(before.pages, _ => false)
    kept_tables_are_fixed =
      tx.keeps_rule("an accepted table is never changed or removed", tables_are_fixed)
    proved require kept_tables_are_fixed

    // Reports find a table only through its filing.
    filings_only_grow = after.filings.all_changes(before.filings, (_, was, now) => keeps(was, now))
    kept_filings_only_grow = tx.keeps_rule("a filing keeps its sum and sizes", filings_only_grow)
    proved require kept_filings_only_grow

    pages_are_filed = after.pages.all_changes(before.pages, (key, _, _) => {
      (system, hour, size, _) = key
      not lists(before.filings.get((system, hour)), size)
        and lists(after.filings.get((system, hour)), size)
    })

    kept_pages_are_filed = tx.keeps_rule("a page is saved as its table is filed", pages_are_filed)
    proved require kept_pages_are_filed
  }
}

fn keeps(was: Filing?, now: Filing?) -> Bool {
  earlier = was else return true
  now is some(later)
    and later.entry_sum == earlier.entry_sum
    and earlier.sizes.all(size => later.sizes.has(size))
}

fn lists(filing: Filing?, size: Int) -> Bool {
  filing is some(found) and found.sizes.any(listed => listed == size)
}

pub spec fn State.filing_of(self, system: Str, hour: Hour) -> Filing? {
  @filings.row((system, hour))
}

// Whether the system has a table of this size on file for the hour.
pub spec fn State.has_sent(self, system: Str, hour: Hour, size: Int) -> Bool {
  @filing_of(system, hour) is some(filing) and any listed in filing.sizes { listed == size }
}

// Whether these are the cells that are saved for the system, at the table's hour and size.
pub spec fn State.holds(self, system: Str, table: Table) -> Bool {
  every index in 0..table.cells.size {
    @pages.row((system, table.hour, table.cells.size, index / cells_per_page)) is some(page)
      and page.cells.get(index % cells_per_page) == table.cells[index]
  }
}

pub fn State.filing(self, system: Str, hour: Hour) -> Filing? {
  claim result == @filing_of(system, hour)

  @filings.get((system, hour))
}

// The size has to be one of those in the system's filing for that hour.
pub fn State.table(self, system: Str, hour: Hour, size: TableSize) -> Table {
  claim result.hour == hour and result.cells.size == size and @holds(system, result)

  var cells = List<Cell>()
  for number in 0..size.ceil_div(cells_per_page) {
    invariant cells.size == min(number * cells_per_page, size)
    invariant every index in 0..cells.size {
      @pages.row((system, hour, size, index / cells_per_page)) is some(page)
        and page.cells.get(index % cells_per_page) == cells[index]
    }

    page = @pages.get((system, hour, size, number)) else panic("a filed table has all its pages")
    if page.cells.size != min(size - cells.size, cells_per_page) { panic("a page is saved whole") }
    cells.extend(page.cells)
  }

  Table { hour, cells }
}

// Whether this very table is on file for the system.
pub spec fn State.has_table(self, system: Str, table: Table) -> Bool {
  @has_sent(system, table.hour, table.cells.size) and @holds(system, table)
}

// The sum can't change. A repeat has to be the same table, and one at a new size has to be
// consistent with all the rest.
spec fn State.has_room_for(self, system: Str, table: Table) -> Bool {
  if @filing_of(system, table.hour) is some(filing) and table.entry_sum() != filing.entry_sum {
    return false
  }

  if @has_sent(system, table.hour, table.cells.size) { return @holds(system, table) }
  every earlier: Table {
    if earlier.hour == table.hour and @has_table(system, earlier) {
      table.is_consistent_with(earlier)
    }
  }
}

// Sending the same table again changes nothing, so a system can retry after a lost reply.
pub fn State.accept(edit self, system: Str, table: Table, now: Moment) {
  // An accepted table is on file, cell for cell, under its own system, hour and size.
  claim if succeeds { @has_table(system, table) }

  // It counts no more entries than a real hour could have.
  claim if succeeds {
    every cell in table.cells { cell[0] < 1 << 32 }
  }

  // A true table of fewer than that is never called damaged.
  claim every entries: List<Id> {
    if iblt.are_cells_of(table.cells, entries) and entries.size < 1 << 32 {
      never (fails Rejection.damaged)
    }
  }

  // Its filing has its sum, and lists no new size but its own. A refused table lists nothing.
  claim if succeeds {
    @filing_of(system, table.hour) is some(filed) and table.entry_sum() == filed.entry_sum
  }

  claim every listed: Int {
    @has_sent(system, table.hour, listed)
      == ((old self).has_sent(system, table.hour, listed)
        or (succeeds and listed == table.cells.size))
  }

  // The answer goes by the table, the time and that system's own tables. So it tells the sender
  // nothing about anyone else's.
  claim if table.hour >= hours.containing(now) {
    fails Rejection.early
  } else if table.entry_sum() is none or not table.has_real_counts() {
    fails Rejection.damaged
  } else if (old self).has_room_for(system, table) {
    succeeds
  } else {
    fails Rejection.conflict
  }

  // Nobody else's filing is touched, and nor is any other hour's.
  claim @filings.differs_only_at(old @filings, (system, table.hour))

  if table.hour >= hours.containing(now) { fail Rejection.early }
  entry_sum = table.entry_sum() else fail Rejection.damaged
  if not table.has_real_counts() { fail Rejection.damaged }
  var filing = @filing(system, table.hour) else Filing { entry_sum, sizes: [] }
  if filing.entry_sum != entry_sum { fail Rejection.conflict }

  size = TableSize(table.cells.size)
  if filing.sizes.has(size) {
    if @table(system, table.hour, size) != table { fail Rejection.conflict }
    return
  }

  if not @is_consistent(system, table, filing.sizes) { fail Rejection.conflict }

  filing.sizes.push(size)
  filing.sizes.sort()
  @filings.put((system, table.hour), filing)
  @save_pages(system, table)
}

fn State.is_consistent(self, system: Str, table: Table, sizes: [TableSize]) -> Bool {
  claim result == every earlier: Table {
    if earlier.hour == table.hour and sizes.has(earlier.cells.size) and @holds(system, earlier) {
      table.is_consistent_with(earlier)
    }
  }

  for done, size in sizes {
    invariant every earlier: Table {
      if earlier.hour == table.hour
          and sizes[..done].has(earlier.cells.size)
          and @holds(system, earlier) {
        table.is_consistent_with(earlier)
      }
    }

    saved = @table(system, table.hour, size)

    if not table.is_consistent_with(saved) { return false }
  }

  true
}

// What is saved for one system, hour and size is just one table.
pub proof fn holds_one(state: State, system: Str, a: Table, b: Table) {
  require a.hour == b.hour, a.cells.size == b.cells.size
  require state.holds(system, a), state.holds(system, b)
  claim a == b
}

fn State.save_pages(edit self, system: Str, table: Table) {
  claim @holds(system, table)

  size = table.cells.size
  for number in 0..size.ceil_div(cells_per_page) {
    cells = table.cells[number * cells_per_page..].first_items(cells_per_page)
    @pages.insert((system, table.hour, size, number), Page { cells })
  }
}
