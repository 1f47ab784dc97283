// The saved tables. They're kept on disk, since every hour adds more.
import server/saved_state
import server/store
import ./hours { Hour }
import ./iblt { Cell, Table, TableSize }
import ./rejection { Rejection }

// What one system has sent for one hour. After an unresolved hour it sends a larger table, and the
// smaller one is kept, since its other neighbor may have only that size.
pub data Filing { total: Cell, sizes: List<TableSize> }

data SavedTable { cells: List<Cell> }

pub type State {
  filings: store.Table<(Text, Hour), Filing, store.OnDisk> = store.Table(),

  // The key is the system, the hour and the number of cells.
  tables: store.Table<(Text, Hour, Int), SavedTable, store.OnDisk> = store.Table(),
}

pub State is store.Tables

pub const database = saved_state.Database<State>.new()

pub State is saved_state.Stored {
  fn rules(before: State, after: State, edit tx: saved_state.Tx) {
    tables_are_fixed = after.tables.all_old_rows(before.tables, _ => false)
    tx.guard_rule("an accepted table is never changed or removed", tables_are_fixed)
  }
}

pub fn State.filing(self, system: Str, hour: Hour) -> Filing? { @filings.get((system, hour)) }

// The size has to be one of those in the system's filing for that hour.
pub fn State.table(self, system: Str, hour: Hour, size: TableSize) -> Table {
  saved = @tables.get((system, hour, size)) else panic("a filing lists only saved tables")
  Table { hour, cells: saved.cells }
}

// Sending the same table again changes nothing, so a system can retry after a lost reply.
pub fn State.accept(edit self, system: Str, table: Table, now: Moment) {
  if table.hour >= hours.containing(now) { fail Rejection.early }
  total = table.total() else fail Rejection.damaged
  size = TableSize(table.cells.size)
  if @tables.get((system, table.hour, size)) is some(saved) {
    if saved.cells != table.cells { fail Rejection.conflict }
    return
  }

  var filing = @filing(system, table.hour) else Filing { total, sizes: [] }
  if filing.total != total { fail Rejection.conflict }
  filing.sizes.push(size)
  filing.sizes.sort()
  @filings.put((system, table.hour), filing)
  @tables.insert((system, table.hour, size), SavedTable { cells: table.cells })
}
