// The saved tables. They're kept on disk, since every hour adds more.
import server/saved_state
import server/store
import ./hours { Hour }
import ./iblt { Cell, Table }
import ./rejection { Rejection }

data SavedTable { cells: List<Cell> }

pub type State {
  // The key is the system, the hour and the number of cells.
  tables: store.Table<(Text, Hour, Int), SavedTable, store.OnDisk> = store.Table(),
}

pub State is store.Tables

pub const database = saved_state.Database<State>.new()

pub State is saved_state.Stored {
  fn rules(before: State, after: State, edit tx: saved_state.Tx) {
    tables_are_fixed = after.tables.all_old_rows(before.tables, _ => false)
    tx.guard_rule("an accepted table is never changed or removed", tables_are_fixed)
  }
}

// Sending the same table again changes nothing, so a system can retry after a lost reply.
pub fn State.accept(edit self, system: Str, table: Table, now: Moment) {
  if table.hour >= hours.containing(now) { fail Rejection.early }
  if @tables.get((system, table.hour, table.cells.size)) is some(saved) {
    if saved.cells != table.cells { fail Rejection.conflict }
    return
  }

  @tables.insert((system, table.hour, table.cells.size), SavedTable { cells: table.cells })
}
