// The saved tables. They're kept on disk, since every hour adds more.
import server/saved_state
import server/store
import ./hours { Hour }
import ./iblt { Cell, Table, TableSize }
import ./rejection { Rejection }

// What one system has sent for one hour. After an unresolved hour it sends a larger table, and the
// smaller one is kept, since its other neighbor may have only that size.
pub data Filing { total: Cell, sizes: List<TableSize> }

// A table is saved in pages, because one large row would hold up the whole store.
const cells_per_page = 1_024

data Page { cells: List<Cell> }

pub type State {
  filings: store.Table<(Text, Hour), Filing, store.OnDisk> = store.Table(),

  // The key is the system, the hour, the table's size and the page's number.
  pages: store.Table<(Text, Hour, Int, Int), Page, store.OnDisk> = store.Table(),
}

pub State is store.Tables

pub const database = saved_state.Database<State>.new()

pub State is saved_state.Stored {
  fn rules(before: State, after: State, edit tx: saved_state.Tx) {
    tables_are_fixed = after.pages.all_old_rows(before.pages, _ => false)
    kept_tables_are_fixed =
      tx.keeps_rule("an accepted table is never changed or removed", tables_are_fixed)
    proved require kept_tables_are_fixed

    // Reports find a table only through its filing.
    filings_only_grow = after.filings.all_changes(before.filings, (_, was, now) => keeps(was, now))
    kept_filings_only_grow = tx.keeps_rule("a filing keeps its total and sizes", filings_only_grow)
    proved require kept_filings_only_grow

    pages_are_filed = after.pages.all_changes(before.pages, (key, _, _) => {
      (system, hour, size, _) = key
      not lists(before.filings.get((system, hour)), size)
        and lists(after.filings.get((system, hour)), size)
    })

    kept_pages_are_filed = tx.keeps_rule("a page is saved as its table is filed", pages_are_filed)
    proved require kept_pages_are_filed
  }
}

fn keeps(was: Filing?, now: Filing?) -> Bool {
  earlier = was else return true
  now is some(later)
    and later.total == earlier.total
    and earlier.sizes.all(size => later.sizes.has(size))
}

fn lists(filing: Filing?, size: Int) -> Bool {
  filing is some(found) and found.sizes.any(listed => listed == size)
}

pub fn State.filing(self, system: Str, hour: Hour) -> Filing? { @filings.get((system, hour)) }

// The size has to be one of those in the system's filing for that hour.
pub fn State.table(self, system: Str, hour: Hour, size: TableSize) -> Table {
  var cells = List<Cell>()
  for page in @pages.all().under((system, hour, size)) { cells.extend(page.value().cells) }
  if cells.size != size { panic("a filing lists only tables that were saved whole") }
  Table { hour, cells }
}

// Sending the same table again changes nothing, so a system can retry after a lost reply.
pub fn State.accept(edit self, system: Str, table: Table, now: Moment) {
  if table.hour >= hours.containing(now) { fail Rejection.early }
  total = table.total() else fail Rejection.damaged
  var filing = @filing(system, table.hour) else Filing { total, sizes: [] }
  if filing.total != total { fail Rejection.conflict }

  size = TableSize(table.cells.size)
  if filing.sizes.has(size) {
    if @table(system, table.hour, size) != table { fail Rejection.conflict }
    return
  }

  for earlier in filing.sizes {
    if not table.is_consistent_with(@table(system, table.hour, earlier)) { fail Rejection.conflict }
  }

  filing.sizes.push(size)
  filing.sizes.sort()
  @filings.put((system, table.hour), filing)
  for number, cells in table.cells.chunks(cells_per_page) {
    @pages.insert((system, table.hour, size, number), Page { cells })
  }
}
