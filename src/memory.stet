// Decides what memory each request reserves, and when. sessions.stet does the waiting.
//
// The estimates go by the sizes of the tables that are there, so that a request about small ones
// needn't wait behind requests about large ones. The listener reserves an upload's memory as it
// reads the table, and SENT needs none.
//
// What a request holds counts on top of what it has reserved. One reservation for a whole range
// would keep uploads waiting until they got ERR busy, so a long request reserves again as it goes.
import runtime
import server/listener
import server/slots
import ./audit
import ./chain { Chain }
import ./difference
import ./hours { Hour }
import ./overview { Overview }
import ./reconcile { Reconciliation }
import ./rejection { Rejection }
import ./report { Section }
import ./sessions { Session }

// A send gives up what was reserved before it.
pub spec fn is_reserved(bytes: Int) -> Bool {
  has_reserved(bytes) and after listener.Connection.send(_, _) returned _ { has_reserved(bytes) }
}

spec fn has_reserved(needed: Int) -> Bool {
  any listener.Connection.reserve_memory(_, bytes) returned _ { bytes >= needed }
}

// ## Reports

// These leave room for tables that are as full of differences as they can be.
const bytes_to_audit_a_cell = 640
const bytes_to_keep_a_finding = 96

fn bytes_to_audit(max_size: Int) -> Int { bytes_to_audit_a_cell * max_size }

// Links are audited one at a time, and a report keeps the findings of each, which are at most one
// for every cell.
fn bytes_to_report(max_sizes: [Size]) -> Int {
  claim every size in max_sizes { result >= bytes_to_audit(size) }

  bytes_to_audit(max_sizes.max() else 0) + bytes_to_keep_a_finding * max_sizes.sum()
}

// A report reserves once, for all of its work.
pub fn run_report(
  edit connection: listener.Connection,
  edit session: Session,
  chain: Chain,
  hour: Hour,
) -> List<Section> {
  claim before difference.between(sent, _) { is_reserved(bytes_to_audit(sent.cells.size)) }

  audit.with_largest_sizes(chain.links(), hour.previous(), hour.next(), max_sizes => {
    session.reserve(edit connection, bytes_to_report(max_sizes))
    report.of_hour(chain, hour, max_sizes)
  })
}

// ## Overviews

// How long an overview works on one reservation. If it reserved for every hour, a month of small
// tables could wait behind other requests hundreds of times.
const time_slice = 100ms

// An overview keeps two hours' strays from one hour to the next.
fn bytes_kept_by_overview(max_size: Size) -> Size { Size(2 * bytes_to_keep_a_finding * max_size) }

// An overview waits for its turn, and then reserves as it begins each link and each time slice.
pub fn run_overview(
  edit connection: listener.Connection,
  edit session: Session,
  chain: Chain,
  first: Hour,
  last: Hour,
) -> List<Overview> {
  claim before difference.between(sent, _) { is_reserved(bytes_to_audit(sent.cells.size)) }

  audit.with_largest_sizes(chain.links(), first.previous(), last.next(), max_sizes => {
    max_size = max_sizes.max() else 0
    sessions.release(edit connection)
    in_turn("overviews", bytes_kept_by_overview(max_size), () => {
      overview.of_range(chain, first, last, max_size, time_slice, size => {
        session.reserve(edit connection, bytes_to_audit(size))
      })
    })
  })
}

// ## Reconciliations

// This leaves room to decode an hour that's as full as it can be, and to keep its strays. About a
// quarter is to spare, since an upload beside it takes more than the listener reserves for one.
const bytes_to_reconcile_a_cell = 512

// This leaves room for a list or a map of them to grow.
const bytes_to_keep_a_stray = 64

pub fn bytes_to_reconcile(max_size: Int) -> Int { bytes_to_reconcile_a_cell * max_size }

// About the most that a reconciliation keeps from one hour to the next: its entries, and the latest
// hour's strays. An hour has at most one stray for each cell.
fn bytes_kept_by_reconciliation(max_sizes: [Size], hour_count: Int) -> Size {
  entries = min(max_sizes.sum() * hour_count, reconcile.max_entries)
  Size(bytes_to_keep_a_stray * (entries + (max_sizes.max() else 0)))
}

// A reconciliation waits for its turn, and then reserves for each hour of each link.
pub fn run_reconciliation(
  edit connection: listener.Connection,
  edit session: Session,
  chain: Chain,
  first: Hour,
  last: Hour,
) -> List<Reconciliation> {
  proved require first <= last

  max_sizes = audit.largest_sizes(chain.links(), first.previous(), last.next())
  kept = bytes_kept_by_reconciliation(max_sizes, Int(last) - Int(first) + 1)
  sessions.release(edit connection)
  in_turn("reconciliations", kept, () => {
    reconcile.of_range(chain, first, last, size => {
      session.reserve(edit connection, bytes_to_reconcile(size))
    })
  })
}

// ## Turns

// A long request keeps some memory while it waits for its next reservation. Several could fill the
// memory between them and all be stuck, so only as many of one kind start as fit in a sixth of it.
// The rest queue for their turns.
fn in_turn<R, E>(kind: Str, kept: Size, work: fn() -> R fails E) -> R {
  room = Size((runtime.read(:memory_limit) else Size.max_items()) / 6)
  slots.run_when_free_by_size(kind, kept, room, forever, work) else fail Rejection.busy
}
