// Compares two neighbors' saved tables. Nothing that's worked out here is saved, so a table that
// comes late is used by the next request.
import cores
import server/store
import ./chain { Link }
import ./difference { Difference }
import ./findings { Finding }
import ./hours { Hour }
import ./iblt { TableSize }
import ./rejection { Rejection }
import ./state { Filing, State }

// What two neighbors sent for one hour, and how it differs.
pub data Comparison {
  link: Link,
  hour: Hour,
  upstream: Filing?,
  downstream: Filing?,
  difference: Difference,
}

pub type Status =
  | agree       // They have the same entries.
  | differ      // Every entry that only one of them has is named.
  | unresolved  // They differ, by too much to decode.
  | mismatch    // They haven't sent tables of the same size.
  | waiting     // At least one of them hasn't sent a table.

pub fn Comparison.status(self) -> Status {
  claim (result is :agree) == (@difference is :decoded(strays) and strays.is_empty())
  claim (result is :unresolved) == (@difference is :unresolved)

  match @difference {
    :decoded(strays) => if strays.is_empty() { :agree } else { :differ }
    :unresolved => :unresolved
    :incomparable => if @upstream is none or @downstream is none { :waiting } else { :mismatch }
  }
}

pub data Audit { comparison: Comparison, findings: List<Finding> }

// Audits each hour from `first` to `last` in turn. Each is decoded once, and only three are held at
// a time.
pub fn each_hour(snapshot: Frozen<State>, link: Link, first: Hour, last: Hour, visit: fn(Audit)) {
  var previous = compare(snapshot, link, first.previous()).difference
  var current = compare(snapshot, link, first)
  while current.hour <= last {
    next = compare(snapshot, link, current.hour.next())
    visit(audit(previous, current, next.difference))
    previous = current.difference
    current = next
  }
}

fn audit(previous: Difference, comparison: Comparison, next: Difference) -> Audit {
  :decoded(strays) = comparison.difference else return Audit { comparison, findings: [] }
  Audit { comparison, findings: findings.classify(strays, previous, next) }
}

fn compare(snapshot: Frozen<State>, link: Link, hour: Hour) -> Comparison {
  (upstream, downstream) = store.read_state(copy snapshot, state => {
    (state.filing(link.upstream, hour), state.filing(link.downstream, hour))
  })

  // If true tables don't decode, nor do smaller ones. But a larger table may be false in a way that
  // the smaller ones can't show, and it mustn't hide what they name.
  var found = Difference.incomparable
  for size in reverse shared_sizes(upstream, downstream) {
    found = difference_at(snapshot, link, hour, size)
    if found is :decoded(_) { break }
  }

  Comparison { link, hour, upstream, downstream, difference: found }
}

fn difference_at(snapshot: Frozen<State>, link: Link, hour: Hour, size: TableSize) -> Difference {
  (sent, received) = store.read_state(copy snapshot, state => {
    (state.table(link.upstream, hour, size), state.table(link.downstream, hour, size))
  })

  cores.compute(() => difference.between(sent, received)) else fail Rejection.busy
}

// The size of the largest tables that would be compared in any of these hours.
pub fn largest_size(snapshot: Frozen<State>, link: Link, first: Hour, last: Hour) -> TableSize? {
  store.read_state(copy snapshot, state => {
    var sizes = List<TableSize>()
    for number in Int(first)..=Int(last) {
      upstream = state.filing(link.upstream, Hour(number))
      downstream = state.filing(link.downstream, Hour(number))
      sizes.push(shared_sizes(upstream, downstream).max() else continue)
    }

    sizes.max()
  })
}

// The sizes that both have sent, from the smallest up.
fn shared_sizes(upstream: Filing?, downstream: Filing?) -> List<TableSize> {
  theirs = (downstream else return []).sizes
  (upstream else return []).sizes.filter(size => theirs.has(size))
}
