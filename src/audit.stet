// Compares two neighbors' saved tables. Nothing that's worked out here is saved, so a table that
// comes late is used by the next request.
import cores
import server/saved_state
import server/store
import ./chain { Link }
import ./difference { Difference }
import ./findings { Finding }
import ./hours { Hour }
import ./iblt { Table, TableSize }
import ./rejection { Rejection }
import ./state { database, Filing, State }

// What two neighbors sent for one hour, and how it differs.
pub data Comparison {
  link: Link,
  hour: Hour,
  upstream: Filing?,
  downstream: Filing?,
  difference: Difference,
}

pub type Status =
  | agree       // They have the same entries.
  | differ      // Every entry that only one of them has is named.
  | unresolved  // They differ, by too much to decode.
  | mismatch    // They haven't sent tables of the same size.
  | waiting     // At least one of them hasn't sent a table.

pub fn Comparison.status(self) -> Status {
  claim (result is :agree) == (@difference is :decoded(strays) and strays.is_empty())
  claim (result is :unresolved) == (@difference is :unresolved)
  claim (result is :differ) == (@difference is :decoded(strays) and not strays.is_empty())
  claim (result is :waiting)
    == (@difference is :incomparable and (@upstream is none or @downstream is none))

  match @difference {
    :decoded(strays) => if strays.is_empty() { :agree } else { :differ }
    :unresolved => :unresolved
    :incomparable => if @upstream is none or @downstream is none { :waiting } else { :mismatch }
  }
}

// The line that replies give for a link and an hour, before any counts of findings.
pub fn Comparison.text(self) -> Text {
  entries = "entries={count_or_dash(@upstream)}/{count_or_dash(@downstream)}"
  cells = "cells={sizes_or_dash(@upstream)}/{sizes_or_dash(@downstream)}"
  "{@status().name} {@hour.text()} {@link.text()} {entries} {cells}"
}

fn count_or_dash(filing: Filing?) -> Text { "{(filing else return "-").entry_count()}" }

fn sizes_or_dash(filing: Filing?) -> Text { filing?.sizes_text() else "-" }

spec fn both_sent(state: State, link: Link, hour: Hour, size: Int) -> Bool {
  state.has_sent(link.upstream, hour, size) and state.has_sent(link.downstream, hour, size)
}

// Whether `found` is the upstream system's saved table of this hour and size, less its neighbor's.
spec fn is_found_at(state: State, link: Link, hour: Hour, size: Int, found: Difference) -> Bool {
  opaque
  any sent: Table {
    any received: Table {
      sent.hour == hour
        and sent.cells.size == size
        and state.holds(link.upstream, sent)
        and received.hour == hour
        and received.cells.size == size
        and state.holds(link.downstream, received)
        and identical(found, difference.between(sent, received))
    }
  }
}

// Whether `found` comes from the smallest size that both have sent and that decodes. It's
// unresolved only if no such size decodes, and incomparable only if they share none.
spec fn is_difference(state: State, link: Link, hour: Hour, found: Difference) -> Bool {
  opaque
  if found is :incomparable {
    return every size: TableSize { not both_sent(state, link, hour, size) }
  }

  any size: TableSize {
    both_sent(state, link, hour, size)
      and is_found_at(state, link, hour, size, found)
      and every other: TableSize {
        if both_sent(state, link, hour, other) and (other < size or found is :unresolved) {
          is_found_at(state, link, hour, other, :unresolved)
        }
      }
  }
}

// Once tables of some size have decoded, no larger table changes what's named, whatever is in its
// cells. `earlier` and `later` are any two states with the same tables up to that size.
pub proof fn larger_tables_change_nothing(
  earlier: State,
  later: State,
  link: Link,
  hour: Hour,
  size: TableSize,
  decoded: Difference,
  named: Difference,
  found: Difference,
) {
  require both_sent(earlier, link, hour, size), decoded is :decoded(_)
  require is_found_at(earlier, link, hour, size, decoded)
  require every smaller: TableSize {
    if smaller <= size { is_alike_at(earlier, later, link, hour, smaller) }
  }

  require is_difference(earlier, link, hour, named), is_difference(later, link, hour, found)
  claim identical(found, named)

  prove every at: TableSize {
    every a: Difference {
      every b: Difference {
        if at <= size
            and both_sent(earlier, link, hour, at)
            and is_found_at(earlier, link, hour, at, a)
            and (is_found_at(earlier, link, hour, at, b) or is_found_at(later, link, hour, at, b)) {
          identical(a, b)
        }
      }
    }
  } by {
    one_difference(earlier, link, hour, at, a, b)
  }
}

// Whether the two states have the same pair of tables to compare at this size, or neither has one.
spec fn is_alike_at(earlier: State, later: State, link: Link, hour: Hour, size: Int) -> Bool {
  both_sent(earlier, link, hour, size) == both_sent(later, link, hour, size)
    and every table: Table {
      if table.hour == hour and table.cells.size == size and both_sent(earlier, link, hour, size) {
        earlier.holds(link.upstream, table) == later.holds(link.upstream, table)
          and earlier.holds(link.downstream, table) == later.holds(link.downstream, table)
      }
    }
}

// One pair of tables has just one difference.
proof fn one_difference(
  state: State,
  link: Link,
  hour: Hour,
  size: Int,
  a: Difference,
  b: Difference,
) {
  claim if is_found_at(state, link, hour, size, a) and is_found_at(state, link, hour, size, b) {
    identical(a, b)
  }
}

spec fn is_comparison(state: State, link: Link, hour: Hour, comparison: Comparison) -> Bool {
  comparison.link == link
    and comparison.hour == hour
    and comparison.upstream == state.filing_of(link.upstream, hour)
    and comparison.downstream == state.filing_of(link.downstream, hour)
    and is_difference(state, link, hour, comparison.difference)
}

// Each comparison reads the tables that are saved when it begins.
spec fn was_compared(link: Link, hour: Hour, comparison: Comparison) -> Bool {
  any saved_state.Database<State>.state(_) returned state {
    is_comparison(state, link, hour, comparison)
  }
}

pub spec fn was_found(link: Link, hour: Hour, found: Difference) -> Bool {
  any saved_state.Database<State>.state(_) returned state {
    is_difference(state, link, hour, found)
  }
}

pub data Audit { comparison: Comparison, findings: List<Finding> }

// Whether this is what the saved tables say of one link and hour: its comparison, and its strays as
// they're classed by the same link's differences in the hour before and the hour after.
pub spec fn is_audit(link: Link, hour: Hour, audited: Audit) -> Bool {
  was_compared(link, hour, audited.comparison)
    and if audited.comparison.difference is :decoded(strays) {
      any previous: Difference {
        any next: Difference {
          was_found(link, hour.previous(), previous)
            and was_found(link, hour.next(), next)
            and audited.findings == findings.classify(strays, previous, next)
        }
      }
    } else {
      audited.findings.is_empty()
    }
}

// This fails with TooLarge if it comes to tables of more than `max_size` cells.
pub fn of_hour(link: Link, hour: Hour, max_size: Int) -> Audit {
  claim if succeeds { is_audit(link, hour, result) }

  previous = compare(link, hour.previous(), max_size).difference
  current = compare(link, hour, max_size)
  audit(previous, current, compare(link, hour.next(), max_size).difference)
}

// Audits each hour from `first` to `last` in order, as `of_hour` would, but decodes each only once.
// `make_room` is called at the start and before each time slice, when at most two hours are held.
pub fn each_hour<E>(
  link: Link,
  first: Hour,
  last: Hour,
  max_size: Size,
  time_slice: Duration,
  make_room: fn(Size) fails E,
  visit: fn(Audit),
) {
  make_room(max_size)
  var previous = compare(link, first.previous(), max_size).difference
  var current = compare(link, first, max_size)
  while current.hour <= last {
    invariant was_found(link, current.hour.previous(), previous)
    invariant was_compared(link, current.hour, current)

    make_room(max_size)
    slice_end = Clock.monotonic() + time_slice
    while current.hour <= last and Clock.monotonic() < slice_end {
      invariant was_found(link, current.hour.previous(), previous)
      invariant was_compared(link, current.hour, current)

      next = compare(link, current.hour.next(), max_size)
      audited = audit(previous, current, next.difference)

      // The claims in overview.stet are proved through this loop, and rest on this step.
      prove is_audit(link, current.hour, audited)
      visit(audited)
      previous = current.difference
      current = next
    }
  }
}

fn audit(previous: Difference, comparison: Comparison, next: Difference) -> Audit {
  :decoded(strays) = comparison.difference else return Audit { comparison, findings: [] }
  Audit { comparison, findings: findings.classify(strays, previous, next) }
}

// A comparison needs larger tables than its caller has the memory for.
pub data TooLarge {}

// Calls `work` with the size of each link's largest tables in these hours. Larger ones may arrive
// meanwhile. It's then called again with their sizes, which can happen once for each link and size.
pub fn with_largest_sizes<R: Owned, E>(
  links: [Link],
  first: Hour,
  last: Hour,
  work: fn([Size]) -> R fails E | TooLarge,
) -> R {
  loop {
    return work(largest_sizes(links, first, last)) catch TooLarge(_) { continue }
  }
}

pub fn compare(link: Link, hour: Hour, max_size: Int) -> Comparison {
  claim if succeeds { was_compared(link, hour, result) }

  compare_in(database.state(), link, hour, max_size)
}

fn compare_in(snapshot: Frozen<State>, link: Link, hour: Hour, max_size: Int) -> Comparison {
  claim if succeeds { is_comparison(snapshot, link, hour, result) }

  (upstream, downstream) = filings(snapshot, link, hour)
  sizes = shared_sizes(upstream, downstream)
  prove every size: TableSize { sizes.has(size) == both_sent(snapshot, link, hour, size) }

  // True tables name the same entries at any size that decodes. But a larger table may be false in
  // a way that the smaller ones can't show, so the smallest is tried first.
  for at, size in sizes {
    invariant every i in 0..at { is_found_at(snapshot, link, hour, sizes[i], :unresolved) }

    if size > max_size { fail TooLarge {} }
    found = difference_at(snapshot, link, hour, size)
    if found is :decoded(_) {
      return Comparison { link, hour, upstream, downstream, difference: found }
    }
  }

  found: Difference = if sizes.is_empty() { :incomparable } else { :unresolved }
  prove if not sizes.is_empty() { is_found_at(snapshot, link, hour, sizes[0], :unresolved) }
  Comparison { link, hour, upstream, downstream, difference: found }
}

fn filings(snapshot: Frozen<State>, link: Link, hour: Hour) -> (Filing?, Filing?) {
  claim if succeeds {
    result.0 == snapshot.filing_of(link.upstream, hour)
      and result.1 == snapshot.filing_of(link.downstream, hour)
  }

  store.read_state(copy snapshot, state => {
    (state.filing(link.upstream, hour), state.filing(link.downstream, hour))
  })
}

fn difference_at(snapshot: Frozen<State>, link: Link, hour: Hour, size: TableSize) -> Difference {
  claim if succeeds {
    is_found_at(snapshot, link, hour, size, result) and result is not :incomparable
  }

  claim before difference.between(sent, _) { sent.cells.size == size }

  (sent, received) = store.read_state(copy snapshot, state => {
    (state.table(link.upstream, hour, size), state.table(link.downstream, hour, size))
  })

  cores.compute(() => difference.between(sent, received)) else fail Rejection.busy
}

// For each link, the size of the largest tables that may be compared in any of these hours, or 0.
pub fn largest_sizes(links: [Link], first: Hour, last: Hour) -> List<Size> {
  links.map(link => Size(largest_size(link, first, last) else 0))
}

fn largest_size(link: Link, first: Hour, last: Hour) -> TableSize? {
  store.read_state(database.state(), state => {
    var sizes = List<TableSize>()
    for number in Int(first)..=Int(last) {
      upstream = state.filing(link.upstream, Hour(number))
      downstream = state.filing(link.downstream, Hour(number))
      sizes.push(shared_sizes(upstream, downstream).max() else continue)
    }

    sizes.max()
  })
}

// The sizes that both have sent, from the smallest up.
fn shared_sizes(upstream: Filing?, downstream: Filing?) -> List<TableSize> {
  claim result.is_sorted()
  claim every size: TableSize {
    result.has(size)
      == (upstream is some(a) and a.sizes.has(size) and downstream is some(b) and b.sizes.has(size))
  }

  theirs = (downstream else return []).sizes
  (upstream else return []).sizes.filter(size => theirs.has(size)).sorted()
}
