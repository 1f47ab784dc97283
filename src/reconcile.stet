// Reconciles a range of hours for each pair of neighbors, and writes the reply.
import ./audit { Comparison }
import ./chain { Chain, Link }
import ./hours { Hour }
import ./ids
import ./listing { Lines }
import ./matching { Entry, History, Matcher, Offset, Outcome }

// The most entries that one reply may list, over all of its links.
const max_entries = 200_000

// This leaves room to decode an hour that's as full as it can be, and to keep its strays. About a
// quarter is to spare, since an upload beside it takes more than the listener reserves for one.
const bytes_to_match_a_cell = 512

pub fn memory_for_hour(max_size: Int) -> Int { bytes_to_match_a_cell * max_size }

// This leaves room for a list or a map of them to grow.
const bytes_to_keep_a_stray = 64

// About the most that a reconciliation keeps from one hour to the next: its entries, and the latest
// hour's strays. An hour has at most one stray for each cell of the tables that are there so far.
pub fn memory_to_keep(chain: Chain, first: Hour, last: Hour) -> Size {
  max_sizes = audit.largest_sizes(chain.links(), first.previous(), last.next())
  entries = min(max_sizes.sum() * (Int(last) - Int(first) + 1), max_entries)
  Size(bytes_to_keep_a_stray * (entries + (max_sizes.max() else 0)))
}

// What a reply says of one link. `gaps` has an overview's line for each of the outcome's undecoded
// hours. The entries' lines are only written as they're sent.
pub data Reconciliation { link: Link, first: Hour, last: Hour, gaps: List<Text>, outcome: Outcome }

// Whether the outcome is of one result for each of the link's hours, in the range and beside it.
spec fn is_reconciled(link: Link, first: Hour, last: Hour, pair: Reconciliation) -> Bool {
  pair.link == link
    and pair.first == first
    and pair.last == last
    and pair.outcome.history.last_in_range() == Int(last) - Int(first) + 1
    and were_found(link, first, pair.outcome.history)
}

spec fn were_found(link: Link, first: Hour, history: History) -> Bool {
  every offset, found in history.differences {
    any hour: Hour {
      Int(hour) == Int(first) - 1 + offset and audit.was_found(link, hour, found)
    }
  }
}

// `reserve` is given the memory that the next hour needs, beyond what's in use already.
pub fn of_range<E>(
  chain: Chain,
  first: Hour,
  last: Hour,
  reserve: fn(Int) fails E,
) -> List<Reconciliation> {
  proved require first <= last
  claim if succeeds {
    result.size == chain.links().size
      and every at, link in chain.links() { is_reconciled(link, first, last, result[at]) }
  }

  claim if succeeds { result.sum(pair => pair.outcome.entries.size) <= 200_000 }

  var pairs = List<Reconciliation>(), room = max_entries
  links = chain.links()
  for done, link in links {
    invariant pairs.size == done
      and every at in 0..done { is_reconciled(links[at], first, last, pairs[at]) }

    pair = of_link(link, first, last, room, reserve)
    room -= pair.outcome.entries.size
    pairs.push(pair)
  }

  pairs
}

// Each hour is compared once, so a table that arrives meanwhile counts in every line or in none.
fn of_link<E>(
  link: Link,
  first: Hour,
  last: Hour,
  room: Int,
  reserve: fn(Int) fails E,
) -> Reconciliation {
  proved require first <= last
  claim if succeeds {
    is_reconciled(link, first, last, result) and result.outcome.entries.size <= room
  }

  var matcher = Matcher(compare(link, first.previous(), reserve).difference)
  var gaps = List<Text>()
  while hour_at(first, matcher.hour) <= last {
    invariant matcher.hour <= Int(last) - Int(first) + 2
    invariant matcher.hour == 0 or matcher.entry_count() <= room

    comparison = compare(link, hour_at(first, matcher.hour + 1), reserve)
    if comparison.hour <= last and comparison.difference is not :decoded(_) {
      gaps.push(comparison.text())
    }

    matcher.add(comparison.difference, room)
  }

  Reconciliation { link, first, last, gaps, outcome: matcher.finish() }
}

fn hour_at(first: Hour, offset: Offset) -> Hour { Hour(Int(first) - 1 + offset) }

// Memory is reserved an hour at a time. What a request holds counts on top of what it has reserved,
// so one reservation for the whole range would keep uploads waiting until they got ERR busy.
fn compare<E>(link: Link, hour: Hour, reserve: fn(Int) fails E) -> Comparison {
  claim if succeeds {
    result.hour == hour and audit.was_found(link, hour, result.difference)
  }

  audit.with_largest_sizes([link], hour, hour, max_sizes => {
    reserve(memory_for_hour(max_sizes[0]))
    audit.compare(link, hour, max_sizes[0])
  })
}

pub Reconciliation is Lines {
  fn line_count(self) -> Int { 1 + @gaps.size + @outcome.entries.size }

  fn line(self, number: Int) -> Text {
    claim if number == 0 { result == @heading() }
    claim every at, gap in @gaps {
      if number == 1 + at { result == gap }
    }

    claim every at, entry in @outcome.entries {
      if number == 1 + @gaps.size + at { result == entry_line(@link, @first, entry) }
    }

    if number == 0 { return @heading() }
    if number <= @gaps.size { return @gaps[number - 1] }
    entry_line(@link, @first, @outcome.entries[number - 1 - @gaps.size])
  }
}

fn Reconciliation.heading(self) -> Text {
  all_hours = Int(@last) - Int(@first) + 1
  decoded = "hours={all_hours - @outcome.undecoded.size}/{all_hours}"
  range = "{@first.text()} {@last.text()}"
  "{@outcome.verdict().name} {range} {@link.text()} {decoded} {tally(@outcome)}"
}

fn tally(outcome: Outcome) -> Text {
  missing = outcome.entries.count(entry => entry.kind is :missing)
  extra = outcome.entries.count(entry => entry.kind is :extra)
  pending = outcome.entries.count(entry => entry.kind is :pending(_))
  late = outcome.entries.count(entry => entry.kind is :late(_))
  "missing={missing} extra={extra} pending={pending} late={late} delayed={outcome.delayed}"
}

fn entry_line(link: Link, first: Hour, entry: Entry) -> Text {
  id = ids.from_words(entry.id) else panic("an entry's words were made from an identifier")
  name = "{id} {link.text()}"
  hour = hour_at(first, entry.hour).text()
  match entry.kind {
    :unmatched => panic("an outcome's entries have all been classed")
    :missing => "missing {name} sent={hour}"
    :extra => "extra {name} received={hour}"
    :pending(needs) => {
      holder = link.system_at(entry.holder)
      "pending {name} only={holder} hour={hour} needs={hour_at(first, needs).text()}"
    }
    :late(received) => "late {name} sent={hour} received={hour_at(first, received).text()}"
  }
}
