// Reconciles a range of hours for each pair of neighbors, and writes the reply.
import ./audit { Comparison }
import ./chain { Chain, Link }
import ./hours { Hour }
import ./ids
import ./listing { Lines }
import ./matching { Entry, History, Matcher, Offset, Outcome }

// The most entries that one reply may list, over all of its links.
pub const max_entries = 200_000

// What a reply says of one link. `gaps` has an overview's line for each of the outcome's undecoded
// hours. The entries' lines are only written as they're sent.
pub data Reconciliation { link: Link, first: Hour, last: Hour, gaps: List<Text>, outcome: Outcome }

// Whether the outcome is of one result for each of the link's hours, in the range and beside it.
spec fn is_reconciled(link: Link, first: Hour, last: Hour, pair: Reconciliation) -> Bool {
  pair.link == link
    and pair.first == first
    and pair.last == last
    and pair.outcome.history.last_in_range() == Int(last) - Int(first) + 1
    and were_found(link, first, pair.outcome.history)
}

spec fn were_found(link: Link, first: Hour, history: History) -> Bool {
  every offset, found in history.differences {
    any hour: Hour {
      Int(hour) == Int(first) - 1 + offset and audit.was_found(link, hour, found)
    }
  }
}

// `make_room` is called before each hour, with the size of the largest tables that it may compare.
pub fn of_range<E>(
  chain: Chain,
  first: Hour,
  last: Hour,
  make_room: fn(Size) fails E,
) -> List<Reconciliation> {
  proved require first <= last
  claim if succeeds {
    result.size == chain.links().size
      and every at, link in chain.links() { is_reconciled(link, first, last, result[at]) }
  }

  claim if succeeds { result.sum(pair => pair.outcome.entries.size) <= 200_000 }

  var pairs = List<Reconciliation>(), room = max_entries
  links = chain.links()
  for done, link in links {
    invariant pairs.size == done
      and every at in 0..done { is_reconciled(links[at], first, last, pairs[at]) }

    pair = of_link(link, first, last, room, make_room)
    room -= pair.outcome.entries.size
    pairs.push(pair)
  }

  pairs
}

// Each hour is compared once, so a table that arrives meanwhile counts in every line or in none.
fn of_link<E>(
  link: Link,
  first: Hour,
  last: Hour,
  room: Int,
  make_room: fn(Size) fails E,
) -> Reconciliation {
  proved require first <= last
  claim if succeeds {
    is_reconciled(link, first, last, result) and result.outcome.entries.size <= room
  }

  var matcher = Matcher(compare(link, first.previous(), make_room).difference)
  var gaps = List<Text>()
  while hour_at(first, matcher.hour) <= last {
    invariant matcher.hour <= Int(last) - Int(first) + 2
    invariant matcher.hour == 0 or matcher.entry_count() <= room

    comparison = compare(link, hour_at(first, matcher.hour + 1), make_room)
    if comparison.hour <= last and comparison.difference is not :decoded(_) {
      gaps.push(comparison.text())
    }

    matcher.add(comparison.difference, room)
  }

  Reconciliation { link, first, last, gaps, outcome: matcher.finish() }
}

fn hour_at(first: Hour, offset: Offset) -> Hour { Hour(Int(first) - 1 + offset) }

fn compare<E>(link: Link, hour: Hour, make_room: fn(Size) fails E) -> Comparison {
  claim if succeeds {
    result.hour == hour and audit.was_found(link, hour, result.difference)
  }

  audit.with_largest_sizes([link], hour, hour, max_sizes => {
    make_room(max_sizes[0])
    audit.compare(link, hour, max_sizes[0])
  })
}

pub Reconciliation is Lines {
  fn line_count(self) -> Int { 1 + @gaps.size + @outcome.entries.size }

  fn line(self, number: Int) -> Text {
    claim if number == 0 { result == @heading() }
    claim every at, gap in @gaps {
      if number == 1 + at { result == gap }
    }

    claim every at, entry in @outcome.entries {
      if number == 1 + @gaps.size + at { result == entry_line(@link, @first, entry) }
    }

    if number == 0 { return @heading() }
    if number <= @gaps.size { return @gaps[number - 1] }
    entry_line(@link, @first, @outcome.entries[number - 1 - @gaps.size])
  }
}

fn Reconciliation.heading(self) -> Text {
  all_hours = Int(@last) - Int(@first) + 1
  decoded = "hours={all_hours - @outcome.undecoded.size}/{all_hours}"
  range = "{@first.text()} {@last.text()}"
  "{@outcome.verdict().name} {range} {@link.text()} {decoded} {tally(@outcome)}"
}

fn tally(outcome: Outcome) -> Text {
  missing = outcome.entries.count(entry => entry.kind is :missing)
  extra = outcome.entries.count(entry => entry.kind is :extra)
  pending = outcome.entries.count(entry => entry.kind is :pending(_))
  late = outcome.entries.count(entry => entry.kind is :late(_))
  "missing={missing} extra={extra} pending={pending} late={late} delayed={outcome.delayed}"
}

fn entry_line(link: Link, first: Hour, entry: Entry) -> Text {
  id = ids.from_words(entry.id) else panic("an entry's words were made from an identifier")
  name = "{id} {link.text()}"
  hour = hour_at(first, entry.hour).text()
  match entry.kind {
    :unmatched => panic("an outcome's entries have all been classed")
    :missing => "missing {name} sent={hour}"
    :extra => "extra {name} received={hour}"
    :pending(needs) => {
      holder = link.system_at(entry.holder)
      "pending {name} only={holder} hour={hour} needs={hour_at(first, needs).text()}"
    }
    :late(received) => "late {name} sent={hour} received={hour_at(first, received).text()}"
  }
}
