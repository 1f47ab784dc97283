// Reconciles a range of hours for each pair of neighbors, and writes the reply.
import ./audit
import ./chain { Chain, Link }
import ./hours { Hour }
import ./matching { Entry, Matcher, Outcome }
import ./report { Lines }

// What a reply says of one link. `gaps` has an overview's line for each of the outcome's undecoded
// hours. The entries' lines are only written as they're sent.
pub data Reconciliation { link: Link, first: Hour, last: Hour, gaps: List<Text>, outcome: Outcome }

// It fails with audit.TooLarge if it comes to tables of more than `max_size` cells.
pub fn of_range(chain: Chain, first: Hour, last: Hour, max_size: Int) -> List<Reconciliation> {
  chain.links().map(link => of_link(link, first, last, max_size))
}

// Each hour is compared once, so a table that arrives meanwhile counts in every line or in none.
fn of_link(link: Link, first: Hour, last: Hour, max_size: Int) -> Reconciliation {
  var matcher = Matcher(first, audit.compare(link, first.previous(), max_size).difference)
  var gaps = List<Text>()
  while matcher.hour <= last {
    comparison = audit.compare(link, matcher.hour.next(), max_size)
    if comparison.hour <= last and comparison.difference is not :decoded(_) {
      gaps.push(report.status_line(comparison))
    }

    matcher.add(take comparison.difference)
  }

  Reconciliation { link, first, last, gaps, outcome: matcher.finish() }
}

pub Reconciliation is Lines {
  fn line_count(self) -> Int { 1 + @gaps.size + @outcome.entries.size }

  fn line(self, number: Int) -> Text {
    if number == 0 { return @heading() }
    if number <= @gaps.size { return @gaps[number - 1] }
    entry_line(@link, @outcome.entries[number - 1 - @gaps.size])
  }
}

fn Reconciliation.heading(self) -> Text {
  all_hours = Int(@last) - Int(@first) + 1
  decoded = "hours={all_hours - @outcome.undecoded.size}/{all_hours}"
  range = "{@first.text()} {@last.text()}"
  "{@outcome.verdict().name} {range} {@link.text()} {decoded} {tally(@outcome)}"
}

fn tally(outcome: Outcome) -> Text {
  missing = outcome.entries.count(entry => entry.fate is :missing)
  extra = outcome.entries.count(entry => entry.fate is :extra)
  pending = outcome.entries.count(entry => entry.fate is :pending(_))
  late = outcome.entries.count(entry => entry.fate is :late(_))
  "missing={missing} extra={extra} pending={pending} late={late} delayed={outcome.delayed}"
}

fn entry_line(link: Link, entry: Entry) -> Text {
  name = "{entry.id} {link.text()}"
  hour = entry.hour.text()
  match entry.fate {
    :missing => "missing {name} sent={hour}"
    :extra => "extra {name} received={hour}"
    :pending(needs) => {
      "pending {name} only={report.system_at(link, entry.holder)} hour={hour} needs={needs.text()}"
    }
    :late(received) => "late {name} sent={hour} received={received.text()}"
  }
}
