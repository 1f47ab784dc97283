// Matches two neighbors' strays over a range of hours. A stray that only the upstream system has is
// a sending, and one that only the downstream system has is an arrival.
import ./difference { Difference, Side, Strays }
import ./hours { Hour }
import ./ids { Id }
import ./rejection { Rejection }

pub type Fate =
  | missing               // A sending that has no match.
  | extra                 // An arrival that has no match.
  | pending(needs: Hour)  // Either, while an hour that could hold its match isn't decoded.
  | late(received: Hour)  // A sending whose match arrived two or more hours later.

// A stray in the range that wasn't just delayed. A late arrival shares its sending's entry.
pub data Entry { id: Id, holder: Side, hour: Hour, fate: Fate }

// The entries are in the order in which they're listed. `undecoded` has only the range's hours.
pub data Outcome { entries: List<Entry>, delayed: Int, undecoded: List<Hour> }

pub type Verdict = incomplete | open | clear

pub fn Outcome.verdict(self) -> Verdict {
  if not @undecoded.is_empty() { return :incomplete }
  if @entries.all(entry => entry.fate is :late(_)) { :clear } else { :open }
}

// Takes each hour's difference in turn, from the hour before the range to the hour after it. A
// month can have tens of millions of strays, so the delayed ones are only counted.
pub type Matcher {
  first: Hour,
  pub readonly hour: Hour,  // The latest that has been added.
  unmatched: Strays,        // That hour's strays, less those that matched the hour before.
  entries: List<Entry>,     // For the range's hours before that one, earliest first.
  delayed: Int,
  undecoded: List<Hour>,  // Earliest first.
}

// `before` is the difference in the hour before `first`.
pub fn Matcher.new(first: Hour, take before: Difference) -> Matcher {
  hour = first.previous()
  undecoded: List<Hour> = if before is :decoded(_) { [] } else { [hour] }
  Matcher { first, hour, unmatched: strays_of(before), entries: [], delayed: 0, undecoded }
}

// Adds the next hour, which settles the one before it. No later hour takes an entry away, so this
// fails as soon as there would be more than `max_entries`.
pub fn Matcher.add(edit self, take difference: Difference, max_entries: Int) {
  if difference is not :decoded(_) { @undecoded.push(@hour.next()) }
  var next = strays_of(difference)
  var left = take_out_delayed(@unmatched, edit next)
  @delayed += @unmatched.size - left.size
  if @hour >= @first {
    take_out_late(edit @entries, edit left, @hour)
    if @entries.size + left.size > max_entries { fail Rejection.large }
    add_entries(edit @entries, left, @hour)
  }

  @unmatched = next
  @hour = @hour.next()
}

fn strays_of(take difference: Difference) -> Strays {
  if take difference is :decoded(strays) { strays } else { Strays() }
}

// Takes each stray that matches one of `earlier` out of `later`, and returns the rest of `earlier`.
fn take_out_delayed(earlier: Strays, edit later: Strays) -> Strays {
  left = earlier.filter((id, holder) => later.get(id) != other(holder))
  later.retain((id, holder) => earlier.get(id) != other(holder))
  left
}

table other(side: Side) -> Side {
  :upstream   => :downstream
  :downstream => :upstream
}

// Takes each arrival that matches an earlier sending out of `strays`. An hour has at most one
// arrival of an identifier, so the earliest sending gets it. An index of the sendings would double
// their memory, and looking up each of them takes less time than decoding a full table does.
fn take_out_late(edit entries: List<Entry>, edit strays: Strays, hour: Hour) {
  for edit entry in entries {
    if entry.fate is :missing and strays.get(entry.id) == :downstream {
      strays.swap_remove(entry.id)
      entry.fate = :late(hour)
    }
  }
}

fn add_entries(edit entries: List<Entry>, strays: Strays, hour: Hour) {
  for id, holder in strays {
    entries.push(Entry {
      id,
      holder,
      hour,
      fate: if holder is :upstream { :missing } else { :extra },
    })
  }
}

// The latest hour that was added is the one after the range.
pub fn Matcher.finish(take self) -> Outcome {
  (first, last) = (@first, @hour.previous())
  var entries = take @entries
  for edit entry in entries {
    if entry.fate is :late(_) { continue }
    if @undecoded.last_where(hour => could_hold_match(hour, entry, first, last)) is some(needs) {
      entry.fate = :pending(needs)
    }
  }

  entries.sort_by(entry => (rank(entry.fate), Int(entry.hour), entry.id[..]))
  undecoded = @undecoded.filter(hour => first <= hour <= last)
  Outcome { entries, delayed: @delayed, undecoded }
}

fn could_hold_match(hour: Hour, entry: Entry, first: Hour, last: Hour) -> Bool {
  hour == entry.hour.previous() or hour == entry.hour.next() or match entry.holder {
    :upstream => entry.hour < hour <= last
    :downstream => first <= hour < entry.hour
  }
}

table rank(fate: Fate) -> Int {
  :missing    => 0
  :extra      => 1
  :pending(_) => 2
  :late(_)    => 3
}
