// Matches two neighbors' strays over a range of hours. A stray that only the upstream system has is
// a sending, and one that only the downstream system has is an arrival.
import ./difference { Difference, Side, Strays }
import ./hours { Hour }
import ./ids { Id }

pub type Fate =
  | missing               // A sending that has no match.
  | extra                 // An arrival that has no match.
  | late(received: Hour)  // A sending whose match arrived two or more hours later.

// A stray in the range that wasn't just delayed. A late arrival shares its sending's entry.
pub data Entry { id: Id, holder: Side, hour: Hour, fate: Fate }

pub data Outcome { entries: List<Entry>, delayed: Int }

// Takes each hour's difference in turn, from the hour before the range to the hour after it. A
// month can have tens of millions of strays, so the delayed ones are only counted.
pub type Matcher {
  first: Hour,
  pub readonly hour: Hour,  // The latest that has been added.
  unmatched: Strays,        // That hour's strays, less those that matched the hour before.
  entries: List<Entry>,     // For the range's hours before that one, earliest first.
  delayed: Int,
}

// `before` is the difference in the hour before `first`.
pub fn Matcher.new(first: Hour, take before: Difference) -> Matcher {
  Matcher { first, hour: first.previous(), unmatched: strays_of(before), entries: [], delayed: 0 }
}

// Adds the next hour, which settles the one before it.
pub fn Matcher.add(edit self, take difference: Difference) {
  var next = strays_of(difference)
  var left = take_out_delayed(@unmatched, edit next)
  @delayed += @unmatched.size - left.size
  if @hour >= @first {
    take_out_late(edit @entries, edit left, @hour)
    add_entries(edit @entries, left, @hour)
  }

  @unmatched = next
  @hour = @hour.next()
}

fn strays_of(take difference: Difference) -> Strays {
  if take difference is :decoded(strays) { strays } else { Strays() }
}

// Takes each stray that matches one of `earlier` out of `later`, and returns the rest of `earlier`.
fn take_out_delayed(earlier: Strays, edit later: Strays) -> Strays {
  left = earlier.filter((id, holder) => later.get(id) != other(holder))
  later.retain((id, holder) => earlier.get(id) != other(holder))
  left
}

table other(side: Side) -> Side {
  :upstream   => :downstream
  :downstream => :upstream
}

// Takes each arrival that matches an earlier sending out of `strays`. An hour has at most one
// arrival of an identifier, so the earliest sending gets it. An index of the sendings would double
// their memory, and looking up each of them takes less time than decoding a full table does.
fn take_out_late(edit entries: List<Entry>, edit strays: Strays, hour: Hour) {
  for edit entry in entries {
    if entry.fate is :missing and strays.get(entry.id) == :downstream {
      strays.swap_remove(entry.id)
      entry.fate = :late(hour)
    }
  }
}

fn add_entries(edit entries: List<Entry>, strays: Strays, hour: Hour) {
  for id, holder in strays {
    entries.push(Entry {
      id,
      holder,
      hour,
      fate: if holder is :upstream { :missing } else { :extra },
    })
  }
}

// The latest hour that was added is the one after the range.
pub fn Matcher.finish(take self) -> Outcome {
  var entries = take @entries
  entries.sort_by(entry => (rank(entry.fate), Int(entry.hour), entry.id[..]))
  Outcome { entries, delayed: @delayed }
}

table rank(fate: Fate) -> Int {
  :missing => 0
  :extra   => 1
  :late(_) => 2
}
