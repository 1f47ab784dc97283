// Matches two neighbors' strays over a range of hours. A stray that only the upstream system has is
// a sending, and one that only the downstream system has is an arrival.
import ./difference { Difference, Side }
import ./ids { Words }
import ./rejection { Rejection }

// An hour, counted from the one before the range. So the range begins at 1.
pub type Offset = u16

pub type Fate =
  | missing                 // A sending that has no match.
  | extra                   // An arrival that has no match.
  | pending(needs: Offset)  // Either, while an hour that could hold its match isn't decoded.
  | late(received: Offset)  // A sending whose match arrived two or more hours later.

// A stray in the range that wasn't just delayed. A late arrival shares its sending's entry.
//
// This takes 48 bytes. With an Id and Hours it would take twice that, and the fullest reply would
// leave too little of 128 MB for an upload.
pub data Entry { id: Words, holder: Side, hour: Offset, fate: Fate }

// The entries are in the order in which they're listed. `undecoded` has only the range's hours.
pub data Outcome { entries: List<Entry>, delayed: Int, undecoded: List<Offset> }

pub type Verdict = incomplete | open | clear

pub fn Outcome.verdict(self) -> Verdict {
  if not @undecoded.is_empty() { return :incomplete }
  if @entries.all(entry => entry.fate is :late(_)) { :clear } else { :open }
}

type Strays = Map<Words, Side>

// Takes each hour's difference in turn, from the hour before the range to the hour after it. A
// month can have tens of millions of strays, so the delayed ones are only counted.
pub type Matcher {
  pub readonly hour: Offset,  // The latest that has been added.
  unmatched: Strays,          // That hour's strays, less those that matched the hour before.
  entries: List<Entry>,       // For the range's hours before that one, earliest first.
  delayed: Int,
  undecoded: List<Offset>,  // Earliest first.
}

// `before` is the difference in the hour before the range.
pub fn Matcher.new(before: Difference) -> Matcher {
  undecoded: List<Offset> = if before is :decoded(_) { [] } else { [0] }
  Matcher { hour: 0, unmatched: strays_of(before), entries: [], delayed: 0, undecoded }
}

// Adds the next hour, which settles the one before it. No later hour takes an entry away, so this
// fails as soon as there would be more than `max_entries`.
pub fn Matcher.add(edit self, difference: Difference, max_entries: Int) {
  var next = strays_of(difference)
  var left = take_out_delayed(@unmatched, edit next)
  @delayed += @unmatched.size - left.size
  if @hour >= 1 {
    take_out_late(edit @entries, edit left, @hour)
    if @entries.size + left.size > max_entries { fail Rejection.large }
    add_entries(edit @entries, left, @hour)
  }

  @unmatched = next
  @hour += 1
  if difference is not :decoded(_) { @undecoded.push(@hour) }
}

fn strays_of(difference: Difference) -> Strays {
  var packed = Strays()
  if difference is :decoded(strays) {
    for id, holder in strays { packed[ids.to_words(id)] = holder }
  }

  packed
}

// Takes each stray that matches one of `earlier` out of `later`, and returns the rest of `earlier`.
fn take_out_delayed(earlier: Strays, edit later: Strays) -> Strays {
  left = earlier.filter((id, holder) => later.get(id) != other(holder))
  later.retain((id, holder) => earlier.get(id) != other(holder))
  left
}

table other(side: Side) -> Side {
  :upstream   => :downstream
  :downstream => :upstream
}

// Takes each arrival that matches an earlier sending out of `strays`. An hour has at most one
// arrival of an identifier, so the earliest sending gets it. An index of the sendings would double
// their memory, and looking up each of them takes less time than decoding a full table does.
fn take_out_late(edit entries: List<Entry>, edit strays: Strays, hour: Offset) {
  for edit entry in entries {
    if entry.fate is :missing and strays.get(entry.id) == :downstream {
      strays.swap_remove(entry.id)
      entry.fate = :late(hour)
    }
  }
}

fn add_entries(edit entries: List<Entry>, strays: Strays, hour: Offset) {
  for id, holder in strays {
    entries.push(Entry {
      id,
      holder,
      hour,
      fate: if holder is :upstream { :missing } else { :extra },
    })
  }
}

// The latest hour that was added is the one after the range.
pub fn Matcher.finish(take self) -> Outcome {
  last = Int(@hour) - 1
  var entries = take @entries
  for edit entry in entries {
    if entry.fate is :late(_) { continue }
    if @undecoded.last_where(hour => could_hold_match(hour, entry, last)) is some(needs) {
      entry.fate = :pending(needs)
    }
  }

  // An identifier's words are in the same order as its text.
  entries.sort_by(entry => (rank(entry.fate), entry.hour, entry.id[..]))
  entries.shrink_to_fit()
  undecoded = @undecoded.filter(hour => 1 <= hour <= last)
  Outcome { entries, delayed: @delayed, undecoded }
}

fn could_hold_match(hour: Int, entry: Entry, last: Int) -> Bool {
  (hour - entry.hour).abs() == 1 or match entry.holder {
    :upstream => entry.hour < hour <= last
    :downstream => 1 <= hour < entry.hour
  }
}

table rank(fate: Fate) -> Int {
  :missing    => 0
  :extra      => 1
  :pending(_) => 2
  :late(_)    => 3
}
