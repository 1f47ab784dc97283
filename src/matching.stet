// Matches two neighbors' strays over a range of hours. A stray that only the upstream system has is
// a sending, and one that only the downstream system has is an arrival.
part matching_rules

import ./difference { Difference, Side }
import ./ids { Id, Words }
import ./rejection { Rejection }

// An hour, counted from the one before the range. So the range begins at 1.
pub type Offset = u16

// A Matcher's entries are `unmatched` or `late`. When it finishes, each unmatched one becomes
// `missing`, `extra` or `pending`.
pub type EntryKind =
  | unmatched               // It has no match yet.
  | missing                 // A sending that has no match.
  | extra                   // An arrival that has no match.
  | pending(needs: Offset)  // Either, while an hour that could hold its match isn't decoded.
  | late(received: Offset)  // A sending whose match arrived two or more hours later.

// A stray in the range that wasn't just delayed. A late arrival shares its sending's entry.
//
// This takes 48 bytes. With an Id and Hours it would take twice that, and the fullest reply would
// leave too little of 128 MB for an upload.
pub data Entry { id: Words, holder: Side, hour: Offset, kind: EntryKind }

// Whether it's a sending that a later arrival could still match.
fn Entry.is_awaited(self) -> Bool { @kind is :unmatched and @holder is :upstream }

// An hour's strays, with each identifier in words as an Entry has it.
type PackedStrays = Map<Words, Side>

// The entries are in the order in which they're listed. `undecoded` has only the range's hours.
pub type Outcome {
  pub readonly entries: List<Entry>,
  pub readonly delayed: Int,
  pub readonly undecoded: List<Offset>,
  pub readonly history: ProofOnly<History>,
}
  claim @history.has_right_delays() and @delayed == @history.delays.sum(strays => strays.size)
  claim @history.is_accounted_for(@entries, @history.last_in_range())
  claim has_right_late_matches(@entries)
  claim every entry in @entries { @history.has_right_kind(entry, @history.last_in_range()) }
  claim every hour: Offset {
    @undecoded.has(hour) == (1 <= hour <= @history.last_in_range() and @history.is_undecoded(hour))
  }
  claim @history.differences.size <= 1 << 16

pub type Verdict = incomplete | open | clear

pub fn Outcome.verdict(self) -> Verdict {
  // A pair is clear only if the whole range was decoded, and each stray in it has a match. No two
  // share one, since every stray is accounted for just once.
  claim if result is :clear {
    every hour in 1..=@history.last_in_range() {
      not @history.is_undecoded(hour) and every id: Words {
        every side: Side {
          if @history.has(id, hour, side) {
            @history.matches_next(id, hour, side)
              or @history.matches_previous(id, hour, side)
              or any entry in @entries { entry.kind is :late(_) and covers(entry, id, hour, side) }
          }
        }
      }
    }
  }

  if not @undecoded.is_empty() { return :incomplete }
  if @entries.all(entry => entry.kind is :late(_)) { :clear } else { :open }
}

// Takes each hour's difference in turn, from the hour before the range to the hour after it. A
// month can have tens of millions of strays, so the delayed ones are only counted.
pub type Matcher {
  pub readonly hour: Offset,  // The latest that has been added.
  unmatched: PackedStrays,    // That hour's strays, less those that matched the hour before.
  entries: List<Entry>,       // For the range's hours before that one, earliest first.
  delayed: Int,
  undecoded: List<Offset>,  // Earliest first.
  pub readonly history: ProofOnly<History>,
}
  claim @history.differences.size == @hour + 1
  claim @history.has_right_delays() and @delayed == @history.delays.sum(strays => strays.size)
  claim @history.is_accounted_for(@entries, @hour - 1)
  claim every id: Words {
    every side: Side {
      (@unmatched.get(id) == side)
        == (@history.has(id, @hour, side) and not @history.matches_previous(id, @hour, side))
    }
  }
  claim has_right_late_matches(@entries) and every entry in @entries { is_before(entry, @hour) }
  claim is_in_order(@entries) and @undecoded.is_sorted()
  claim every hour: Offset { @undecoded.has(hour) == @history.is_undecoded(hour) }

// `before` is the difference in the hour before the range.
pub fn Matcher.new(before: Difference) -> Matcher {
  claim result.hour == 0 and identical(result.history.differences[0], before)

  history: ProofOnly<History> = proof_only(History { differences: [before], delays: [] })
  undecoded: List<Offset> = if before is :decoded(_) { [] } else { [0] }
  Matcher { hour: 0, unmatched: packed_strays(before), entries: [], delayed: 0, undecoded, history }
}

// Adds the next hour, which settles the one before it. No later hour takes an entry away, so this
// fails as soon as there would be more than `max_entries`.
pub fn Matcher.add(edit self, difference: Difference, max_entries: Int) {
  claim identical(@history.differences, old @history.differences + [difference])
  claim fails == (@entry_count() > max_entries)

  var next = packed_strays(difference)
  delays = take_out_delayed(edit @unmatched, edit next)
  @delayed += delays.size
  @history = proof_only(
    History { differences: @history.differences + [difference], delays: @history.delays + [delays] }
  )
  if @hour >= 1 {
    take_out_late(edit @entries, edit @unmatched, @hour)
    add_entries(edit @entries, @unmatched, @hour)
  }

  @unmatched = next
  @hour += 1
  if difference is not :decoded(_) { @undecoded.push(@hour) }
  if @entries.size > max_entries { fail Rejection.large }
}

pub spec fn Matcher.entry_count(self) -> Int { @entries.size }

fn packed_strays(difference: Difference) -> PackedStrays {
  claim every id: Words {
    every side: Side { (result.get(id) == side) == holds(difference, id, side) }
  }

  var packed = PackedStrays()
  if difference is :decoded(strays) {
    for id, holder in strays {
      invariant every text, side in strays {
        _rest.has(text) or packed.get(ids.to_words(text)) == side
      }

      invariant every words, side in packed {
        any text, other in strays { ids.to_words(text) == words and other == side }
      }

      // No other identifier has these words, since each comes back out of its own.
      prove every text: Id {
        if ids.to_words(text) == ids.to_words(id) { text == id }
      } by {
        ids.comes_back(text)
        ids.comes_back(id)
      }

      packed[ids.to_words(id)] = holder
    }
  }

  packed
}

// Takes the strays that match out of both hours, and returns the earlier hour's.
fn take_out_delayed(edit earlier: PackedStrays, edit later: PackedStrays) -> PackedStrays {
  claim every id: Words {
    if (old earlier).get(id) is some(side) and (old later).get(id) == opposite(side) {
      result.get(id) == side and not earlier.has(id) and not later.has(id)
    } else {
      not result.has(id)
        and earlier.get(id) == (old earlier).get(id)
        and later.get(id) == (old later).get(id)
    }
  }

  delays = earlier.filter((id, holder) => later.get(id) is some(side) and side != holder)
  earlier.retain((id, _) => not delays.has(id))
  later.retain((id, _) => not delays.has(id))
  delays
}

// Takes each arrival that matches an earlier sending out of `strays`. An hour has at most one
// arrival of an identifier, so the earliest sending gets it. An index of the sendings would double
// their memory, and looking up each of them takes less time than decoding a full table does.
fn take_out_late(edit entries: List<Entry>, edit strays: PackedStrays, hour: Offset) {
  proved require every entry in entries { is_before(entry, hour) }
  proved require is_in_order(entries) and has_right_late_matches(entries)
  claim every entry in entries { is_before(entry, hour + 1) and entry.hour < hour }
  claim is_in_order(entries) and has_right_late_matches(entries)
  claim every entry in entries { not has_arrived(entry, strays, hour) }

  claim is_moved(old entries, old strays, entries, strays, hour)

  for at, edit entry in entries {
    invariant entries.size == (old entries).size
    invariant every i in 0..entries.size {
      entries[i] == (old entries)[i]
        or (i < at
          and (old entries)[i].is_awaited()
          and entries[i] == Entry { ..(old entries)[i], kind: :late(hour) })
    }

    invariant every i in 0..at { not has_arrived(entries[i], strays, hour) }

    invariant has_right_late_matches(entries)
    invariant every i in 0..at {
      every j in 0..entries.size {
        if entries[j].kind == :late(hour) and entries[i].id == entries[j].id {
          strays.get(entries[i].id) is none
        }
      }
    }

    invariant is_moved(old entries, old strays, entries, strays, hour)

    if entry.is_awaited() and strays.get(entry.id) == :downstream {
      strays.swap_remove(entry.id)
      entry.kind = :late(hour)
    }
  }
}

fn add_entries(edit entries: List<Entry>, strays: PackedStrays, hour: Offset) {
  proved require hour >= 1
    and every entry in entries { is_before(entry, hour + 1) and entry.hour < hour }
  proved require is_in_order(entries) and has_right_late_matches(entries)
  proved require every entry in entries { not has_arrived(entry, strays, hour) }
  claim every entry in entries { is_before(entry, hour + 1) }
  claim is_in_order(entries) and has_right_late_matches(entries)
  claim every id: Words {
    every at: Int {
      every side: Side {
        listed(entries, id, at, side)
          == listed(old entries, id, at, side) + Int(at == hour and strays.get(id) == side)
      }
    }
  }

  for id, holder in strays { entries.push(Entry { id, holder, hour, kind: :unmatched }) }
}

// The latest hour that was added is the one after the range.
pub fn Matcher.finish(take self) -> Outcome {
  claim identical(result.history, @history) and result.entries.size == @entry_count()

  last = Int(@hour) - 1
  spec history = @history
  var entries = take @entries
  spec before = entries
  for at, edit entry in entries {
    invariant entries.size == before.size and entries[at..] == before[at..]
    invariant every i in 0..at { history.has_right_kind(entries[i], last) }

    if entry.kind is :late(_) { continue }
    needed = @undecoded.last_where(hour => could_hold_match(hour, entry, last))
    entry.kind = match needed {
      some(hour) => :pending(hour)
      none => if entry.holder is :upstream { :missing } else { :extra }
    }
  }

  // An identifier's words are in the same order as its text.
  entries.sort_by(entry => (rank(entry.kind), entry.hour, entry.id[..]))
  entries.shrink_to_fit()
  undecoded = @undecoded.filter(hour => 1 <= hour <= last)
  Outcome { entries, delayed: @delayed, undecoded, history: @history }
}

fn could_hold_match(hour: Int, entry: Entry, last: Int) -> Bool {
  (hour - entry.hour).abs() == 1 or match entry.holder {
    :upstream => entry.hour < hour <= last
    :downstream => 1 <= hour < entry.hour
  }
}

table rank(kind: EntryKind) -> Int {
  :missing    => 0
  :extra      => 1
  :pending(_) => 2
  :late(_)    => 3
  :unmatched  => panic("entries are classed before they're sorted")
}
