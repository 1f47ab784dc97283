// The terms in which matching.stet's claims state the rules. None of this is compiled.
part of matching

// What the proofs know of the hours so far. `delays` has, for each hour but the latest, its strays
// that are matched with the next hour's.
pub spec data History { differences: List<Difference>, delays: List<PackedStrays> }

pub spec fn History.last_in_range(self) -> Int { @differences.size - 2 }

spec fn holds(difference: Difference, id: Words, side: Side) -> Bool {
  opaque
  difference is :decoded(strays)
    and any text, holder in strays { ids.to_words(text) == id and holder == side }
}

spec fn History.has(self, id: Words, hour: Int, side: Side) -> Bool {
  0 <= hour < @differences.size and holds(@differences[hour], id, side)
}

spec fn History.is_undecoded(self, hour: Int) -> Bool {
  0 <= hour < @differences.size and @differences[hour] is not :decoded(_)
}

// ## Delayed matches

spec fn History.matches_next(self, id: Words, hour: Int, side: Side) -> Bool {
  0 <= hour < @delays.size and @delays[hour].get(id) == side
}

spec fn History.matches_previous(self, id: Words, hour: Int, side: Side) -> Bool {
  @matches_next(id, hour - 1, opposite(side))
}

spec fn opposite(side: Side) -> Side {
  if side is :upstream { :downstream } else { :upstream }
}

// Opposite strays in adjacent hours are matched, unless the earlier has been used already.
spec fn History.has_right_delays(self) -> Bool {
  @delays.size == @differences.size - 1 and every id: Words {
    every hour: Int {
      every side: Side {
        @matches_next(id, hour, side)
          == (@has(id, hour, side)
            and @has(id, hour + 1, opposite(side))
            and not @matches_previous(id, hour, side))
      }
    }
  }
}

// ## Entries

// Whether the entry is of this stray, or is the late sending that it's matched with.
spec fn covers(entry: Entry, id: Words, hour: Int, side: Side) -> Bool {
  is_its_own = entry.hour == hour and entry.holder == side
  is_its_match = side is :downstream and entry.kind is :late(received) and received == hour
  entry.id == id and (is_its_own or is_its_match)
}

spec fn listed(entries: [Entry], id: Words, hour: Int, side: Side) -> Int {
  entries.count(entry => covers(entry, id, hour, side))
}

// Each stray in the hours from 1 to `last` is in one delayed match or one entry, and no entry
// covers anything else.
spec fn History.is_accounted_for(self, entries: [Entry], last: Int) -> Bool {
  every id: Words {
    every hour: Int {
      every side: Side {
        if 1 <= hour <= last {
          listed(entries, id, hour, side)
              + Int(@matches_next(id, hour, side))
              + Int(@matches_previous(id, hour, side))
            == Int(@has(id, hour, side))
        } else {
          listed(entries, id, hour, side) == 0
        }
      }
    }
  }
}

// No sending is passed over. If an arrival after it is left, or goes to a later sending of the same
// identifier, then it had an earlier arrival.
spec fn has_right_late_matches(entries: [Entry]) -> Bool {
  every sending in entries {
    every other in entries {
      if sending.holder is :upstream and other.id == sending.id and other.hour > sending.hour {
        (other.holder is :upstream or is_received_before(sending, other.hour))
          and if other.kind is :late(received) { is_received_before(sending, received) }
      }
    }
  }
}

spec fn is_received_before(sending: Entry, hour: Int) -> Bool {
  sending.kind is :late(received) and received < hour
}

spec fn could_match(entry: Entry, hour: Int, last: Int) -> Bool {
  hour == entry.hour - 1
    or hour == entry.hour + 1
    or (1 <= hour <= last
      and if entry.holder is :upstream { hour > entry.hour } else { hour < entry.hour })
}

spec fn History.is_needed(self, entry: Entry, hour: Int, last: Int) -> Bool {
  @is_undecoded(hour) and could_match(entry, hour, last)
}

spec fn History.has_right_kind(self, entry: Entry, last: Int) -> Bool {
  is_settled = every hour: Int { not @is_needed(entry, hour, last) }
  match entry.kind {
    :unmatched => false
    :missing => entry.holder is :upstream and is_settled
    :extra => entry.holder is :downstream and is_settled
    :pending(needs) => @is_needed(entry, needs, last) and every hour: Int {
      if hour > needs { not @is_needed(entry, hour, last) }
    }
    :late(received) => entry.holder is :upstream and entry.hour < received
  }
}

// ## Partway through a range

// Whether this is an entry as it stands once the hours before `hour` are settled.
spec fn is_before(entry: Entry, hour: Int) -> Bool {
  1 <= entry.hour < hour and match entry.kind {
    :unmatched => true
    :missing | :extra | :pending(_) => false
    :late(received) => entry.holder is :upstream and entry.hour < received < hour
  }
}

spec fn is_in_order(entries: [Entry]) -> Bool {
  every j in 0..entries.size {
    every i in 0..j { entries[i].hour <= entries[j].hour }
  }
}

// Whether each stray that's gone from an hour's strays is now covered by one more entry.
spec fn is_moved(
  entries: [Entry],
  strays: PackedStrays,
  now: [Entry],
  left: PackedStrays,
  from: Int,
) -> Bool {
  every id: Words {
    every hour: Int {
      every side: Side {
        listed(now, id, hour, side) + Int(hour == from and left.get(id) == side)
          == listed(entries, id, hour, side) + Int(hour == from and strays.get(id) == side)
      }
    }
  }
}

// Whether the entry is a sending that had no match before this hour, whose strays have an arrival
// for it.
spec fn has_arrived(entry: Entry, strays: PackedStrays, hour: Int) -> Bool {
  entry.holder is :upstream
    and not is_received_before(entry, hour)
    and strays.get(entry.id) == :downstream
}
