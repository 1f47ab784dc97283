import ./ids { Id }
import ./plain_model { Line, plain_reconcile, Stray }

// The differences are those of the hours from 0 on, so the range begins at 1.
fn outcome_of(differences: [Difference], max_entries: Int) -> Outcome {
  var matcher = Matcher(differences[0])
  for difference in differences[1..] { matcher.add(difference, max_entries) }
  matcher.finish()
}

// Each character is an hour in which "a" is sent (s), received (r) or neither (.), or one
// that's unresolved (?) or has nothing to compare (-).
fn differences_for(hours: [u8]) -> List<Difference> {
  hours.map(letter => match letter {
    's' => Difference.decoded(Map.of_pairs([("a", :upstream)]))
    'r' => Difference.decoded(Map.of_pairs([("a", :downstream)]))
    '?' => Difference.unresolved
    '-' => Difference.incomparable
    else => Difference.decoded(Map())
  })
}

fn outcome_for(hours: Str, max_entries: Int = 100) -> Outcome {
  outcome_of(differences_for(hours), max_entries)
}

// Returns the number of delayed matches, and each entry's hour and kind.
fn kinds_in(hours: Str) -> (Int, List<(Int, EntryKind)>) {
  outcome = outcome_for(hours)
  (outcome.delayed, outcome.entries.map(entry => (Int(entry.hour), entry.kind)))
}

test "strays in adjacent hours are delayed, whichever came first, even at the range's ends" {
  expect kinds_in(each(".sr.", ".rs.", "sr..", "rs..", "..sr", "..rs")) == (1, [])
}

test "a stray is used once, and the earliest hours are matched first" {
  expect kinds_in(".srs.") == (1, [(3, :missing)])
  expect kinds_in(".rsr.") == (1, [(3, :extra)])
  expect kinds_in("srs.") == (1, [(2, :missing)])
  expect kinds_in(".srsr.") == (2, [])
  expect kinds_in(".ss.") == (0, [(1, :missing), (2, :missing)])
}

test "a late arrival is matched with the earliest sending that's left" {
  expect kinds_in(".s.s.r.") == (0, [(3, :missing), (1, :late(5))])
  expect kinds_in(".ss.rr.") == (0, [(1, :late(4)), (2, :late(5))])
  expect kinds_in(".s.r.r.") == (0, [(5, :extra), (1, :late(3))])
}

test "an arrival goes to a sending in the next hour before an earlier one" {
  expect kinds_in(".s.rs.") == (1, [(1, :missing)])
}

test "an arrival two hours before its sending isn't matched" {
  expect kinds_in(".r.s.") == (0, [(3, :missing), (1, :extra)])
}

test "the hours beside the range get no entries, and no late matches" {
  expect kinds_in("s.r.") == (0, [(2, :extra)])
  expect kinds_in(".s.r") == (0, [(1, :missing)])
  expect kinds_in("s.r") == (0, [])
}

test "a stray is pending on the latest undecoded hour that could hold its match" {
  (hours, at, needs) = each(
    ("?s..", 1, 0),
    ("-r..", 1, 0),
    ("..s-", 2, 3),
    ("..r?", 2, 3),
    (".?s.?-.?", 2, 5),
    ("??-.r.?.", 4, 2),
    (".?r?.", 2, 3),
  )
  expect kinds_in(hours) == (0, [(at, :pending(Offset(needs)))])
}

test "an undecoded hour that couldn't hold the match leaves nothing pending" {
  expect kinds_in("??.s.?") == (0, [(3, :missing)])
  expect kinds_in("?.r.??") == (0, [(2, :extra)])
}

test "a match is made across an hour that isn't decoded" {
  expect kinds_in(".s?r.") == (0, [(1, :late(3))])
}

test "a pair is clear only if the range is decoded and everything in it is matched" {
  expect outcome_for(each("...", "?.?", "sr.", "?s.r?", "r.s")).verdict() == :clear
  expect outcome_for(each(".s.", ".r.", ".s?", "?r.")).verdict() == :open
  expect outcome_for(each(".?.", ".-.", ".s?r.", ".s?.")).verdict() == :incomplete
}

test "the limit is on entries, so a late match counts once and a delayed one not at all" {
  (hours, count) = each(("srsrsr", 0), ("s.s", 0), (".s.r.", 1), (".ss.rr.", 2), (".r.s?s.", 3))
  expect outcome_for(hours, max_entries: count).entries.size == count
  if count > 0 {
    expect outcome_for(hours, max_entries: count - 1) fails Rejection.large
  }
}

// ## Against the plain model

fn expect_as_model(differences: [Difference]) {
  var strays = List<Stray>(), undecoded = List<Int>()
  for hour, difference in differences {
    if difference is :decoded(found) {
      strays.append(found.map((id, side) => Stray { id, hour, is_sending: side is :upstream }))
    } else {
      undecoded.push(hour)
    }
  }

  (delayed, lines) = plain_reconcile(1, differences.size - 2, strays, undecoded)
  outcome = outcome_of(differences, max_entries: lines.size)
  expect outcome.delayed == delayed
  expect outcome.entries.map(entry => line_for(entry)) == lines
  if not lines.is_empty() {
    expect outcome_of(differences, max_entries: lines.size - 1) fails Rejection.large
  }
}

fn line_for(entry: Entry) -> Line {
  (kind, second_hour): (Str, Int?) = match entry.kind {
    :unmatched => ("unmatched", none)
    :missing => ("missing", none)
    :extra => ("extra", none)
    :pending(needs) => ("pending", Int(needs))
    :late(received) => ("late", Int(received))
  }

  id = ids.from_words(entry.id) else panic("an entry has an identifier")
  Line { kind, hour: entry.hour, id, second_hour }
}

test "every history of one identifier, in a range of up to five hours, is as the model says" {
  count = each(3..=7)
  for number in 0..4.pow(count) {
    letters = List.filled_by(count, at => ".sr?"[number / 4.pow(at) % 4])
    expect_as_model(differences_for(letters))
  }
}

// Packing mustn't mix these up, or change their order.
const similar_ids: List<Id> = ["a", "a!", "B", "abcdefgh", "abcdefgh~", "~"]

data Drawn { holders: [Side?; 6], is_decoded: Bool }

test "drawn histories of several identifiers are as the model says" (
  hours: [Drawn; 12],
  all_decoded: Bool,
) {
  expect_as_model(hours.map(hour => {
    if not (hour.is_decoded or all_decoded) { return Difference.unresolved }
    var strays = Map<Id, Side>()
    for at, holder in hour.holders { strays[similar_ids[at]] = holder else continue }
    Difference.decoded(strays)
  }))
}
