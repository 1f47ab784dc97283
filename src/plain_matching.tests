// A slow and plain model of a reconciliation, which follows README.md's three steps in turn.
import ./ids { Id }

pub data Stray { id: Id, hour: Int, is_sending: Bool }

// `second_hour` is the one after `needs=`, or a late line's `received=`.
pub data Line { kind: Text, hour: Int, id: Id, second_hour: Int? }

// `strays` and `undecoded` cover the range, and the hour on each side of it. This returns the
// number of delayed matches, and the entries' lines.
pub fn plain_reconcile(
  first: Int,
  last: Int,
  strays: [Stray],
  undecoded: [Int],
) -> (Int, List<Line>) {
  var left = strays.sorted_by(stray => stray.hour), delayed = 0, lines = List<Line>()
  for stray in copy left {
    partner = Stray { id: stray.id, hour: stray.hour + 1, is_sending: not stray.is_sending }
    if left.has(stray) and left.has(partner) {
      left.retain(it => it != stray and it != partner)
      delayed += 1
    }
  }

  left.retain(stray => first <= stray.hour <= last)
  for arrival in left.filter(stray => not stray.is_sending) {
    sendings = left.filter(it => it.is_sending and it.id == arrival.id and it.hour < arrival.hour)
    sending = sendings.first() else continue
    left.retain(it => it != sending and it != arrival)
    lines.push(Line { kind: "late", hour: sending.hour, id: sending.id, second_hour: arrival.hour })
  }

  for stray in left {
    var could_hold: List<Int> = [stray.hour - 1, stray.hour + 1]
    for hour in first..=last {
      if hour != stray.hour and (hour > stray.hour) == stray.is_sending { could_hold.push(hour) }
    }

    needs = could_hold.filter(hour => undecoded.has(hour)).max()
    kind = if needs is not none {
      "pending"
    } else if stray.is_sending {
      "missing"
    } else {
      "extra"
    }

    lines.push(Line { kind, hour: stray.hour, id: stray.id, second_hour: needs })
  }

  lines.sort_by(line => (line.hour, line.id[..]))
  (delayed, kinds.flat_map(kind => lines.filter(line => line.kind == kind)))
}

pub const kinds: List<Text> = ["missing", "extra", "pending", "late"]
