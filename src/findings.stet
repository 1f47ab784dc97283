// Decides what became of each entry that only one of two neighbors has in some hour.
import ./difference { Difference, Side, Strays }
import ./ids { Id }

pub type Adjacent = previous | next

pub type Fate =
  | missing  // Upstream has it, and downstream doesn't in this hour or either adjacent one.
  | extra  // The other way around.
  | delayed(Adjacent)  // The other system has it in that hour.
  | pending(Adjacent)  // It can't be classed until that hour has been decoded.

pub data Finding { id: Id, holder: Side, fate: Fate }

spec fn has(hour: Difference, id: Id, side: Side) -> Bool {
  hour is :decoded(strays) and strays.get(id) == side
}

spec fn is_right(finding: Finding, previous: Difference, next: Difference) -> Bool {
  other: Side = if finding.holder is :upstream { :downstream } else { :upstream }
  came_before = has(previous, finding.id, other)
  came_after = has(next, finding.id, other)
  is_nowhere = not came_before and not came_after
  is_settled = previous is :decoded(_) and next is :decoded(_)
  match finding.fate {
    :delayed(:previous) => came_before
    :delayed(:next) => came_after
    :pending(:previous) => is_nowhere and previous is not :decoded(_)
    :pending(:next) => is_nowhere and next is not :decoded(_)
    :missing => is_nowhere and is_settled and finding.holder is :upstream
    :extra => is_nowhere and is_settled and finding.holder is :downstream
  }
}

// `previous` and `next` are the same two systems' differences in the adjacent hours. The findings
// are in the order of their identifiers.
pub fn classify(strays: Strays, previous: Difference, next: Difference) -> List<Finding> {
  // Every stray gets one finding, and nothing else gets any.
  claim result.size == strays.size
  claim every id, _ in strays { result.any(finding => finding.id == id) }
  claim every finding in result {
    strays.get(finding.id) == finding.holder and is_right(finding, previous, next)
  }

  // An entry that's known to be in an adjacent hour never raises an alarm.
  claim every finding in result {
    if finding.holder is :upstream
        and (has(previous, finding.id, :downstream) or has(next, finding.id, :downstream)) {
      finding.fate is :delayed(_)
    }
  }

  var findings =
    strays.map((id, holder) => Finding { id, holder, fate: fate_of(id, holder, previous, next) })
  findings.sort_by(finding => finding.id[..])
  findings
}

fn fate_of(id: Id, holder: Side, previous: Difference, next: Difference) -> Fate {
  if turns_up(id, holder, next) { return :delayed(:next) }
  if turns_up(id, holder, previous) { return :delayed(:previous) }
  if next is not :decoded(_) { return :pending(:next) }
  if previous is not :decoded(_) { return :pending(:previous) }
  match holder {
    :upstream => :missing
    :downstream => :extra
  }
}

fn turns_up(id: Id, holder: Side, adjacent: Difference) -> Bool {
  adjacent is :decoded(strays) and strays.get(id) is some(side) and side != holder
}
