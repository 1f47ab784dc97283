// Decides what became of each entry that only one of two neighbors has in some hour.
import ./difference { Difference, Side, Strays }
import ./ids { Id }

pub type Adjacent = previous | next

pub type Fate =
  | missing  // Upstream has it, and downstream doesn't in this hour or either adjacent one.
  | extra  // The other way around.
  | delayed(Adjacent)  // The other system has it in that hour.
  | pending(Adjacent)  // It can't be classed until that hour has been decoded.

pub data Finding { id: Id, holder: Side, fate: Fate }

// `previous` and `next` are the same two systems' differences in the adjacent hours. The findings
// are in the order of their identifiers.
pub fn classify(strays: Strays, previous: Difference, next: Difference) -> List<Finding> {
  var findings =
    strays.map((id, holder) => Finding { id, holder, fate: fate_of(id, holder, previous, next) })
  findings.sort_by(finding => finding.id[..])
  findings
}

fn fate_of(id: Id, holder: Side, previous: Difference, next: Difference) -> Fate {
  if turns_up(id, holder, next) { return :delayed(:next) }
  if turns_up(id, holder, previous) { return :delayed(:previous) }
  if next is not :decoded(_) { return :pending(:next) }
  if previous is not :decoded(_) { return :pending(:previous) }
  match holder {
    :upstream => :missing
    :downstream => :extra
  }
}

fn turns_up(id: Id, holder: Side, adjacent: Difference) -> Bool {
  adjacent is :decoded(strays) and strays.get(id) is some(side) and side != holder
}
