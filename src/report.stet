// Writes the replies that auditors read.
import ./audit { Audit, Comparison }
import ./chain { Chain, Link }
import ./findings { Adjacent, Finding }
import ./hours { Hour }
import ./state { database, Filing }

// These leave room for tables that are as full of differences as they can be.
const bytes_to_audit_a_cell = 640
const bytes_to_list_a_cell = 256

// Estimates the memory for either reply. It goes by the tables that are there, so that a request
// about small ones needn't wait behind requests about large ones.
pub fn memory_needed(chain: Chain, first: Hour, last: Hour) -> Int {
  cells = chain.links().map(link => {
    audit.largest_size(database.state(), link, first.previous(), last.next()) else 0
  })

  bytes_to_audit_a_cell * (cells.max() else 0) + bytes_to_list_a_cell * cells.sum()
}

// Gives a line for each link, and after it a line for each entry that's at only one of its ends.
pub fn of_hour(chain: Chain, hour: Hour) -> Text {
  snapshot = database.state()
  var lines = List<Text>()
  for link in chain.links() {
    audit.each_hour(snapshot, link, hour, hour, result => {
      lines.push(link_line(result))
      for finding in result.findings { lines.push(finding_line(link, hour, finding)) }
    })
  }

  listing(lines)
}

// Gives a line for each link in each hour, including the hours for which nothing was sent.
pub fn overview(chain: Chain, first: Hour, last: Hour) -> Text {
  snapshot = database.state()
  var lines = List<Text>()
  for link in chain.links() {
    audit.each_hour(snapshot, link, first, last, result => lines.push(link_line(result)))
  }

  listing(lines)
}

// The count comes first, so that a reply that's cut short can't pass for a clean one.
fn listing(lines: [Text]) -> Text {
  var reply = "OK {lines.size}\n"
  for line in lines { reply.add("{line}\n") }
  reply
}

fn link_line(result: Audit) -> Text {
  Comparison { link, hour, upstream, downstream, .. } = result.comparison
  entries = "entries={entry_count(upstream)}/{entry_count(downstream)}"
  cells = "cells={sizes(upstream)}/{sizes(downstream)}"
  status = result.comparison.status()
  line = "{status.name} {hour.text()} {link.text()} {entries} {cells}"
  if status is :differ { "{line} {tally(result.findings)}" } else { line }
}

fn tally(found: [Finding]) -> Text {
  missing = found.count(finding => finding.fate is :missing)
  extra = found.count(finding => finding.fate is :extra)
  delayed = found.count(finding => finding.fate is :delayed(_))
  pending = found.count(finding => finding.fate is :pending(_))
  "missing={missing} extra={extra} delayed={delayed} pending={pending}"
}

fn entry_count(filing: Filing?) -> Text { "{(filing else return "-").total[0]}" }

fn sizes(filing: Filing?) -> Text {
  (filing else return "-").sizes.map(size => "{size}").join(",")
}

fn finding_line(link: Link, hour: Hour, finding: Finding) -> Text {
  entry = "{finding.id} {link.text()}"
  match finding.fate {
    :missing => "missing {entry}"
    :extra => "extra {entry}"
    :delayed(adjacent) => {
      (sent, received) = match finding.holder {
        :upstream => (hour, hour_beside(hour, adjacent))
        :downstream => (hour_beside(hour, adjacent), hour)
      }

      "delayed {entry} sent={sent.text()} received={received.text()}"
    }
    :pending(adjacent) => {
      holder = match finding.holder {
        :upstream => link.upstream
        :downstream => link.downstream
      }

      "pending {entry} only={holder} needs={hour_beside(hour, adjacent).text()}"
    }
  }
}

fn hour_beside(hour: Hour, adjacent: Adjacent) -> Hour {
  match adjacent {
    :previous => hour.previous()
    :next => hour.next()
  }
}
