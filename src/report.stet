// Writes the replies that auditors read.
import ./audit { Audit, Comparison }
import ./chain { Chain, Link }
import ./findings { Adjacent, Finding }
import ./hours { Hour }
import ./state { database, Filing }

// Gives a line for each link, and after it a line for each entry that's at only one of its ends.
pub fn of_hour(chain: Chain, hour: Hour) -> Text {
  snapshot = database.state()
  var lines = List<Text>()
  for link in chain.links() {
    result = audit.audit_hour(snapshot, link, hour)
    lines.push(link_line(result))
    for finding in result.findings { lines.push(finding_line(link, hour, finding)) }
  }

  listing(lines)
}

// The count comes first, so that a reply that's cut short can't pass for a clean one.
fn listing(lines: [Text]) -> Text {
  var reply = "OK {lines.size}\n"
  for line in lines { reply.add("{line}\n") }
  reply
}

fn link_line(result: Audit) -> Text {
  Comparison { link, hour, upstream, downstream, .. } = result.comparison
  entries = "entries={entry_count(upstream)}/{entry_count(downstream)}"
  cells = "cells={sizes(upstream)}/{sizes(downstream)}"
  "{result.comparison.status().name} {hour.text()} {link.text()} {entries} {cells}"
}

fn entry_count(filing: Filing?) -> Text { "{(filing else return "-").total[0]}" }

fn sizes(filing: Filing?) -> Text {
  (filing else return "-").sizes.map(size => "{size}").join(",")
}

fn finding_line(link: Link, hour: Hour, finding: Finding) -> Text {
  entry = "{finding.id} {link.text()}"
  match finding.fate {
    :missing => "missing {entry}"
    :extra => "extra {entry}"
    :delayed(adjacent) => {
      (sent, received) = match finding.holder {
        :upstream => (hour, hour_beside(hour, adjacent))
        :downstream => (hour_beside(hour, adjacent), hour)
      }

      "delayed {entry} sent={sent.text()} received={received.text()}"
    }
    :pending(adjacent) => {
      holder = match finding.holder {
        :upstream => link.upstream
        :downstream => link.downstream
      }

      "pending {entry} only={holder} needs={hour_beside(hour, adjacent).text()}"
    }
  }
}

fn hour_beside(hour: Hour, adjacent: Adjacent) -> Hour {
  match adjacent {
    :previous => hour.previous()
    :next => hour.next()
  }
}
