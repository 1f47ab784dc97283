// Writes the replies that auditors read.
import ./audit { Audit, Comparison }
import ./chain { Chain, Link }
import ./findings { Adjacent, Finding }
import ./hours { Hour }
import ./state { Filing, State }

// These leave room for tables that are as full of differences as they can be.
const bytes_to_audit_a_cell = 640
const bytes_to_list_a_cell = 256

// Estimates the memory for either reply. It goes by the tables that are there, so that a request
// about small ones needn't wait behind requests about large ones.
pub fn memory_needed(snapshot: Frozen<State>, chain: Chain, first: Hour, last: Hour) -> Int {
  cells = chain.links().map(link => {
    audit.largest_size(snapshot, link, first.previous(), last.next()) else 0
  })

  bytes_to_audit_a_cell * (cells.max() else 0) + bytes_to_list_a_cell * cells.sum()
}

// Gives a line for each link, and after it a line for each entry that's at only one of its ends.
pub fn of_hour(snapshot: Frozen<State>, chain: Chain, hour: Hour) -> Text {
  claim if succeeds {
    any sections: List<Section> {
      result == listing(sections)
        and sections.size == chain.links().size
        and every at, link in chain.links() { is_report(snapshot, link, hour, sections[at]) }
    }
  }

  var sections = List<Section>()
  links = chain.links()
  for done, link in links {
    invariant sections.size == done
      and every at in 0..done { is_report(snapshot, links[at], hour, sections[at]) }

    sections.push(report_on(snapshot, link, hour))
  }

  listing(sections)
}

// Gives a line for each link in each hour, including the hours for which nothing was sent.
pub fn overview(snapshot: Frozen<State>, chain: Chain, first: Hour, last: Hour) -> Text {
  claim if succeeds {
    any sections: List<Section> {
      result == listing(sections)
        and sections.size == chain.links().size
        and every at, link in chain.links() {
          is_overview(snapshot, link, first, last, sections[at])
        }
    }
  }

  var sections = List<Section>()
  links = chain.links()
  for done, link in links {
    invariant sections.size == done
      and every at in 0..done { is_overview(snapshot, links[at], first, last, sections[at]) }

    sections.push(overview_of(snapshot, link, first, last))
  }

  listing(sections)
}

// The lines about one link.
type Section = List<Text>

spec fn is_report(state: State, link: Link, hour: Hour, lines: [Text]) -> Bool {
  opaque
  any audited: Audit {
    audit.is_audit(state, link, hour, audited) and lines == lines_of(audited)
  }
}

spec fn is_line_for(state: State, link: Link, number: Int, line: Str) -> Bool {
  opaque
  any audited: Audit {
    Int(audited.comparison.hour) == number
      and audit.is_audit(state, link, audited.comparison.hour, audited)
      and line == link_line(audited)
  }
}

spec fn is_overview(state: State, link: Link, first: Hour, last: Hour, lines: [Text]) -> Bool {
  lines.size == max(Int(last) - Int(first) + 1, 0)
    and every at, line in lines { is_line_for(state, link, Int(first) + at, line) }
}

fn report_on(snapshot: Frozen<State>, link: Link, hour: Hour) -> Section {
  claim if succeeds { is_report(snapshot, link, hour, result) }

  var lines = Section()
  audit.each_hour(snapshot, link, hour, hour, audited => { lines = lines_of(audited) })
  lines
}

fn overview_of(snapshot: Frozen<State>, link: Link, first: Hour, last: Hour) -> Section {
  claim if succeeds { is_overview(snapshot, link, first, last, result) }

  var lines = Section()
  audit.each_hour(snapshot, link, first, last, audited => lines.push(link_line(audited)))

  lines
}

// The count comes first, so that a reply that's cut short can't pass for a clean one.
fn listing(sections: [Section]) -> Text {
  var reply = "OK {sections.sum(lines => lines.size)}\n"
  for lines in sections {
    for line in lines { reply.add("{line}\n") }
  }

  reply
}

fn lines_of(audited: Audit) -> Section {
  claim result.size == 1 + audited.findings.size and result[0] == link_line(audited)
  claim every at, finding in audited.findings {
    result[1 + at] == finding_line(audited.comparison.link, audited.comparison.hour, finding)
  }

  Comparison { link, hour, .. } = audited.comparison
  var lines: Section = [link_line(audited)]
  for finding in audited.findings { lines.push(finding_line(link, hour, finding)) }
  lines
}

fn link_line(result: Audit) -> Text {
  Comparison { link, hour, upstream, downstream, .. } = result.comparison
  entries = "entries={entry_count(upstream)}/{entry_count(downstream)}"
  cells = "cells={sizes(upstream)}/{sizes(downstream)}"
  status = result.comparison.status()
  line = "{status.name} {hour.text()} {link.text()} {entries} {cells}"
  if status is :differ { "{line} {tally(result.findings)}" } else { line }
}

fn tally(found: [Finding]) -> Text {
  missing = found.count(finding => finding.fate is :missing)
  extra = found.count(finding => finding.fate is :extra)
  delayed = found.count(finding => finding.fate is :delayed(_))
  pending = found.count(finding => finding.fate is :pending(_))
  "missing={missing} extra={extra} delayed={delayed} pending={pending}"
}

fn entry_count(filing: Filing?) -> Text { "{(filing else return "-").total[0]}" }

fn sizes(filing: Filing?) -> Text {
  (filing else return "-").sizes.map(size => "{size}").join(",")
}

fn finding_line(link: Link, hour: Hour, finding: Finding) -> Text {
  entry = "{finding.id} {link.text()}"
  match finding.fate {
    :missing => "missing {entry}"
    :extra => "extra {entry}"
    :delayed(adjacent) => {
      (sent, received) = match finding.holder {
        :upstream => (hour, hour_beside(hour, adjacent))
        :downstream => (hour_beside(hour, adjacent), hour)
      }

      "delayed {entry} sent={sent.text()} received={received.text()}"
    }
    :pending(adjacent) => {
      holder = match finding.holder {
        :upstream => link.upstream
        :downstream => link.downstream
      }

      "pending {entry} only={holder} needs={hour_beside(hour, adjacent).text()}"
    }
  }
}

fn hour_beside(hour: Hour, adjacent: Adjacent) -> Hour {
  match adjacent {
    :previous => hour.previous()
    :next => hour.next()
  }
}
