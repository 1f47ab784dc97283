// Answers REPORT, which names the entries that differ in one hour.
import ./audit { Audit }
import ./chain { Chain, Link }
import ./findings { Adjacent, Finding }
import ./hours { Hour }
import ./listing { Lines }

// What a report says of one link. The findings' lines take several times their memory, so they're
// only written as they're sent.
pub data Section { link: Link, hour: Hour, heading: Text, findings: List<Finding> }

// Gives a line for each link, and after it a line for each entry that's at only one of its ends.
pub fn of_hour(chain: Chain, hour: Hour, max_sizes: [Size]) -> List<Section> {
  claim if succeeds {
    result.size == chain.links().size
      and every at, link in chain.links() { is_report(link, hour, result[at]) }
  }

  var sections = List<Section>()
  links = chain.links()
  for done, link in links {
    invariant sections.size == done
      and every at in 0..done { is_report(links[at], hour, sections[at]) }

    sections.push(report_on(link, hour, max_sizes[done]))
  }

  sections
}

spec fn is_report(link: Link, hour: Hour, section: Section) -> Bool {
  section.link == link and section.hour == hour and any audited: Audit {
    audit.is_audit(link, hour, audited)
      and section.heading == link_line(audited)
      and section.findings == audited.findings
  }
}

fn report_on(link: Link, hour: Hour, max_size: Int) -> Section {
  claim if succeeds { is_report(link, hour, result) }

  audited = audit.of_hour(link, hour, max_size)
  heading = link_line(audited)
  Section { link, hour, heading, findings: take audited.findings }
}

pub Section is Lines {
  fn line_count(self) -> Int { 1 + @findings.size }

  fn line(self, number: Int) -> Text {
    claim if number == 0 { result == @heading }
    claim every at, finding in @findings {
      if number == 1 + at { result == finding_line(@link, @hour, finding) }
    }

    if number == 0 { @heading } else { finding_line(@link, @hour, @findings[number - 1]) }
  }
}

// The line that begins a section, which is all that an overview gives.
pub fn link_line(audited: Audit) -> Text {
  line = audited.comparison.text()
  if audited.comparison.status() is :differ { "{line} {tally(audited.findings)}" } else { line }
}

fn tally(found: [Finding]) -> Text {
  missing = found.count(finding => finding.fate is :missing)
  extra = found.count(finding => finding.fate is :extra)
  delayed = found.count(finding => finding.fate is :delayed(_))
  pending = found.count(finding => finding.fate is :pending(_))
  "missing={missing} extra={extra} delayed={delayed} pending={pending}"
}

fn finding_line(link: Link, hour: Hour, finding: Finding) -> Text {
  entry = "{finding.id} {link.text()}"
  match finding.fate {
    :missing => "missing {entry}"
    :extra => "extra {entry}"
    :delayed(adjacent) => {
      (sent, received) = match finding.holder {
        :upstream => (hour, hour_beside(hour, adjacent))
        :downstream => (hour_beside(hour, adjacent), hour)
      }

      "delayed {entry} sent={sent.text()} received={received.text()}"
    }
    :pending(adjacent) => {
      holder = link.system_at(finding.holder)
      "pending {entry} only={holder} needs={hour_beside(hour, adjacent).text()}"
    }
  }
}

fn hour_beside(hour: Hour, adjacent: Adjacent) -> Hour {
  match adjacent {
    :previous => hour.previous()
    :next => hour.next()
  }
}
