// Answers OVERVIEW, which gives just the first line of each link's report, for a range of hours.
import ./audit { Audit }
import ./chain { Chain, Link }
import ./hours { Hour }
import ./listing { Lines }
import ./report

// One link's part of the reply. It has a line for each hour, even one for which nothing was sent.
pub data Overview { lines: List<Text> }

spec fn is_overview(link: Link, first: Hour, last: Hour, overview: Overview) -> Bool {
  overview.lines.size == max(Int(last) - Int(first) + 1, 0)
    and every at, line in overview.lines { is_line_for(link, Int(first) + at, line) }
}

spec fn is_line_for(link: Link, number: Int, line: Text) -> Bool {
  any audited: Audit {
    Int(audited.comparison.hour) == number
      and audit.is_audit(link, audited.comparison.hour, audited)
      and is_written_from(audited, line)
  }
}

spec fn is_written_from(audited: Audit, line: Text) -> Bool {
  opaque
  line == report.link_line(audited)
}

// `make_room` is called before each time slice, with the size of the largest tables that it may
// compare.
pub fn of_range<E>(
  chain: Chain,
  first: Hour,
  last: Hour,
  max_size: Size,
  time_slice: Duration,
  make_room: fn(Size) fails E,
) -> List<Overview> {
  claim if succeeds {
    result.size == chain.links().size
      and every at, link in chain.links() { is_overview(link, first, last, result[at]) }
  }

  var overviews = List<Overview>()
  links = chain.links()
  for done, link in links {
    invariant overviews.size == done
      and every at in 0..done { is_overview(links[at], first, last, overviews[at]) }

    overviews.push(of_link(link, first, last, max_size, time_slice, make_room))
  }

  overviews
}

fn of_link<E>(
  link: Link,
  first: Hour,
  last: Hour,
  max_size: Size,
  time_slice: Duration,
  make_room: fn(Size) fails E,
) -> Overview {
  claim if succeeds { is_overview(link, first, last, result) }

  var lines = List<Text>()
  audit.each_hour(link, first, last, max_size, time_slice, make_room, audited => {
    lines.push(report.link_line(audited))
  })

  Overview { lines }
}

pub Overview is Lines {
  fn line_count(self) -> Int { @lines.size }

  fn line(self, number: Int) -> Text {
    claim result == @lines[number]

    @lines[number]
  }
}
