// Says what's on file for one system. The filings have all of it, so no table's cells are read.
import server/saved_state
import server/store
import ./hours { Hour }
import ./listing { Lines }
import ./state { database, Filing, State }

// `filings` has an item for each hour from `first` on, which is none if that hour wasn't sent.
pub data Statement { system: Text, first: Hour, filings: List<Filing?> }

spec fn Statement.is_true_of(self, state: State) -> Bool {
  every at, filing in @filings {
    every hour: Hour {
      if Int(hour) == Int(@first) + at { filing == state.filing_of(@system, hour) }
    }
  }
}

pub fn of_range(system: Str, first: Hour, last: Hour) -> Statement {
  claim if succeeds {
    result.system == system
      and result.first == first
      and result.filings.size == Int(last) - Int(first) + 1
      and any saved_state.Database<State>.state(_) returned state { result.is_true_of(state) }
  }

  // So the time doesn't depend on the tables' sizes.
  claim State.table never called

  filings = store.read_state(database.state(), state => {
    List.filled_by(Int(last) - Int(first) + 1, at => state.filing(system, Hour(Int(first) + at)))
  })

  Statement { system, first, filings }
}

pub Statement is Lines {
  fn line_count(self) -> Int { @filings.size }

  fn line(self, number: Int) -> Text {
    claim every hour: Hour {
      if Int(hour) == Int(@first) + number { result == hour_line(@system, hour, @filings[number]) }
    }

    hour_line(@system, Hour(Int(@first) + number), @filings[number])
  }
}

fn hour_line(system: Str, hour: Hour, filing: Filing?) -> Text {
  subject = "{hour.text()} {system}"
  sent = filing else return "unsent {subject}"
  total = sent.hash_total().hex(16)
  "sent {subject} entries={sent.entry_count()} total={total} cells={sent.sizes_text()}"
}
