// The whole server against the plain model, in small drawn cases.
import server/scenarios
import ../plain_model {
  plain_filing, plain_reconciliation, plain_report, recorded, system_names, World,
}
import ./harness { ask, short_hour, upload, with_server }

with scenarios

test "every listing says what the plain lists of entries do" (world: World) {
  with_server(() => {
    for system, name in system_names {
      for hour in 8..=10 {
        it = recorded(world, system, hour)
        for size in it.sizes.cells { upload(name, short_hour(hour), it.entries(), size) }
      }
    }

    for hour in 8..=10 {
      lines = plain_report(world, 0, hour) + plain_report(world, 1, hour)
      expect ask("REPORT {short_hour(hour)}") == ["OK {lines.size}"] + lines
    }

    lines = [0, 1].flat_map(
      upstream => [7, 8, 9, 10, 11].map(hour => plain_report(world, upstream, hour)[0])
    )
    expect ask("OVERVIEW {short_hour(7)} {short_hour(11)}") == ["OK 10"] + lines

    for (from, to) in [(9, 9), (8, 9), (8, 10), (7, 11)] {
      pairs = [0, 1].flat_map(upstream => plain_reconciliation(world, upstream, from, to))
      expect ask("RECONCILE {short_hour(from)} {short_hour(to)}") == ["OK {pairs.size}"] + pairs
    }

    for system, name in system_names {
      filings = [7, 8, 9, 10, 11].map(hour => plain_filing(world, system, hour))
      expect ask("SENT {name} {short_hour(7)} {short_hour(11)}") == ["OK 5"] + filings
    }
  })
}
