import ./hours { Hour }

fn table_of(size: TableSize, entries: [Id]) -> Table {
  var table = Table.empty(Hour(9), size)
  for id in entries { table.add(id) }
  table
}

fn numbered(prefix: Str, count: Size) -> List<Id> { List.filled_by(count, n => Id("{prefix}-{n}")) }

// What `between` should find, worked out from the lists themselves.
fn plain_difference(upstream: [Id], downstream: [Id]) -> Strays {
  var strays = Strays()
  for id in upstream {
    if not downstream.has(id) { strays[id] = :upstream }
  }

  for id in downstream {
    if not upstream.has(id) { strays[id] = :downstream }
  }

  strays
}

test "the entries that only one side has are named, however many both have" {
  common = numbered("JE", 2_000)
  difference =
    between(table_of(64, common + ["lost"]), table_of(64, ["new", "~".repeat(40)] + common))
  expect difference is :decoded(strays)
    and strays == plain_difference(["lost"], ["new", "~".repeat(40)])
}

test "a difference is exact or unresolved, at any size" (left: List<u8>, right: List<u8>) {
  upstream = Set.of(left).keys().map(n => Id("JE-{n}"))
  downstream = Set.of(right).keys().map(n => Id("JE-{n}"))
  expected = plain_difference(upstream, downstream)
  expect between(table_of(4_096, upstream), table_of(4_096, downstream)) == :decoded(expected)

  cramped = between(table_of(16, upstream), table_of(16, downstream))
  expect cramped == :decoded(expected) or (cramped == :unresolved and expected.size > 1)
}

test "a table decodes two differences for every three cells, and not one for each" {
  expect between(table_of(1_024, numbered("a", 341)), table_of(1_024, numbered("b", 341)))
      is :decoded(strays)
    and strays.size == 682
  expect between(table_of(1_024, numbered("a", 512)), table_of(1_024, numbered("b", 512)))
    == :unresolved
}

test "tables of different sizes or hours aren't compared, even if they're empty" {
  expect between(table_of(16, []), table_of(32, [])) == :incomparable
  expect between(table_of(16, []), Table.empty(Hour(10), 16)) == :incomparable
}

test "an entry that was added twice doesn't cancel itself out" {
  expect between(table_of(16, ["a", "a"]), table_of(16, [])) == :unresolved
}

test "a change to any one word isn't taken for agreement" {
  table = table_of(16, ["a", "b"])
  var damaged = copy table
  damaged.cells[each(0..16)][each(0..7)] ^= 1
  expect between(table, damaged) == :unresolved
}

test "a made-up table with an entry in only some of its cells is unresolved" {
  var forged = table_of(16, ["a"])
  forged.cells[iblt.mark_of("a", 16).places[each(0..4)]] = iblt.empty_cell
  expect between(forged, table_of(16, [])) == :unresolved
}
