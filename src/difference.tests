import random
import ./hours { Hour }
import ./iblt { table_of }

fn numbered(prefix: Str, count: Size) -> List<Id> { List.filled_by(count, n => Id("{prefix}-{n}")) }

// What `between` should find, worked out from the lists themselves.
fn plain_difference(upstream: [Id], downstream: [Id]) -> Strays {
  var strays = Strays()
  for id in upstream {
    if not downstream.has(id) { strays[id] = :upstream }
  }

  for id in downstream {
    if not upstream.has(id) { strays[id] = :downstream }
  }

  strays
}

test "the entries that only one side has are named, however many both have" {
  common = numbered("JE", 2_000)
  difference =
    between(table_of(64, common + ["lost"]), table_of(64, ["new", "~".repeat(40)] + common))
  expect difference is :decoded(strays)
    and strays == plain_difference(["lost"], ["new", "~".repeat(40)])
}

test "a difference is exact or unresolved, at any size" (left: List<u8>, right: List<u8>) {
  upstream = Set.of(left).keys().map(n => Id("JE-{n}"))
  downstream = Set.of(right).keys().map(n => Id("JE-{n}"))
  expected = plain_difference(upstream, downstream)
  expect between(table_of(4_096, upstream), table_of(4_096, downstream)) == :decoded(expected)

  cramped = between(table_of(16, upstream), table_of(16, downstream))
  expect cramped == :decoded(expected) or (cramped == :unresolved and expected.size > 1)
}

test "a table decodes two differences for every three cells, and not one for each" {
  expect between(table_of(1_024, numbered("a", 341)), table_of(1_024, numbered("b", 341)))
      is :decoded(strays)
    and strays.size == 682
  expect between(table_of(1_024, numbered("a", 512)), table_of(1_024, numbered("b", 512)))
    == :unresolved
}

// Counts how many pairs of tables decode, of some that differ by `count` drawn identifiers. The
// seed is fixed, since a rate that's measured on new draws would sometimes fall short by chance.
fn decoded_of(pairs: Int, size: TableSize, count: Int) -> Int {
  var rng = random.new(1), decoded = 0
  for _ in 0..pairs {
    var strays = Strays(), upstream = table_of(size, []), downstream = table_of(size, [])
    while strays.size < count {
      id = Id("JE-{rng.below(1 << 60)}")
      side = Side.all[rng.below(2)]
      strays[id] = side
      if side is :upstream { upstream.add(id) } else { downstream.add(id) }
    }

    found = between(upstream, downstream)
    expect found == :decoded(strays) or found == :unresolved
    if found is :decoded(_) { decoded += 1 }
  }

  decoded
}

test "each size names as many differences as README.md says, 99 times in 100" {
  set_time_limit(120s)
  (size, count, pairs) = each(
    (16, 2, 1_000),
    (32, 6, 1_000),
    (64, 24, 1_000),
    (128, 64, 1_000),
    (256, 170, 500),
    (512, 341, 200),
    (1_024, 682, 100),
    (2_048, 1_365, 10),
    (4_096, 2_730, 5),
    (8_192, 5_461, 2),
    (16_384, 10_922, 1),
    (32_768, 21_845, 1),
    (65_536, 43_690, 1),
  )
  expect 100 * decoded_of(pairs, size, count) >= 99 * pairs
}

test "three cells for every two differences is too few for a small table" {
  (size, percent) = each((16, 57), (32, 70), (64, 90))
  expect (decoded_of(1_000, size, size * 2 / 3) - 10 * percent).abs() <= 40
}

test "tables of different sizes or hours aren't compared, even if they're empty" {
  expect between(table_of(16, []), table_of(32, [])) == :incomparable
  expect between(table_of(16, []), Table.empty(Hour(10), 16)) == :incomparable
}

test "an entry that was added twice doesn't cancel itself out" {
  expect between(table_of(16, ["a", "a"]), table_of(16, [])) == :unresolved
}

test "a change to any one word isn't taken for agreement" {
  table = table_of(16, ["a", "b"])
  var damaged = copy table
  damaged.cells[each(0..16)][each(0..7)] ^= 1
  expect between(table, damaged) == :unresolved
}

test "a made-up table with an entry in only some of its cells is unresolved" {
  var forged = table_of(16, ["a"])
  forged.cells[iblt.mark_of("a", 16).places[each(0..4)]] = iblt.empty_cell
  expect between(forged, table_of(16, [])) == :unresolved
}
