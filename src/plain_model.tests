// A slow and plain model of every listing, which works from lists of entries and builds no table.
// It calls none of the program's code, so that one slip can't change both.
import sha256
import ./iblt { TableSize }
import ./ids { Id }
import ./scenes/harness { short_hour }

// What one system records in one hour, and the sizes at which it sends that.
pub data Recorded { has_a: Bool, has_b: Bool, has_batch: Bool, sizes: Sizes }

pub table Sizes | cells: List<TableSize> {
  large         | [256]
  both          | [16, 256]
  small         | [16]
  nothing       | []
}

// The hours from T08 to T10, at each system in the chain.
pub type World = [[Recorded; 3]; 3]

pub const system_names = ["branch", "core", "ledger"]

// The batch is too large for 16 cells, and all other differences here decode.
pub fn Recorded.entries(self) -> List<Id> {
  var entries = List.filled_by(if @has_batch { 17 } else { 0 }, n => Id("JE-{n}"))
  if @has_a { entries.push("a") }
  if @has_b { entries.push("b") }
  entries
}

pub fn recorded(world: World, system: Int, hour: Int) -> Recorded {
  world[system].get(hour - 8)
    else Recorded { has_a: false, has_b: false, has_batch: false, sizes: :nothing }
}

// ## Reports

fn plain_status(world: World, upstream: Int, hour: Int) -> Str {
  (a, b) = (recorded(world, upstream, hour), recorded(world, upstream + 1, hour))
  if a.sizes is :nothing or b.sizes is :nothing { return "waiting" }
  shared = a.sizes.cells.filter(size => b.sizes.cells.has(size))
  if shared.is_empty() { return "mismatch" }
  if a.entries() == b.entries() { return "agree" }
  if a.has_batch != b.has_batch and not shared.has(256) { "unresolved" } else { "differ" }
}

fn plain_finding(world: World, upstream: Int, hour: Int, id: Id) -> Text {
  entry = "{id} {system_names[upstream]}>{system_names[upstream + 1]}"
  was_sent = recorded(world, upstream, hour).entries().has(id)
  (holder, other) = if was_sent { (upstream, upstream + 1) } else { (upstream + 1, upstream) }
  var unread = List<Int>()
  for near in [hour + 1, hour - 1] {
    if plain_status(world, upstream, near) is not "agree" | "differ" {
      unread.push(near)
    } else if recorded(world, other, near).entries().has(id)
        and not recorded(world, holder, near).entries().has(id) {
      (sent, received) = if was_sent { (hour, near) } else { (near, hour) }
      return "delayed {entry} sent={short_hour(sent)} received={short_hour(received)}"
    }
  }

  if unread.first() is some(near) {
    return "pending {entry} only={system_names[holder]} needs={short_hour(near)}"
  }

  if was_sent { "missing {entry}" } else { "extra {entry}" }
}

// The lines of a report about the system at `upstream` and the next one.
pub fn plain_report(world: World, upstream: Int, hour: Int) -> List<Text> {
  pair = [recorded(world, upstream, hour), recorded(world, upstream + 1, hour)]
  counts = pair.map(it => if it.sizes is :nothing { "-" } else { "{it.entries().size}" }).join("/")
  cells = pair
    .map(it => if it.sizes is :nothing {
      "-"
    } else {
      it.sizes.cells.map(size => "{size}").join(",")
    })
    .join("/")
  status = plain_status(world, upstream, hour)
  line = "{status} {short_hour(hour)} {system_names[upstream]}>{system_names[upstream + 1]} entries={counts} cells={cells}"
  if status != "differ" { return [line] }

  either = pair[0].entries() + pair[1].entries()
  strays = either.filter(id => either.count(other => other == id) == 1).sorted()
  found = strays.map(id => plain_finding(world, upstream, hour, id))
  tally = ["missing", "extra", "delayed", "pending"].map(
    fate => "{fate}={found.count(it => it.starts_with(fate))}"
  )
  ["{line} {tally.join(" ")}"] + found
}

// ## Reconciliations

pub data Stray { id: Id, hour: Int, is_sending: Bool }

// `second_hour` is the one after `needs=`, or a late line's `received=`.
pub data Line { kind: Text, hour: Int, id: Id, second_hour: Int? }

// `strays` and `undecoded` cover the range, and the hour on each side of it. This follows
// README.md's three steps in turn, and returns the number of delayed matches and the entries'
// lines.
pub fn plain_reconcile(
  first: Int,
  last: Int,
  strays: [Stray],
  undecoded: [Int],
) -> (Int, List<Line>) {
  var left = strays.sorted_by(stray => stray.hour), delayed = 0, lines = List<Line>()
  for stray in copy left {
    partner = Stray { id: stray.id, hour: stray.hour + 1, is_sending: not stray.is_sending }
    if left.has(stray) and left.has(partner) {
      left.retain(it => it != stray and it != partner)
      delayed += 1
    }
  }

  left.retain(stray => first <= stray.hour <= last)
  for arrival in left.filter(stray => not stray.is_sending) {
    sendings = left.filter(it => it.is_sending and it.id == arrival.id and it.hour < arrival.hour)
    sending = sendings.first() else continue
    left.retain(it => it != sending and it != arrival)
    lines.push(Line { kind: "late", hour: sending.hour, id: sending.id, second_hour: arrival.hour })
  }

  for stray in left {
    var could_hold: List<Int> = [stray.hour - 1, stray.hour + 1]
    for hour in first..=last {
      if hour != stray.hour and (hour > stray.hour) == stray.is_sending { could_hold.push(hour) }
    }

    needs = could_hold.filter(hour => undecoded.has(hour)).max()
    kind = if needs is not none {
      "pending"
    } else if stray.is_sending {
      "missing"
    } else {
      "extra"
    }

    lines.push(Line { kind, hour: stray.hour, id: stray.id, second_hour: needs })
  }

  lines.sort_by(line => (line.hour, line.id[..]))
  (delayed, kinds.flat_map(kind => lines.filter(line => line.kind == kind)))
}

const kinds: List<Text> = ["missing", "extra", "pending", "late"]

// The lines of a reconciliation of the system at `upstream` and the next one.
pub fn plain_reconciliation(world: World, upstream: Int, first: Int, last: Int) -> List<Text> {
  var strays = List<Stray>(), undecoded = List<Int>()
  for hour in first - 1..=last + 1 {
    if plain_status(world, upstream, hour) is not "agree" | "differ" {
      undecoded.push(hour)
      continue
    }

    sent = recorded(world, upstream, hour).entries()
    received = recorded(world, upstream + 1, hour).entries()
    for id in sent + received {
      if sent.has(id) != received.has(id) {
        strays.push(Stray { id, hour, is_sending: sent.has(id) })
      }
    }
  }

  (delayed, found) = plain_reconcile(first, last, strays, undecoded)
  link = "{system_names[upstream]}>{system_names[upstream + 1]}"
  lines = found.map(it => {
    (hour, second) = (short_hour(it.hour), short_hour(it.second_hour else 0))
    was_sent = recorded(world, upstream, it.hour).entries().has(it.id)
    holder = system_names[if was_sent { upstream } else { upstream + 1 }]
    match it.kind {
      "missing" => "missing {it.id} {link} sent={hour}"
      "extra" => "extra {it.id} {link} received={hour}"
      "pending" => "pending {it.id} {link} only={holder} hour={hour} needs={second}"
      else => "late {it.id} {link} sent={hour} received={second}"
    }
  })

  gaps = undecoded
    .filter(hour => first <= hour <= last)
    .map(hour => plain_report(world, upstream, hour)[0])
  is_open = found.any(it => it.kind != "late")
  verdict = if not gaps.is_empty() { "incomplete" } else if is_open { "open" } else { "clear" }
  decoded = "hours={last - first + 1 - gaps.size}/{last - first + 1}"
  tally = kinds.map(kind => "{kind}={found.count(it => it.kind == kind)}").join(" ")
  ["{verdict} {short_hour(first)} {short_hour(last)} {link} {decoded} {tally} delayed={delayed}"]
    + gaps
    + lines
}

// ## What's on file

// The line that SENT gives for one system and hour.
pub fn plain_filing(world: World, system: Int, hour: Int) -> Text {
  it = recorded(world, system, hour)
  subject = "{short_hour(hour)} {system_names[system]}"
  if it.sizes is :nothing { return "unsent {subject}" }

  var total: u64 = 0
  for id in it.entries() {
    total = total +% (sha256.sha256(id).be64(16) else panic("a digest has 32 bytes"))
  }

  cells = it.sizes.cells.map(size => "{size}").join(",")
  "sent {subject} entries={it.entries().size} total={total.hex(16)} cells={cells}"
}
