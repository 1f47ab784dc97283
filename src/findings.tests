fn only(id: Id, side: Side) -> Difference { :decoded(Map.of_pairs([(id, side)])) }

fn agreed() -> Difference { :decoded(Strays()) }

test "an entry that the other system has in an adjacent hour is delayed" {
  other_hour = each(agreed(), Difference.unresolved, Difference.incomparable)
  (holder, other) = each((Side.upstream, Side.downstream), (Side.downstream, Side.upstream))
  expect fate_of("a", holder, other_hour, only("a", other)) == :delayed(:next)
  expect fate_of("a", holder, only("a", other), other_hour) == :delayed(:previous)
}

test "an entry that's in neither adjacent hour is missing or extra" {
  expect fate_of("a", :upstream, agreed(), only("b", :downstream)) == :missing
  expect fate_of("a", :downstream, only("b", :upstream), agreed()) == :extra
}

test "an entry that's sent again and lost again hasn't turned up" {
  expect fate_of("a", :upstream, agreed(), only("a", :upstream)) == :missing
}

test "an entry is pending while an adjacent hour can't be read" {
  unread = each(Difference.unresolved, Difference.incomparable)
  holder = each(Side.all)
  expect fate_of("a", holder, agreed(), unread) == :pending(:next)
  expect fate_of("a", holder, unread, agreed()) == :pending(:previous)
}

test "every stray gets a finding, in the order of their identifiers" {
  strays: Strays = Map.of_pairs([("c", :upstream), ("a", :downstream), ("b", :upstream)])
  expect classify(strays, agreed(), only("b", :downstream)) == [
    Finding { id: "a", holder: :downstream, fate: :extra },
    Finding { id: "b", holder: :upstream, fate: :delayed(:next) },
    Finding { id: "c", holder: :upstream, fate: :missing },
  ]
}
