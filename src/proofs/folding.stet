// Why folding a table gives the one that its entries make at the smaller size.
part of iblt

spec fn folded_place(index: Int, from: FoldSize, to: FoldSize) -> Int {
  opaque
  index / (from / 4) * (to / 4) + index % (to / 4)
}

proof fn place_folds(id: Id, from: FoldSize, to: FoldSize, quarter: Int) {
  require to <= from, 0 <= quarter < 4
  claim folded_place(place_of(id, from, quarter), from, to) == place_of(id, to, quarter)

  hash = hash_of(id, quarter)
  sizes_divide(from, to)
  same_remainder(hash, from / 4, to / 4, quarter)
}

proof fn sizes_divide(from: FoldSize, to: FoldSize) {
  require to <= from
  claim (from / 4) % (to / 4) == 0 by bits
}

proof fn same_remainder(hash: Int, wide: Int, narrow: Int, quarter: Int) {
  require hash >= 0, quarter >= 0, wide > 0, narrow > 0, wide % narrow == 0
  claim (quarter * wide + hash % wide) % narrow == hash % narrow

  // The two differ by a multiple of `wide`, and so by one of `narrow`.
  prove quarter * wide + hash % wide == hash + (quarter - hash / wide) * wide
}

// What an entry has added to a folded cell, once the cells before `done` have been folded.
spec fn folded_amount(
  id: Id,
  from: FoldSize,
  to: FoldSize,
  done: Int,
  place: Int,
  word: Int,
) -> Int {
  opaque
  if any quarter in 0..4 {
    place_of(id, from, quarter) < done and place_of(id, to, quarter) == place
  } {
    word_of(id, word)
  } else {
    0
  }
}

spec fn folded_sum(
  entries: [Id],
  from: FoldSize,
  to: FoldSize,
  done: Int,
  place: Int,
  word: Int,
) -> Int {
  entries.sum(id => folded_amount(id, from, to, done, place, word))
}

spec fn is_folded_up_to(folded: [Cell], entries: [Id], from: FoldSize, done: Int) -> Bool {
  opaque
  FoldSize.of(folded.size) is some(to) and every place in 0..to {
    every word in 0..words_per_cell {
      (folded[place][word] - folded_sum(entries, from, to, done, place, word)) % (1 << 64) == 0
    }
  }
}

proof fn nothing_is_folded_at_first(from: FoldSize, to: FoldSize) {
  claim every entries: List<Id> {
    every place in 0..to {
      every word in 0..words_per_cell { folded_sum(entries, from, to, 0, place, word) == 0 }
    }
  }
}

proof fn fold_one_entry(id: Id, from: FoldSize, to: FoldSize, done: Int, place: Int, word: Int) {
  require to <= from
  claim folded_amount(id, from, to, done + 1, place, word)
    == folded_amount(id, from, to, done, place, word)
      + if folded_place(done, from, to) == place { amount_of(id, from, done, word) } else { 0 }

  prove every quarter in 0..4 {
    folded_place(place_of(id, from, quarter), from, to) == place_of(id, to, quarter)
  } by {
    place_folds(id, from, to, quarter)
  }

  prove place_of(id, to, 0) < place_of(id, to, 1) < place_of(id, to, 2) < place_of(id, to, 3)
}

proof fn fold_entries(
  entries: [Id],
  from: FoldSize,
  to: FoldSize,
  done: Int,
  place: Int,
  word: Int,
) {
  require to <= from
  claim folded_sum(entries, from, to, done + 1, place, word)
    == folded_sum(entries, from, to, done, place, word)
      + if folded_place(done, from, to) == place { sum_of(entries, from, done, word) } else { 0 }

  if entries.last() is some(id) {
    fold_entries(entries[..entries.size - 1], from, to, done, place, word)
    fold_one_entry(id, from, to, done, place, word)
  }
}

proof fn fold_one_cell(cells: [Cell], before: [Cell], after: [Cell], entries: [Id], done: Int) {
  require FoldSize.of(cells.size) is not none, FoldSize.of(before.size) is not none
  require after.size == before.size <= cells.size, 0 <= done < cells.size
  require are_cells_of(cells, entries), is_folded_up_to(before, entries, cells.size, done)
  require every place in 0..before.size {
    every word in 0..words_per_cell {
      after[place][word]
        == if folded_place(done, cells.size, before.size) == place {
          before[place][word] +% cells[done][word]
        } else {
          before[place][word]
        }
    }
  }

  claim is_folded_up_to(after, entries, cells.size, done + 1)

  prove every place in 0..after.size {
    every word in 0..words_per_cell {
      (after[place][word] - folded_sum(entries, cells.size, after.size, done + 1, place, word))
          % (1 << 64)
        == 0
    }
  } by {
    fold_entries(entries, cells.size, before.size, done, place, word)
  }
}

proof fn all_is_folded_at_last(folded: [Cell], entries: [Id], from: FoldSize) {
  require FoldSize.of(folded.size) is not none, is_folded_up_to(folded, entries, from, from)
  claim are_cells_of(folded, entries)

  to = FoldSize(folded.size)
  prove every id: Id {
    every quarter in 0..4 { place_of(id, from, quarter) < from }
  }

  prove every place in 0..to {
    every word in 0..words_per_cell {
      folded_sum(entries, from, to, from, place, word) == sum_of(entries, to, place, word)
    }
  }
}

proof fn every_entry_is_in_each_quarter(entries: [Id]) {
  claim every quarter in 0..4 {
    every word in 0..words_per_cell {
      sum_of(entries, 4, quarter, word) == entries.sum(id => word_of(id, word))
    }
  }
}
