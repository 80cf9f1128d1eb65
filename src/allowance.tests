test "a round is counted once, by its largest table, and only while it has one" {
  var tables = InProgress {}
  early = Need { round: 1, pages: 10 }
  late = Need { round: 1, pages: 50 }
  for before, need in [late, early, early] {
    expect tables.load_with(need) == Load { tables: before + 1, pages_per_round: [50] }
    tables.add(need)
  }

  tables.remove(late)
  tables.remove(early)
  expect tables.load_with(Need { round: 2, pages: 7 })
    == Load { tables: 2, pages_per_round: [10, 7] }
}
