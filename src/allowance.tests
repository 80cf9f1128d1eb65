test "a round is counted once, by its largest table, and only while it has one" {
  var tables = InProgress {}
  early = Need { round: 1, pages: 10 }
  late = Need { round: 1, pages: 50 }
  expect tables.add(late) == Load { tables: 1, rounds: [50] }
  expect tables.add(early) == Load { tables: 2, rounds: [50] }
  expect tables.add(early) == Load { tables: 3, rounds: [50] }

  tables.remove(late)
  tables.remove(early)
  expect tables.add(Need { round: 2, pages: 7 }) == Load { tables: 2, rounds: [10, 7] }
}
