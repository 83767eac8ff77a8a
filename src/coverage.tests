import ./pairs { Row }

type Choice = Int where 0 <= it < 4

test "exactly the recorded pairs are covered, in whatever order they come" (choices: List<Choice>) {
  table = Pairs {
    all: [(1, 0), (1, 2), (0, 1), (0, 2)].map(((assignment, read)) => {
      Pair { assignment: u32(assignment), read: u32(read) }
    }),
    rows: [Row { start: 2, end: 4 }, Row { start: 0, end: 2 }],
  }

  var coverage = Coverage.new(table, 3)
  for choice in choices {
    coverage.record(table.all[choice].assignment, table.all[choice].read)
  }

  for bit in 0..4 {
    expect coverage.is_covered(bit) == choices.any(choice => choice == bit)
  }

  expect coverage.covered_count() == Set.of(choices).size
  expect table.find(Pair { assignment: 1, read: each(1, 3) }) is none
}
