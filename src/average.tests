import ./household { Income, max_income }
import ./method { Weight }

fn earning(income: Income) -> Household { Household { neighborhood: "elm", group: :low, income } }

fn weighted(income: Income, weight: Weight) -> Record {
  Record { number: 1, household: earning(income), weight }
}

expect true_average([earning(1), earning(1), earning(0)]) == 0.67
expect true_average([earning(1), earning(0), earning(0)]) == 0.33
expect true_average([earning(1)] + List.filled(7, earning(0))) == 0.13

expect estimate([]) is none
expect estimate([weighted(1, 1), weighted(0, 7)]) == 0.13
expect estimate([weighted(10_000, 20), weighted(20_000, 20), weighted(240_000, 2)]) == 25_714.29

test "the largest round doesn't overflow" {
  expect true_average(List.filled(max_households, earning(max_income))) == 1_000_000_000
  expect estimate(List.filled(max_households, weighted(max_income, 10_000))) == 1_000_000_000
}

test "an estimate is never outside the incomes that were sampled" (records: List<Record>) {
  average = estimate(records) else return
  expect records.any(record => Dollars(record.household.income) <= average)
  expect records.any(record => Dollars(record.household.income) >= average)
}
