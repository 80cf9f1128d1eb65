// Averages of incomes. The sums are exact, and each average is rounded once, to the nearest cent.
import ./household { Household, max_households }
import ./sampling { Record }

pub type Dollars = Decimal(2)

// Whether `value` is the whole number nearest to total / count, and the higher one if two are.
pub spec fn is_nearest(value: Int, total: Int, count: Int) -> Bool {
  -count < 2 * (value * count - total) <= count
}

// Divides by `count`, and rounds a half up.
pub fn nearest(total: i128, count: i128) -> Int {
  require total >= 0, count > 0
  claim is_nearest(result, total, count)

  Int((2 * total + count) / (2 * count))
}

// The average of `count` incomes that add up to `total`, or none if there are no incomes.
pub fn average_income(total: Int, count: Size) -> Dollars? {
  require total >= 0
  claim is_average_income(result, total, count)

  if count == 0 { none } else { Dollars.units(nearest(100 * i128(total), count)) }
}

pub spec fn is_average_income(average: Dollars?, total: Int, count: Int) -> Bool {
  amount = average else return count == 0
  count > 0 and is_nearest(amount.units, 100 * total, count)
}

pub spec fn is_average_of(average: Dollars, households: [Household]) -> Bool {
  is_nearest(average.units, 100 * households.sum(household => household.income), households.size)
}

pub fn true_average(households: [Household]) -> Dollars {
  require 1 <= households.size <= max_households
  claim is_average_of(result, households)

  Dollars.units(nearest(100 * i128(households.sum(household => household.income)), households.size))
}

// The plain average of some amounts, none of which is negative.
pub fn mean(amounts: [Dollars]) -> Dollars {
  require not amounts.is_empty()
  claim is_nearest(result.units, amounts.sum(amount => amount.units), amounts.size)

  Dollars.units(nearest(amounts.sum(amount => amount.units), amounts.size))
}

// The weighted average of a sample's incomes. It uses the weights as they were sent, so that a
// student can check it by hand. An empty sample has none.
pub fn estimate(records: [Record]) -> Dollars? {
  require records.size <= max_households
  claim is_estimate_from(result, records)

  if records.is_empty() { return none }
  var total = i128(0), weights = 0
  for record in records {
    total += record.weight.units * record.household.income
    weights += record.weight.units
  }

  Dollars.units(nearest(100 * total, weights))
}

pub spec fn is_estimate_from(estimate: Dollars?, records: [Record]) -> Bool {
  average = estimate else return records.size == 0
  records.size > 0
    and is_nearest(average.units, 100 * weighted_total(records), total_weight(records))
}

pub spec fn weighted_total(records: [Record]) -> Int {
  records.sum(record => record.weight.units * record.household.income)
}

pub spec fn total_weight(records: [Record]) -> Int { records.sum(record => record.weight.units) }
