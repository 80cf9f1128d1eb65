// Averages of incomes. The sums are exact, and each average is rounded once, to the nearest cent.
import ./household { Household, max_households }
import ./sampling { Record }

pub type Dollars = Decimal(2)

// Divides by `count`, and rounds a half up.
fn nearest(total: i128, count: i128) -> Int {
  require total >= 0, count > 0

  Int((2 * total + count) / (2 * count))
}

pub fn true_average(households: [Household]) -> Dollars {
  require 1 <= households.size <= max_households

  Dollars.units(nearest(100 * i128(households.sum(household => household.income)), households.size))
}

// The weighted average of a sample's incomes. It uses the weights as they were sent, so that a
// student can check it by hand. An empty sample has none.
pub fn estimate(records: [Record]) -> Dollars? {
  require records.size <= max_households

  if records.is_empty() { return none }
  var total = i128(0), weights = 0
  for record in records {
    total += record.weight.units * record.household.income
    weights += record.weight.units
  }

  Dollars.units(nearest(100 * total, weights))
}
