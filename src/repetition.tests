import ./household { max_income }

test "each trial has the next seed's sample and estimate" (
  households: List<Household>,
  method: Method,
  first_seed: u32,
) {
  if households.is_empty() { return }
  trials = Plan { method, first_seed, times: 5 }.next_trials(2, households)
  expect trials.size == 3
  for i, drawn in trials {
    records = Subscription { method, seed: first_seed + 2 + i }.sample(0, households)
    expect drawn.size == records.size and drawn.weighted == average.estimate(records)
  }
}

test standard_error {
  [7]                => 0
  [35, 65]           => 15
  [0, 0.01]          => 0.01  // exactly half a cent
  [0, 0, 0.01]       => 0     // 0.47 of a cent
  [0, 0, 0.01, 0.04] => 0.02  // 1.64 cents, about a mean of 1.25
}

test "the widest spread doesn't overflow" {
  estimates = List.filled_by(max_times, i => Dollars(i % 2 * max_income))
  expect spread(estimates)
    == Spread { mean: 500_000_000, standard_error: 500_000_000, p5: 0, p95: 1_000_000_000 }
}

test "p5 and p95 round their rank up" {
  (count, low, high) = each((1, 1, 1), (19, 1, 19), (20, 1, 19), (21, 2, 20), (100, 5, 95))
  found = spread(List.filled_by(count, i => Dollars(count - i)))
  expect found.p5 == Dollars(low) and found.p95 == Dollars(high)
}

test band_of {
  102.49, 100         => 0
  102.50, 100         => 5
  97.51, 100          => 0
  97.50, 100          => -5
  147.49, 100         => 45
  147.50, 100         => 50
  0, 100              => -50
  1_000_000_000, 0.01 => 50
}

test "a bar has a mark for each 2% of the estimates, rounded up" {
  bands = chart(List.filled(9999, Dollars(100)) + [Dollars(105)], 100)
  expect bands.filter(band => band.bar > 0)
    == [Band { percent: 0, count: 9999, bar: 50 }, Band { percent: 5, count: 1, bar: 1 }]
}

expect sizes([0, 0, 0, 0, 0, 0, 0, 1].map(size => Trial { size, weighted: none, unweighted: none }))
  == Sizes { lowest: 0, mean: 0.13, highest: 1, empty: 7 }
