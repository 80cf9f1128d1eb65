// Draws one method's sample many times, and sums up how its estimates fall.
import ./average { Dollars, average_income, is_average_income, is_estimate_from, is_nearest }
import ./average { mean, nearest, total_weight, weighted_total }
import ./comparison { Entry }
import ./household { Household, max_households }
import ./method { Method }
import ./sampling { Record, Seed, Subscription }

pub const max_times = 10_000
pub type Times = Int where 1 <= it <= max_times

// The samples have the seeds `first_seed`, `first_seed + 1` and so on.
pub data Plan { method: Method, first_seed: Seed, times: Times }
  where first_seed <= Int.max_value() - (times - 1)

// The most samples that one repeat may draw from a round of this size.
pub fn most_times(households: Size) -> Int {
  require households >= 1

  10_000_000 / households
}

// One sample's size, its estimate and its plain average. An empty sample has neither average.
pub data Trial { size: Size, weighted: Dollars?, unweighted: Dollars? }

spec fn Trial.is_made_from(self, sample: [Record]) -> Bool {
  @size == sample.size
    and is_estimate_from(@weighted, sample)
    and is_average_income(@unweighted, sample.sum(record => record.household.income), sample.size)
}

// Whether the trial is made from the whole sample of a student who subscribed with this plan's
// method, and with the seed that's `index` after its first.
pub spec fn Plan.gives(self, index: Int, households: [Household], trial: Trial) -> Bool {
  0 <= index < @times
    and trial.is_made_from(
      Subscription { method: @method, seed: @first_seed + index }.selected(0, households)
    )
}

// So its size and its estimate are the very ones that the results would give that student.
pub proof fn trials_match_the_results(
  plan: Plan,
  index: Int,
  households: [Household],
  drawn: Trial,
  entry: Entry,
) {
  spec subscription = entry.subscriber.subscription

  require plan.gives(index, households, drawn)
  require subscription.method == plan.method, subscription.seed == plan.first_seed + index
  require entry.is_made_from(subscription.selected(0, households))

  claim drawn.size == entry.sample_size and drawn.weighted == entry.estimate
}

// Draws the samples that come after the first `done`, but only as many as take about as long as one
// sample of the largest round.
pub fn Plan.next_trials(self, done: Size, households: [Household]) -> List<Trial> {
  require done < @times, 1 <= households.size <= max_households
  claim 1 <= result.size <= @times - done
  claim every i, drawn in result { @gives(done + i, households, drawn) }

  List.filled_by(
    min(max_households / households.size, @times - done),
    i => trial(Subscription { method: @method, seed: @first_seed + done + i }, households),
  )
}

// This adds the sample up as it goes, since copying out its records would take most of the time.
fn trial(subscription: Subscription, households: [Household]) -> Trial {
  require households.size <= max_households
  claim result.is_made_from(subscription.selected(0, households))

  var size = 0, income = 0, weighted_income = i128(0), weights = 0
  for index, household in households {
    invariant size == subscription.selected(0, households[..index]).size
    invariant income
      == subscription.selected(0, households[..index]).sum(record => record.household.income)
    invariant weighted_income == weighted_total(subscription.selected(0, households[..index]))
    invariant weights == total_weight(subscription.selected(0, households[..index]))

    if not subscription.selects(index + 1, household) { continue }
    weight = subscription.method.weight(household.group)
    size += 1
    income += household.income
    weighted_income += weight.units * household.income
    weights += weight.units
  }

  Trial {
    size,
    weighted: if size == 0 { none } else { Dollars.units(nearest(100 * weighted_income, weights)) },
    unweighted: average_income(income, size),
  }
}

pub type MeanSize = Decimal(2)
pub data Sizes { lowest: Size, mean: MeanSize, highest: Size, empty: Size }

pub fn sizes(trials: [Trial]) -> Sizes {
  require not trials.is_empty()

  all = trials.map(each => each.size)
  Sizes {
    lowest: all.min() else panic("there's a trial"),
    mean: MeanSize.units(nearest(100 * all.sum(), all.size)),
    highest: all.max() else panic("there's a trial"),
    empty: all.count(size => size == 0),
  }
}

// How some estimates fall, none of which is negative.
pub data Spread { mean: Dollars, standard_error: Dollars, p5: Dollars, p95: Dollars }

pub fn spread(estimates: [Dollars]) -> Spread {
  require 1 <= estimates.size <= max_times

  sorted = estimates.sorted()
  Spread {
    mean: mean(estimates),
    standard_error: standard_error(estimates),
    p5: sorted[(5 * sorted.size).ceil_div(100) - 1],
    p95: sorted[(95 * sorted.size).ceil_div(100) - 1],
  }
}

// The root of the mean squared distance from the exact mean. For n estimates that's
// √(n Σx² - (Σx)²) / n, so nothing has to be rounded before the end.
fn standard_error(estimates: [Dollars]) -> Dollars {
  require 1 <= estimates.size <= max_times

  // The exact root is within half a cent, and a half has gone up.
  spec n = estimates.size
  spec sum = estimates.sum(estimate => estimate.units)
  spec scatter = n * estimates.sum(estimate => estimate.units * estimate.units) - sum * sum
  claim 4 * scatter < squared(n * (2 * result.units + 1))
  claim result.units == 0 or squared(n * (2 * result.units - 1)) <= 4 * scatter

  var total = i128(0), squares = i128(0)
  for estimate in estimates {
    total += estimate.units
    squares += i128(estimate.units) * estimate.units
  }

  // Doubling the root before it's rounded down keeps the half that decides the nearest cent.
  count = estimates.size
  root = floor_root(4 * (count * squares - total * total))
  cents = nearest(root, 2 * count)
  prove total == sum and count * squares - total * total == scatter
  Dollars.units(cents)
}

spec fn squared(n: Int) -> Int { n * n }

// The square root, rounded down. An i128 has no `isqrt`.
fn floor_root(square: i128) -> i128 {
  require 0 <= square < 1 << 120
  claim result >= 0 and squared(result) <= square < squared(result + 1)

  var low = i128(0), high = i128(1 << 60)
  while high - low > 1 {
    // The root is at least `low`, and below `high`.
    invariant 0 <= low < high and squared(low) <= square < squared(high)

    middle = (low + high) / 2
    if middle * middle <= square { low = middle } else { high = middle }
  }

  low
}

// The chart's bands are this many percent apart, and there are this many on each side of 0%.
const band_width = 5
const bands_per_side = 10

// The estimates whose error is nearest to `percent` of the true average, and the length of their
// bar.
pub data Band { percent: Int, count: Size, bar: Size }

// A true average of 0 has no percentages, and so no bands.
pub fn chart(estimates: [Dollars], true_average: Dollars) -> List<Band> {
  require not estimates.is_empty(), true_average >= 0

  if true_average == 0 { return [] }
  percents = estimates.map(estimate => band_of(estimate, true_average))
  List.filled_by(2 * bands_per_side + 1, i => {
    percent = band_width * (i - bands_per_side)
    count = percents.count(found => found == percent)
    Band { percent, count, bar: (50 * count).ceil_div(estimates.size) }
  })
}

// A half goes away from zero, and the end bands take everything beyond them.
fn band_of(estimate: Dollars, true_average: Dollars) -> Int {
  require true_average > 0

  // No estimate is off the chart, or on the wrong side of it, and each is in the nearest band.
  spec miss = 100 * (estimate.units - true_average.units) - result * true_average.units
  claim -50 <= result <= 50 and result % 5 == 0
  claim (result <= 0 or estimate > true_average) and (result >= 0 or estimate < true_average)
  claim result == 50 or 2 * miss <= 5 * true_average.units
  claim result == -50 or -2 * miss <= 5 * true_average.units

  error = estimate.units - true_average.units
  steps = nearest(100 * i128(error.abs()), band_width * i128(true_average.units))
  error.sign() * band_width * min(steps, bands_per_side)
}
