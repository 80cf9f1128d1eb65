// Sets one student's sample beside the town, to show where its error came from.
import ./average { Dollars, average_income, is_average_income, is_nearest, nearest, total_weight }
import ./comparison { Entry }
import ./household { Group, Household, max_households }
import ./method { Percent }
import ./sampling { Record }

pub data Explanation {
  entry: Entry,
  groups: List<GroupFigures>,  // in the order of Group.all
  town_neighborhoods: Size,
  sampled_neighborhoods: Size,
  why: Why?,  // An empty sample has no error to split.
}

// One income group, in the town and in the sample. A figure with no divisor is none.
pub data GroupFigures {
  group: Group,
  town: Size,
  sampled: Size,
  town_share: Percent?,
  weighted_share: Percent?,
  town_average: Dollars?,
  sample_average: Dollars?,
}

// `mix` is the error that comes from how much weight each group got, and `within` is the rest,
// which comes from who was drawn in each group.
pub data Why { mix: Dollars, within: Dollars, unweighted: Dollars }

// Whether the two parts add up to the student's error, and are there whenever she has one.
pub spec fn Explanation.splits_error_from(self, true_average: Dollars) -> Bool {
  estimate = @entry.estimate else return @why is none
  @why is some(why) and why.mix.units + why.within.units == estimate.units - true_average.units
}

pub spec fn GroupFigures.is_true_of(self, households: [Household], sample: [Record]) -> Bool {
  town_income = households.sum(home => if home.group == @group { home.income } else { 0 })
  sample_income = sample.sum(record => {
    if record.household.group == @group { record.household.income } else { 0 }
  })

  weight = sample.sum(record => {
    if record.household.group == @group { record.weight.units } else { 0 }
  })

  @town == households.count(home => home.group == @group)
    and @sampled == sample.count(record => record.household.group == @group)
    and is_share(@town_share, @town, households.size)
    and is_share(@weighted_share, weight, total_weight(sample))
    and is_average_income(@town_average, town_income, @town)
    and is_average_income(@sample_average, sample_income, @sampled)
}

spec fn is_share(share: Percent?, part: Int, whole: Int) -> Bool {
  percent = share else return whole == 0
  whole > 0 and is_nearest(percent.units, 10_000 * part, whole)
}

// Whether `mix` is the error that the sample would have if each household earned its group's
// `town_average`, and `unweighted` is its plain average.
pub spec fn Why.is_true_of(
  self,
  true_average: Dollars,
  sample: [Record],
  groups: [GroupFigures],
) -> Bool {
  total = sample.sum(record => record.weight.units * typical_cents(groups, record))
  is_nearest(true_average.units + @mix.units, total, total_weight(sample))
    and is_average_income(@unweighted, sample.sum(record => record.household.income), sample.size)
}

spec fn typical_cents(groups: [GroupFigures], record: Record) -> Int {
  figures = groups.get(Int(record.household.group)) else return 0
  typical = figures.town_average else return 0
  typical.units
}

// `true_average` and `entry` are from the comparison of these households.
pub fn explain(households: [Household], true_average: Dollars, entry: Entry) -> Explanation {
  require households.size <= max_households
  claim result.entry == entry and result.splits_error_from(true_average)

  // The figures are those of the town and of the student's own sample.
  spec sample = entry.subscriber.subscription.selected(0, households)
  claim result.groups.size == Group.all.size and every i, figures in result.groups {
    figures.group == Group.all[i] and figures.is_true_of(households, sample)
  }

  claim if result.why is some(why) { why.is_true_of(true_average, sample, result.groups) }

  records = entry.subscriber.subscription.sample(0, households)
  groups = Group.all.map(group => group_figures(group, households, records))
  Explanation {
    entry,
    groups,
    town_neighborhoods: Set.of(households.map(household => household.neighborhood[..])).size,
    sampled_neighborhoods: Set.of(records.map(record => record.household.neighborhood[..])).size,
    why: entry.estimate.map(estimate => split_error(estimate, true_average, records, groups)),
  }
}

fn group_figures(group: Group, households: [Household], records: [Record]) -> GroupFigures {
  require households.size <= max_households, records.size <= max_households
  claim result.group == group and result.is_true_of(households, records)

  town = households.count(household => household.group == group)
  sampled = records.count(record => record.household.group == group)
  GroupFigures {
    group,
    town,
    sampled,
    town_share: share(town, households.size),
    weighted_share: share(
      records.sum(record => weight_in(group, record)),
      records.sum(record => record.weight.units),
    ),
    town_average: average_income(households.sum(household => income_in(group, household)), town),
    sample_average: average_income(
      records.sum(record => income_in(group, record.household)),
      sampled,
    ),
  }
}

fn income_in(group: Group, household: Household) -> Int {
  if household.group == group { household.income } else { 0 }
}

fn weight_in(group: Group, record: Record) -> Int {
  if record.household.group == group { record.weight.units } else { 0 }
}

fn share(part: Int, whole: Int) -> Percent? {
  require 0 <= part <= whole

  if whole == 0 { none } else { Percent.units(nearest(10_000 * i128(part), whole)) }
}

fn split_error(
  estimate: Dollars,
  true_average: Dollars,
  records: [Record],
  groups: [GroupFigures],
) -> Why {
  require 1 <= records.size <= max_households
  claim result.mix.units + result.within.units == estimate.units - true_average.units
  claim result.is_true_of(true_average, records, groups)

  // This is the estimate again, as if each household earned its group's average.
  var total = i128(0), weights = 0
  for done, record in records {
    invariant total == records[..done].sum(each => each.weight.units * typical_cents(groups, each))

    typical = groups[Int(record.household.group)].town_average else panic("it's in the town")
    total += i128(record.weight.units) * typical.units
    weights += record.weight.units
  }

  mix = Dollars.units(nearest(total, weights)) - true_average
  income = records.sum(record => record.household.income)
  Why {
    mix,
    within: estimate - true_average - mix,
    unweighted: average_income(income, records.size) else panic("the sample isn't empty"),
  }
}
