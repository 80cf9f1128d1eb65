// The sampling methods, and the weight that each gives to a household.
import ./household { Group }

pub const max_step = 10_000

// A chance of being picked, in percent.
pub type Percent = Decimal(2)
pub type Rate = Percent where 0.01 <= it <= 100
pub type Step = Int where 1 <= it <= max_step

pub type Method =
  | random(Rate)                                     // each household by chance
  | systematic(Step)                                 // every nth household, from a random start
  | cluster(Rate)                                    // each whole neighborhood by chance
  | stratified(low: Rate, middle: Rate, high: Rate)  // each household by its group's chance

pub type Kind = random | systematic | cluster | stratified

pub fn Method.kind(self) -> Kind {
  // The comparison's claims go by this, so it mustn't put anyone under another method.
  claim (result is :random) == (self is :random(_))
    and (result is :systematic) == (self is :systematic(_))
    and (result is :cluster) == (self is :cluster(_))

  match self {
    :random(_) => :random
    :systematic(_) => :systematic
    :cluster(_) => :cluster
    :stratified(_, _, _) => :stratified
  }
}

// A household is picked in `wins` of `outcomes` draws, which are equally likely.
pub data Chance { wins: Int, outcomes: Int } where 1 <= wins <= outcomes <= 10_000

fn chance_of(rate: Rate) -> Chance { Chance { wins: rate.units, outcomes: 10_000 } }

pub fn Method.chance(self, group: Group) -> Chance {
  match self {
    :random(rate) | :cluster(rate) => chance_of(rate)
    :systematic(step) => Chance { wins: 1, outcomes: step }
    :stratified(low, middle, high) => match group {
      :low => chance_of(low)
      :middle => chance_of(middle)
      :high => chance_of(high)
    }
  }
}

// How many households of the population one sampled household stands for.
pub type Households = Decimal(4)
pub type Weight = Households where 1 <= it <= 10_000

pub fn Method.weight(self, group: Group) -> Weight {
  // It's one over the chance, to the nearest 0.0001, with a half rounded up.
  spec odds = @chance(group)
  claim -odds.wins < 2 * (result.units * odds.wins - 10_000 * odds.outcomes) <= odds.wins

  chance = @chance(group)
  Households.units((2 * 10_000 * chance.outcomes + chance.wins) / (2 * chance.wins))
}

// Whether the method takes every household whatever the seed. A lower rate can still take them all.
pub fn Method.is_census(self) -> Bool {
  claim result == every group: Group { @chance(group).wins == @chance(group).outcomes }

  match self {
    :random(rate) | :cluster(rate) => rate == 100
    :systematic(step) => step == 1
    :stratified(low, middle, high) => low == 100 and middle == 100 and high == 100
  }
}

pub fn Method.is_within(self, max_rate: Rate) -> Bool {
  // No group's chance is above the limit, with nothing rounded.
  claim result == every group: Group {
    @chance(group).wins * 10_000 <= max_rate.units * @chance(group).outcomes
  }

  match self {
    :random(rate) | :cluster(rate) => rate <= max_rate
    :systematic(step) => step * max_rate.units >= 10_000
    :stratified(low, middle, high) => low <= max_rate and middle <= max_rate and high <= max_rate
  }
}

expect Method.random(10).weight(each(Group.all)) == 10
expect Method.random(0.01).weight(:low) == 10_000
expect Method.cluster(30).weight(:low) == 3.3333
expect Method.cluster(15).weight(:low) == 6.6667
expect Method.random(5.12).weight(:low) == 19.5313  // from 19.53125
expect Method.systematic(7).weight(:high) == 7
expect Group.all.map(group => Method.stratified(5, 20, 100).weight(group)) == [20, 5, 1]
