// Decides which households are in a student's sample. There's no generator to share or to advance:
// each draw is a hash of the student's seed and of what is being drawn for. So a sample doesn't
// depend on other students, or on when and in what pieces it's worked out.
import siphash
import ./household { Household, Number, max_households }
import ./method { Method, Step, Weight }

pub type Seed = Int where it >= 0
pub data Subscription { method: Method, seed: Seed }

// A copy of a selected household.
pub data Record { number: Number, household: Household, weight: Weight }

// Returns a number below `outcomes`. Changing this changes the sample of every seed.
fn draw(seed: Seed, subject: [u8], outcomes: Int) -> Int uses nothing {
  require 1 <= outcomes
  claim 0 <= result < outcomes

  Int(siphash.siphash13([0; 16], u64(seed), subject) % u64(outcomes))
}

pub fn Subscription.selects(self, number: Number, household: Household) -> Bool uses nothing {
  chance = @method.chance(household.group)
  match @method {
    :random(_) | :stratified(_, _, _) =>
      draw(@seed, u64(number).le_bytes(), chance.outcomes) < chance.wins
    :cluster(_) => draw(@seed, household.neighborhood, chance.outcomes) < chance.wins
    :systematic(step) => (number - 1) % step == draw(@seed, [], step)
  }
}

// Returns the records for a run of households, which has `skipped` others before it in its round.
pub fn Subscription.sample(self, skipped: Size, households: [Household]) -> List<Record>
    uses nothing {
  require skipped + households.size <= max_households

  // Each record is a true copy of a selected household, with that household's weight.
  claim every record in result { is_selected_copy(self, skipped, households, record) }

  // Every selected household is there, once and in order.
  claim every index, household in households {
    if @selects(skipped + index + 1, household) { has_number(result, skipped + index + 1) }
  }

  claim every i in 1..result.size { result[i - 1].number < result[i].number }
  claim result == @selected(skipped, households)

  var records = List<Record>()
  for index, household in households {
    invariant every record in records {
      record.number <= skipped + index and is_selected_copy(self, skipped, households, record)
    }

    number = skipped + index + 1
    if @selects(number, household) {
      records.push(Record { number, household, weight: @method.weight(household.group) })
    }
  }

  records
}

// How many records `sample` would return, which takes a fraction of the time.
pub fn Subscription.sample_size(self, skipped: Size, households: [Household]) -> Size uses nothing {
  require skipped + households.size <= max_households
  claim result == @selected(skipped, households).size

  var size = 0
  for index, household in households {
    if @selects(skipped + index + 1, household) { size += 1 }
  }

  size
}

// What `sample` returns, in a form that other modules' claims can build on.
pub spec fn Subscription.selected(self, skipped: Int, households: [Household]) -> [Record] {
  household = households.last() else return []
  earlier = @selected(skipped, households[..households.size - 1])
  number = skipped + households.size
  if 1 <= number <= max_households and @selects(number, household) {
    earlier + [Record { number, household, weight: @method.weight(household.group) }]
  } else {
    earlier
  }
}

// The samples of two runs of households join up to the sample of both.
pub proof fn pieces_join_up(subscription: Subscription, first: [Household], second: [Household]) {
  claim subscription.selected(0, first) + subscription.selected(first.size, second)
    == subscription.selected(0, first + second)

  if second.size > 0 {
    pieces_join_up(subscription, first, second[..second.size - 1])
  }
}

spec fn has_number(records: [Record], number: Int) -> Bool {
  any record in records { record.number == number }
}

spec fn is_selected_copy(
  subscription: Subscription,
  skipped: Size,
  households: [Household],
  record: Record,
) -> Bool {
  skipped < record.number <= skipped + households.size
    and record.household == households[record.number - skipped - 1]
    and subscription.selects(record.number, record.household)
    and record.weight == subscription.method.weight(record.household.group)
}

// A neighborhood is never split: if one household is in a cluster sample, so are its neighbors.
pub proof fn neighborhoods_are_whole(
  subscription: Subscription,
  households: [Household],
  first: Size,
  second: Size,
) {
  require subscription.method is :cluster(_)
  require households.size <= max_households, first < households.size, second < households.size
  require households[first].neighborhood == households[second].neighborhood

  claim has_number(subscription.sample(0, households), first + 1)
    == has_number(subscription.sample(0, households), second + 1)
}

// After a household that a systematic sample takes, the next one is exactly a step later.
pub proof fn steps_are_even(
  step: Step,
  seed: Seed,
  taken: Number,
  later: Number,
  a: Household,
  b: Household,
) {
  require taken < later <= taken + step
  require (Subscription { method: :systematic(step), seed }).selects(taken, a)

  claim (Subscription { method: :systematic(step), seed }).selects(later, b)
    == (later == taken + step)
}

// A systematic sample starts within its first step, so it never skips more than it should.
pub proof fn first_step_has_a_household(step: Step, seed: Seed, household: Household) {
  spec subscription = Subscription { method: :systematic(step), seed }
  claim any number in 1..=step { subscription.selects(number, household) }

  prove subscription.selects(draw(seed, [], step) + 1, household)
}
