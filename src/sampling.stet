// Decides which households are in a student's sample. There's no generator to share or to advance:
// each draw is a hash of the student's seed and of what is being drawn for. So a sample doesn't
// depend on other students, or on when and in what pieces it's worked out.
import siphash
import ./household { Household, Number, max_households }
import ./method { Method, Weight }

pub type Seed = Int where it >= 0
pub data Subscription { method: Method, seed: Seed }

// A copy of a selected household.
pub data Record { number: Number, household: Household, weight: Weight }

// Returns a number below `outcomes`. Changing this changes the sample of every seed.
fn draw(seed: Seed, subject: [u8], outcomes: Int) -> Int uses nothing {
  require 1 <= outcomes
  claim 0 <= result < outcomes

  Int(siphash.siphash13([0; 16], u64(seed), subject) % u64(outcomes))
}

pub fn Subscription.selects(self, number: Number, household: Household) -> Bool uses nothing {
  chance = @method.chance(household.group)
  match @method {
    :random(_) | :stratified(_, _, _) =>
      draw(@seed, u64(number).le_bytes(), chance.outcomes) < chance.wins
    :cluster(_) => draw(@seed, household.neighborhood, chance.outcomes) < chance.wins
    :systematic(step) => (number - 1) % step == draw(@seed, [], step)
  }
}

// Returns the records for a run of households, which has `skipped` others before it in its round.
pub fn Subscription.sample(self, skipped: Size, households: [Household]) -> List<Record>
    uses nothing {
  require skipped + households.size <= max_households

  var records = List<Record>()
  for index, household in households {
    number = skipped + index + 1
    if @selects(number, household) {
      records.push(Record { number, household, weight: @method.weight(household.group) })
    }
  }

  records
}
