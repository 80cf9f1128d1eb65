// One round: the households that have been published in it, and who is sampling them.
import shared_state { Queue, Table, Visitor }
import ./comparison { Comparison, Subscriber }
import ./household { Household, Number, max_households }
import ./name { Name }
import ./refusal { Refusal }
import ./sampling { Record, Subscription }

const max_subscribers = 500
const batch_size = 512  // how many households one read of the shared state looks through

pub type Round {
  pub readonly number: Int,
  households: Queue<Household> = Queue(),
  subscriptions: Table<Name, Subscription> = Table(),
}

pub fn Round.new(number: Int) -> Round { Round { number } }

pub fn Round.visit_tables(edit self, edit visitor: Visitor) {
  @households.visit(edit visitor)
  @subscriptions.visit(edit visitor)
}

pub fn Round.household_count(self) -> Size { @households.size() }

pub fn Round.subscriber_count(self) -> Size { @subscriptions.size() }

pub fn Round.publish(edit self, household: Household) -> Number {
  if @households.size() >= max_households { fail Refusal.round_full }
  @households.push_back(household)
  @households.size()
}

// A subscription can be replaced until the first household, and after that it's fixed.
pub fn Round.subscribe(edit self, student: Name, subscription: Subscription) {
  // Nobody else's subscription changes, and nor does the population.
  claim every other: Name {
    other == student or identical(@subscriptions.get(other), (old @subscriptions).get(other))
  }

  claim identical(@households, old @households)

  // A sample that has begun is never redrawn, and no sample is sure to be the whole population.
  claim if (old @subscriptions).has(student) and not @households.is_empty() { fails }
  claim if succeeds {
    identical(@subscriptions.get(student), some(subscription))
      and not subscription.method.is_census()
  }

  if subscription.method.is_census() { fail Refusal.census }
  if @subscriptions.has(student) {
    if not @households.is_empty() { fail Refusal.already_sampling }
  } else if @subscriptions.size() >= max_subscribers {
    fail Refusal.class_full
  }

  @subscriptions.put(student, subscription)
}

// Whether a subscriber has households to look through, after the first `skipped`.
pub fn Round.has_more_for(self, student: Name, skipped: Size) -> Bool {
  skipped < @households.size() and @subscriptions.has(student)
}

// A piece of a student's sample, from the households up to number `through`.
pub data Batch { records: List<Record>, through: Size }

pub fn Round.batch_for(self, student: Name, skipped: Size) -> Batch {
  require @has_more_for(student, skipped)

  through = min(skipped + batch_size, @households.size())
  records = @subscriptions.at(student).sample(skipped, @households_between(skipped, through))
  Batch { records, through }
}

// Compares everyone who subscribed, connected or not, in order of name.
pub fn Round.compare(self) -> Comparison {
  if @households.is_empty() { fail Refusal.empty_round }
  subscribers = @subscriptions.keys()
    .sorted()
    .map(student => Subscriber { student, subscription: @subscriptions.at(student) })
  comparison.compare(@households_between(0, @households.size()), subscribers)
}

fn Round.households_between(self, start: Size, end: Size) -> List<Household> {
  List.filled_by(end - start, i => @households.get(start + i) else panic("it was published"))
}
