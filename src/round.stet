// One round: the households that have been published in it, and who is sampling them.
import shared_state { Table, Visitor }
import ./comparison { Comparison, Subscriber, times_listed }
import ./household { Household, Number, max_households }
import ./method { Method, Rate }
import ./name { Name }
import ./pages { Pages, Snapshot }
import ./refusal { Refusal }
import ./sampling { Record, Subscription, pieces_join_up }

pub const max_subscribers = 500
const batch_size = 512  // how many households one read of the shared state looks through

pub type Round {
  pub readonly number: Int,
  pub readonly max_rate: Rate,  // the greatest chance that a subscription may give a household
  households: Pages = Pages(),
  subscriptions: Table<Name, Subscription> = Table(),
}
  claim @population().size <= max_households

  // No subscription gives a household a greater chance than the teacher allows.
  claim every student: Name {
    if @subscriptions.get(student) is some(subscription) {
      subscription.method.is_within(@max_rate)
    }
  }

pub spec fn Round.population(self) -> [Household] { @households.all }

pub spec fn Round.subscription_of(self, student: Name) -> Subscription? {
  @subscriptions.get(student)
}

// The part of a student's sample that's among the first `count` households.
pub spec fn Round.sample_through(self, student: Name, count: Int) -> [Record] {
  subscription = @subscription_of(student) else return []
  subscription.selected(0, @population()[..count.clamp(0, @population().size)])
}

// Whether this could be `earlier` at a later time: households have only been added, and no sample
// that had begun has been redrawn.
pub spec fn Round.continues(self, earlier: Round) -> Bool {
  @number == earlier.number
    and @max_rate == earlier.max_rate
    and earlier.population().is_prefix_of(@population())
    and every student: Name {
      if earlier.population().size > 0 and earlier.subscription_of(student) is not none {
        @subscription_of(student) == earlier.subscription_of(student)
      }
    }
}

// Whether the two are the same, apart from which households they have. They have equally many.
pub spec fn Round.differs_only_in_households(self, other: Round) -> Bool {
  @number == other.number
    and @max_rate == other.max_rate
    and @population().size == other.population().size
    and identical(@subscriptions, other.subscriptions)
}

pub fn Round.new(number: Int, max_rate: Rate) -> Round {
  claim result.number == number and result.max_rate == max_rate and result.population().size == 0
  claim every student: Name { result.subscription_of(student) is none }

  Round { number, max_rate }
}

pub fn Round.visit_tables(edit self, edit visitor: Visitor) {
  claim @number == old @number and @max_rate == old @max_rate and @population() == old @population()
  claim every student: Name {
    @subscription_of(student) == (old self).subscription_of(student)
  }

  @households.visit(edit visitor)
  @subscriptions.visit(edit visitor)
}

pub fn Round.household_count(self) -> Size { @households.size() }

pub fn Round.subscriber_count(self) -> Size { @subscriptions.size() }

// `student` may be an impossible name.
pub fn Round.find_subscriber(self, student: Str) -> Subscriber? {
  name = try Name.of(copy student)
  Subscriber { student: name, subscription: try @subscriptions.get(name) }
}

pub fn Round.publish(edit self, household: Household) -> Number {
  claim fails == (old @population().size == max_households)
  claim @population() == if succeeds { old @population() + [household] } else { old @population() }
  claim if succeeds { result == @population().size }
  claim @number == old @number and identical(@subscriptions, old @subscriptions)

  if @households.size() >= max_households { fail Refusal.round_full }
  @households.push(household)
  @households.size()
}

pub spec fn Round.accepts(self, student: Name, method: Method) -> Bool {
  not method.is_census()
    and method.is_within(@max_rate)
    and if @subscriptions.has(student) {
      @population().size == 0
    } else {
      @subscriptions.size() < max_subscribers
    }
}

// A subscription can be replaced until the first household, and after that it's fixed.
pub fn Round.subscribe(edit self, student: Name, subscription: Subscription) {
  claim succeeds == (old self).accepts(student, subscription.method)

  // Nobody else's subscription changes, and nor does the population.
  claim every other: Name {
    other == student or identical(@subscriptions.get(other), (old @subscriptions).get(other))
  }

  claim identical(@households, old @households)
  claim if fails { identical(self, old self) }

  // A sample that has begun is never redrawn, and no method takes everyone at 100%.
  claim if (old @subscriptions).has(student) and @population().size > 0 { fails }
  claim if succeeds {
    identical(@subscriptions.get(student), some(subscription))
      and not subscription.method.is_census()
  }

  if subscription.method.is_census() { fail Refusal.census }
  if not subscription.method.is_within(@max_rate) { fail Refusal.rate_too_high(@max_rate) }
  if @subscriptions.has(student) {
    if not @households.is_empty() { fail Refusal.already_sampling }
  } else if @subscriptions.size() >= max_subscribers {
    fail Refusal.class_full
  }

  @subscriptions.put(student, subscription)
}

// Whether a subscriber has households to look through, after the first `skipped`.
pub fn Round.has_more_for(self, student: Name, skipped: Size) -> Bool {
  skipped < @households.size() and @subscriptions.has(student)
}

// A piece of a student's sample, from the households up to number `through`.
pub data Batch { records: List<Record>, through: Size }

pub fn Round.batch_for(self, student: Name, skipped: Size) -> Batch {
  require @has_more_for(student, skipped)

  // It gets further, and carries on from the records before it with no gap or repeat.
  claim skipped < result.through <= @population().size
  claim @sample_through(student, skipped) + result.records
    == @sample_through(student, result.through)

  through = min(skipped + batch_size, @households.size())
  records = @subscriptions.at(student).sample(skipped, @households_between(skipped, through))
  proof pieces_join_up(
    @subscriptions.at(student),
    @population()[..skipped],
    @population()[skipped..through],
  )
  Batch { records, through }
}

pub fn Round.snapshot(self) -> Snapshot {
  claim result.all == @population()

  @households.snapshot()
}

// Whether this is the round's comparison: it has each subscriber once and nobody else, under the
// subscription that they made, and all of its figures are from the round's whole population.
pub spec fn Round.is_compared_in(self, comparison: Comparison) -> Bool {
  comparison.is_true_of(@population())
    and (every student: Name {
      times_listed(comparison.sections, student) == Int(@subscription_of(student) is not none)
    })
    and every section in comparison.sections {
      every entry in section.entries {
        @subscription_of(entry.subscriber.student) == entry.subscriber.subscription
      }
    }
}

// Only a round that has ended has a true average.
pub type EndedRound {
  pub readonly round: Round,
  pub readonly comparison: Frozen<Comparison>,
  // The households belong to the round, and this is a copy of them, for speed. `explain` and
  // `repeat` go through one list, and making it for each question would double a short one's time.
  pub readonly flat_copy: Frozen<List<Household>>,
}
  claim @round.is_compared_in(@comparison.value)
  claim @flat_copy.value == @round.population()

// Compares everyone who subscribed, connected or not, in order of name.
pub fn EndedRound.new(take round: Round) -> EndedRound {
  require round.household_count() > 0
  claim identical(result.round, round)

  flat_copy = Frozen.of(round.households_between(0, round.household_count()))
  compared = comparison.compare(flat_copy.value, round.subscribers())
  EndedRound { round, comparison: Frozen.of(compared), flat_copy }
}

fn Round.subscribers(self) -> List<Subscriber> {
  claim every subscriber in result {
    @subscription_of(subscriber.student) == subscriber.subscription
  }

  claim every student: Name {
    result.count(subscriber => subscriber.student == student)
      == Int(@subscription_of(student) is not none)
  }

  students = sorted_names(@subscriptions)
  students.map(student => Subscriber { student, subscription: @subscriptions.at(student) })
}

fn sorted_names(subscriptions: Table<Name, Subscription>) -> List<Name> {
  claim every student: Name { result.count_of(student) == Int(subscriptions.has(student)) }

  names = subscriptions.keys()
  prove every name in names { subscriptions.has(name) }
  prove every name: Name {
    if subscriptions.has(name) { names.has(name) }
  }

  prove every name in names { names.count_of(name) == 1 }
  names.sorted()
}

fn Round.households_between(self, start: Size, end: Size) -> List<Household> {
  require start <= end <= @households.size()
  claim result == @population()[start..end]

  List.filled_by(end - start, i => @households.at(start + i))
}
