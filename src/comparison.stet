// The class's estimates beside the true average, grouped by method.
import ./average { Dollars, is_nearest, mean }
import ./household { Household, max_households }
import ./method { Kind }
import ./name { Name }
import ./sampling { Subscription }

pub data Subscriber { student: Name, subscription: Subscription }
pub data Entry { subscriber: Subscriber, sample_size: Size, estimate: Dollars? }
pub data Section { kind: Kind, entries: List<Entry> }
pub data Comparison { households: Size, true_average: Dollars, sections: List<Section> }

// There's a section for each method that someone used, with its students in the order given.
pub fn compare(households: [Household], subscribers: [Subscriber]) -> Comparison {
  require 1 <= households.size <= max_households

  entries = subscribers.map(subscriber => entry_for(subscriber, households))
  Comparison {
    households: households.size,
    true_average: average.true_average(households),
    sections: by_method(entries),
  }
}

fn entry_for(subscriber: Subscriber, households: [Household]) -> Entry {
  require households.size <= max_households

  records = subscriber.subscription.sample(0, households)
  Entry { subscriber, sample_size: records.size, estimate: average.estimate(records) }
}

fn Entry.kind(self) -> Kind { @subscriber.subscription.method.kind() }

fn by_method(entries: [Entry]) -> List<Section> {
  // Nobody is listed under another method, and nobody is left out.
  claim every section in result {
    every entry in section.entries { entry.kind() == section.kind }
  }

  claim every entry in entries {
    any section in result { section.entries.has(entry) }
  }

  var sections = List<Section>()
  for kind in Kind.all {
    members = entries.filter(entry => entry.kind() == kind)
    if not members.is_empty() { sections.push(Section { kind, entries: members }) }
  }

  sections
}

// How a method did. `typical_error` is the average distance from the true average.
pub data Summary { mean: Dollars, lowest: Dollars, highest: Dollars, typical_error: Dollars }

// Empty samples are left out. Returns none if there were no others.
pub fn Section.summary(self, true_average: Dollars) -> Summary? {
  spec given = @entries.filter_map(entry => entry.estimate)
  claim (result is none) == every entry in @entries { entry.estimate is none }
  claim if result is some(summary) {
    given.has(summary.lowest)
      and given.has(summary.highest)
      and every estimate in given { summary.lowest <= estimate <= summary.highest }
  }

  claim if result is some(summary) {
    is_nearest(summary.mean.units, given.sum(estimate => estimate.units), given.size)
  }

  claim if result is some(summary) {
    is_nearest(
      summary.typical_error.units,
      given.sum(estimate => (estimate.units - true_average.units).abs()),
      given.size,
    )
  }

  estimates = @entries.filter_map(entry => entry.estimate)
  lowest = try estimates.min()
  highest = try estimates.max()
  errors = estimates.map(estimate => (estimate - true_average).abs())
  Summary { mean: mean(estimates), lowest, highest, typical_error: mean(errors) }
}
