// The class's estimates beside the true average, grouped by method.
import ./average { Dollars, is_average_of, is_estimate_from, is_nearest, mean }
import ./household { Household, max_households }
import ./method { Kind }
import ./name { Name }
import ./sampling { Record, Subscription }

pub data Subscriber { student: Name, subscription: Subscription }
pub data Entry { subscriber: Subscriber, sample_size: Size, estimate: Dollars? }
pub data Section { kind: Kind, entries: List<Entry> }
pub data Comparison { households: Size, true_average: Dollars, sections: List<Section> }

// Whether all of a comparison's figures come from this population, with one section to a method.
// It doesn't say who is listed.
pub spec fn Comparison.is_true_of(self, population: [Household]) -> Bool {
  @households == population.size
    and is_average_of(@true_average, population)
    and is_grouped(@sections)
    and every section in @sections {
      every entry in section.entries {
        entry.is_made_from(entry.subscriber.subscription.selected(0, population))
      }
    }
}

pub spec fn Entry.is_made_from(self, sample: [Record]) -> Bool {
  @sample_size == sample.size and is_estimate_from(@estimate, sample)
}

// No method has two sections, none is empty, and nobody is listed under another method.
spec fn is_grouped(sections: [Section]) -> Bool {
  (every later in 0..sections.size {
    every earlier in 0..later { sections[earlier].kind != sections[later].kind }
  })
    and every section in sections {
      section.entries.size > 0 and every entry in section.entries { entry.kind() == section.kind }
    }
}

pub spec fn times_listed(sections: [Section], student: Name) -> Int {
  sections.sum(section => section.entries.count(entry => entry.subscriber.student == student))
}

// There's a section for each method that someone used, with its students in the order given.
pub fn compare(households: [Household], subscribers: [Subscriber]) -> Comparison {
  require 1 <= households.size <= max_households
  claim result.is_true_of(households)

  // Nobody is invented, left out or repeated.
  claim every section in result.sections {
    every entry in section.entries { subscribers.has(entry.subscriber) }
  }

  claim every student: Name {
    times_listed(result.sections, student)
      == subscribers.count(subscriber => subscriber.student == student)
  }

  entries = subscribers.map(subscriber => entry_for(subscriber, households))
  Comparison {
    households: households.size,
    true_average: average.true_average(households),
    sections: by_method(entries),
  }
}

pub fn Comparison.entry_of(self, student: Str) -> Entry? {
  claim match result {
    some(found) => found.subscriber.student == student
      and any section in @sections { section.entries.has(found) }
    none => every section in @sections {
      every entry in section.entries { entry.subscriber.student != student }
    }
  }

  claim every name: Name {
    if name == student and result is none { times_listed(@sections, name) == 0 }
  }

  for section in @sections {
    for entry in section.entries {
      if entry.subscriber.student == student { return entry }
    }
  }

  none
}

fn entry_for(subscriber: Subscriber, households: [Household]) -> Entry {
  require households.size <= max_households
  claim result.subscriber == subscriber
  claim result.is_made_from(subscriber.subscription.selected(0, households))

  records = subscriber.subscription.sample(0, households)
  Entry { subscriber, sample_size: records.size, estimate: average.estimate(records) }
}

fn Entry.kind(self) -> Kind { @subscriber.subscription.method.kind() }

fn by_method(entries: [Entry]) -> List<Section> {
  claim is_grouped(result)

  // Nobody is invented, left out or repeated.
  claim every section in result {
    every entry in section.entries { entries.has(entry) }
  }

  claim every student: Name {
    times_listed(result, student) == entries.count(entry => entry.subscriber.student == student)
  }

  claim every entry in entries {
    any section in result { section.entries.has(entry) }
  }

  var sections = List<Section>()
  for done, kind in Kind.all {
    invariant is_grouped(sections) and every section in sections { Int(section.kind) < done }

    invariant every entry in entries {
      if Int(entry.kind()) < done {
        any section in sections { section.entries.has(entry) }
      }
    }

    invariant every student: Name {
      times_listed(sections, student)
        == entries.count(entry => entry.subscriber.student == student and Int(entry.kind()) < done)
    }

    prove Int(kind) == done
    members = entries.filter(entry => entry.kind() == kind)
    if not members.is_empty() { sections.push(Section { kind, entries: members }) }
  }

  sections
}

// How a method did. `typical_error` is the average distance from the true average.
pub data Summary { mean: Dollars, lowest: Dollars, highest: Dollars, typical_error: Dollars }

// Empty samples are left out. Returns none if there were no others.
pub fn Section.summary(self, true_average: Dollars) -> Summary? {
  spec given = @entries.filter_map(entry => entry.estimate)
  claim (result is none) == every entry in @entries { entry.estimate is none }
  claim if result is some(summary) {
    given.has(summary.lowest)
      and given.has(summary.highest)
      and every estimate in given { summary.lowest <= estimate <= summary.highest }
  }

  claim if result is some(summary) {
    is_nearest(summary.mean.units, given.sum(estimate => estimate.units), given.size)
  }

  claim if result is some(summary) {
    is_nearest(
      summary.typical_error.units,
      given.sum(estimate => (estimate.units - true_average.units).abs()),
      given.size,
    )
  }

  estimates = @entries.filter_map(entry => entry.estimate)
  lowest = try estimates.min()
  highest = try estimates.max()
  errors = estimates.map(estimate => (estimate - true_average).abs())
  Summary { mean: mean(estimates), lowest, highest, typical_error: mean(errors) }
}
