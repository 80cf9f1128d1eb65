// Writes the lines that the broker sends.
import ./average { Dollars }
import ./comparison { Comparison, Entry, Section }
import ./method { Method, Rate }
import ./sampling { Record, Subscription }

pub fn percent(rate: Rate) -> Text { "{rate.text().without_trailing_zeros()}%" }

fn rates(method: Method) -> Text {
  match method {
    :random(rate) | :cluster(rate) => percent(rate)
    :systematic(step) => "{step}"
    :stratified(low, middle, high) =>
      "low={percent(low)} middle={percent(middle)} high={percent(high)}"
  }
}

// These are the words that would follow `subscribe` to draw the same sample again.
pub fn subscription_text(subscription: Subscription) -> Text {
  "{subscription.method.kind().name} {rates(subscription.method)} seed={subscription.seed}"
}

pub fn record_line(record: Record) -> Text {
  household = record.household
  "household number={record.number} neighborhood={household.neighborhood} "
    + "group={household.group.name} income={household.income} "
    + "weight={record.weight.text().without_trailing_zeros()}\n"
}

pub fn comparison_lines(round: Int, comparison: Comparison) -> Text {
  truth = comparison.true_average
  var text = "results round={round} households={comparison.households} true_average={truth}\n"
  for section in comparison.sections {
    text.add(method_line(section, truth))
    for entry in section.entries { text.add(entry_line(entry, truth)) }
  }

  text + "done round={round}\n"
}

fn method_line(section: Section, truth: Dollars) -> Text {
  start = "method {section.kind.name} students={section.entries.size}"
  summary = section.summary(truth) else return "{start} mean=none\n"
  "{start} mean={summary.mean} lowest={summary.lowest} highest={summary.highest} "
    + "typical_error={summary.typical_error}\n"
}

fn entry_line(entry: Entry, truth: Dollars) -> Text {
  who = entry.subscriber
  start = "  student {who.student} {subscription_text(who.subscription)} size={entry.sample_size}"
  estimate = entry.estimate else return "{start} estimate=none\n"
  "{start} estimate={estimate} error={if estimate > truth { "+" } else { "" }}{estimate - truth}\n"
}
