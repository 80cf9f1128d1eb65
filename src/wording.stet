// Writes the lines that the broker sends.
import ./average { Dollars }
import ./comparison { Comparison, Entry, Section, Subscriber }
import ./explanation { Explanation, GroupFigures }
import ./method { Method, Percent, Rate, Weight }
import ./repetition { Band, Plan, Trial }
import ./sampling { Record, Subscription }

pub fn percent(rate: Rate) -> Text { "{rate.text().without_trailing_zeros()}%" }

fn rates(method: Method) -> Text {
  match method {
    :random(rate) | :cluster(rate) => percent(rate)
    :systematic(step) => "{step}"
    :stratified(low, middle, high) =>
      "low={percent(low)} middle={percent(middle)} high={percent(high)}"
  }
}

// These are the words that would follow `subscribe` to draw the same sample again.
pub fn subscription_text(subscription: Subscription) -> Text {
  "{subscription.method.kind().name} {rates(subscription.method)} seed={subscription.seed}"
}

pub fn record_line(record: Record) -> Text {
  household = record.household
  "household number={record.number} neighborhood={household.neighborhood} "
    + "group={household.group.name} income={household.income} "
    + "weight={weight_text(record.weight)}\n"
}

fn weight_text(weight: Weight) -> Text { "{weight.text().without_trailing_zeros()}" }

pub fn table_heading(round: Int, who: Subscriber, size: Size) -> Text {
  "ok sample round={round} student={who.student} {subscription_text(who.subscription)} "
    + "size={size}\n"
    + "number,neighborhood,group,income,weight\n"
}

// No value needs quotes, since a name can't have a comma or a space.
pub fn row_lines(records: [Record]) -> Text {
  // Wording a weight takes longer than the rest of a row, and a group's are all the same.
  var text = "", weights = Map<Weight, Text>()
  for record in records {
    household = record.household
    weight = weights.get_or_insert_by(record.weight, () => weight_text(record.weight))
    text.add(
      "{record.number},{household.neighborhood},{household.group.name},{household.income},{weight}\n"
    )
  }

  text
}

pub fn comparison_lines(round: Int, comparison: Comparison) -> Text {
  truth = comparison.true_average
  var text = "results round={round} households={comparison.households} true_average={truth}\n"
  for section in comparison.sections {
    text.add(method_line(section, truth))
    for entry in section.entries { text.add(entry_line(entry, truth)) }
  }

  text + "done round={round}\n"
}

fn method_line(section: Section, truth: Dollars) -> Text {
  start = "method {section.kind.name} students={section.entries.size}"
  summary = section.summary(truth) else return "{start} mean=none\n"
  "{start} mean={summary.mean} lowest={summary.lowest} highest={summary.highest} "
    + "typical_error={summary.typical_error}\n"
}

fn entry_line(entry: Entry, truth: Dollars) -> Text {
  who = entry.subscriber
  start = "  student {who.student} {subscription_text(who.subscription)} size={entry.sample_size}"
  estimate = entry.estimate else return "{start} estimate=none\n"
  "{start} estimate={estimate} error={signed(estimate - truth)}\n"
}

fn signed(amount: Dollars) -> Text {
  if amount > 0 { "+{amount}" } else { "{amount}" }
}

pub fn explanation_lines(round: Int, truth: Dollars, explanation: Explanation) -> Text {
  var text = "ok explain round={round} true_average={truth}\n"
  text.add(entry_line(explanation.entry, truth))
  for figures in explanation.groups { text.add(group_line(figures)) }
  text.add("neighborhoods town={explanation.town_neighborhoods} ")
  text.add("sampled={explanation.sampled_neighborhoods}\n")
  if explanation.why is some(why) {
    text.add("why mix={signed(why.mix)} within={signed(why.within)} unweighted={why.unweighted}\n")
  }

  text + "done explain\n"
}

fn group_line(figures: GroupFigures) -> Text {
  "group {figures.group.name} town={figures.town} sampled={figures.sampled} "
    + "town_share={share_text(figures.town_share)} "
    + "weighted_share={share_text(figures.weighted_share)} "
    + "town_average={average_text(figures.town_average)} "
    + "sample_average={average_text(figures.sample_average)}\n"
}

fn share_text(share: Percent?) -> Text {
  if share is some(known) { "{known}%" } else { "none" }
}

fn average_text(amount: Dollars?) -> Text {
  if amount is some(known) { "{known}" } else { "none" }
}

pub fn repetition_lines(round: Int, truth: Dollars, plan: Plan, trials: [Trial]) -> Text {
  first = Subscription { method: plan.method, seed: plan.first_seed }
  sizes = repetition.sizes(trials)
  var text = "ok repeat round={round} {subscription_text(first)} times={plan.times} "
    + "true_average={truth}\n"
    + "sizes lowest={sizes.lowest} mean={sizes.mean} highest={sizes.highest} empty={sizes.empty}\n"

  estimates = trials.filter_map(trial => trial.weighted)
  if not estimates.is_empty() {
    text.add(spread_line("weighted", estimates, truth))
    text.add(spread_line("unweighted", trials.filter_map(trial => trial.unweighted), truth))
    for band in repetition.chart(estimates, truth) { text.add(band_line(band)) }
  }

  text + "done repeat\n"
}

fn spread_line(label: Str, estimates: [Dollars], truth: Dollars) -> Text {
  spread = repetition.spread(estimates)
  "{label} mean={spread.mean} bias={signed(spread.mean - truth)} "
    + "standard_error={spread.standard_error} p5={spread.p5} p95={spread.p95}\n"
}

fn band_line(band: Band) -> Text {
  label = if band.percent > 0 { "+{band.percent}%" } else { "{band.percent}%" }
  count = "{band.count}"
  bar = if band.bar > 0 { " " + "#".repeat(band.bar) } else { "" }
  "band {label.pad_start(4)} {count.pad_start(5)}{bar}\n"
}
