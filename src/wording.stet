// Writes the lines that the broker sends.
import ./method { Method, Rate }
import ./sampling { Record, Subscription }

fn percent(rate: Rate) -> Text { "{rate.text().without_trailing_zeros()}%" }

fn rates(method: Method) -> Text {
  match method {
    :random(rate) | :cluster(rate) => percent(rate)
    :systematic(step) => "{step}"
    :stratified(low, middle, high) =>
      "low={percent(low)} middle={percent(middle)} high={percent(high)}"
  }
}

// These are the words that would follow `subscribe` to draw the same sample again.
pub fn subscription_text(subscription: Subscription) -> Text {
  "{subscription.method.kind().name} {rates(subscription.method)} seed={subscription.seed}"
}

pub fn record_line(record: Record) -> Text {
  household = record.household
  "household number={record.number} neighborhood={household.neighborhood} "
    + "group={household.group.name} income={household.income} "
    + "weight={record.weight.text().without_trailing_zeros()}\n"
}
