const cottage = Household { neighborhood: "elm", group: :low, income: 1 }

test "a round takes 100,000 households, and no more" {
  var round = Round.new(1)
  for number in 1..=100_000 { expect round.publish(cottage) == number }
  expect round.publish(cottage) fails :round_full
}
