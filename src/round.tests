import ./method { Method }

const cottage = Household { neighborhood: "elm", group: :low, income: 1 }

test "a round takes 100,000 households, and no more" {
  var round = Round.new(1, max_rate: 100)
  for number in 1..=100_000 { expect round.publish(cottage) == number }
  expect round.publish(cottage) fails :round_full
}

const tenth = Subscription { method: :systematic(10), seed: 1 }

test "a round takes 500 subscribers, who can still change their minds" {
  var round = Round.new(1, max_rate: 100)
  for i in 0..500 { round.subscribe("student{i}", tenth) }
  expect round.subscribe("one-more", tenth) fails :class_full
  round.subscribe("student0", Subscription { ..tenth, seed: 2 })
}

test "a census is refused, but one whole group isn't" {
  var round = Round.new(1, max_rate: 100)
  method = each(
    Method.random(100),
    Method.systematic(1),
    Method.cluster(100),
    Method.stratified(100, 100, 100),
  )
  expect round.subscribe("ann", Subscription { method, seed: 1 }) fails :census
  round.subscribe("ann", Subscription { method: :stratified(5, 10, 100), seed: 1 })
}

test "a census is checked first, then the highest rate, and then the round's own limits" {
  var round = Round.new(1, max_rate: 10)
  for i in 0..500 { round.subscribe("student{i}", tenth) }
  _ = round.publish(cottage)

  student: Name = each("student0", "one-more")
  expect round.subscribe(student, Subscription { ..tenth, method: :systematic(1) }) fails :census
  expect round.subscribe(student, Subscription {
    ..tenth,
    method: :systematic(9),
  }) fails :rate_too_high(_)

  expect round.subscribe("student0", tenth) fails :already_sampling
  expect round.subscribe("one-more", tenth) fails :class_full
}
