import ./method { Method }
import ./wording

const street: List<Household> = [
  Household { neighborhood: "elm", group: :low, income: 10_000 },
  Household { neighborhood: "elm", group: :middle, income: 50_000 },
  Household { neighborhood: "oak", group: :low, income: 20_000 },
  Household { neighborhood: "oak", group: :high, income: 200_001 },
]

fn subscriber(student: Name, method: Method, seed: u8) -> Subscriber {
  Subscriber { student, subscription: Subscription { method, seed } }
}

// Seed 1 happens to start at the second household, and seed 2 at the first.
test "estimates are grouped by method, and an empty sample has none" {
  class = [
    subscriber("ann", :stratified(100, 0.01, 100), 1),
    subscriber("bob", :systematic(2), 1),
    subscriber("cat", :cluster(0.01), 1),
    subscriber("dan", :systematic(2), 2),
    subscriber("eve", :systematic(10_000), 1),
  ]
  expect wording.comparison_lines(3, compare(street, class)) == """
    results round=3 households=4 true_average=70000.25
    method systematic students=3 mean=70000.25 lowest=15000.00 highest=125000.50 typical_error=55000.25
      student bob systematic 2 seed=1 size=2 estimate=125000.50 error=+55000.25
      student dan systematic 2 seed=2 size=2 estimate=15000.00 error=-55000.25
      student eve systematic 10000 seed=1 size=0 estimate=none
    method cluster students=1 mean=none
      student cat cluster 0.01% seed=1 size=0 estimate=none
    method stratified students=1 mean=76667.00 lowest=76667.00 highest=76667.00 typical_error=6666.75
      student ann stratified low=100% middle=0.01% high=100% seed=1 size=3 estimate=76667.00 error=+6666.75
    done round=3

    """
}

expect wording.comparison_lines(1, compare(street, []))
  == "results round=1 households=4 true_average=70000.25\ndone round=1\n"

test "a method's mean and typical error round half a cent up" {
  estimates: List<Dollars?> = [10.00, none, 10.05]
  entries = estimates.map(estimate => Entry {
    subscriber: subscriber("ann", :random(50), 1),
    sample_size: 1,
    estimate,
  })

  expect Section { kind: :random, entries }.summary(10)
    == Summary { mean: 10.03, lowest: 10.00, highest: 10.05, typical_error: 0.03 }
}
