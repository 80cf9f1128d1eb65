import ./household { Group }
import ./method { Rate, Step }

// The households take turns among the neighborhoods and the groups, so neither comes in a block.
fn town(size: Size, neighborhoods: Int) -> List<Household> {
  List.filled_by(size, i => Household {
    neighborhood: "n{i % neighborhoods}",
    group: Group.all[i % 3],
    income: 1000 * i,
  })
}

fn numbers(subscription: Subscription, households: [Household]) -> List<Int> {
  subscription.sample(0, households).map(record => Int(record.number))
}

test "a neighborhood is in a cluster sample whole or not at all" (rate: Rate, seed: Seed) {
  records = Subscription { method: :cluster(rate), seed }.sample(0, town(70, 10))
  for n in 0..10 {
    expect records.count(record => record.household.neighborhood == "n{n}") is 0 | 7
  }
}

test "every tenth household is every tenth, and each of the ten starts comes up" {
  var starts = Set<Int>()
  for seed in 0..100 {
    picked = numbers(Subscription { method: :systematic(10), seed }, town(50, 4))
    expect picked == List.filled_by(5, i => picked[0] + 10 * i)
    starts.add(picked[0])
  }

  expect starts.keys().sorted() == [1, 2, 3, 4, 5, 6, 7, 8, 9, 10]
}

test "a sample is the same wherever the stream is cut" (subscription: Subscription, at: u8) {
  households = town(255, 9)
  pieces = subscription.sample(0, households[..at]) + subscription.sample(at, households[at..])
  expect pieces == subscription.sample(0, households)
}

test "another seed gives another sample" {
  method = each(Method.random(20), Method.cluster(20), Method.stratified(10, 20, 30))
  households = town(300, 100)
  expect numbers(Subscription { method, seed: 1 }, households)
    != numbers(Subscription { method, seed: 2 }, households)
}

// If the chances and the weights didn't match, the class's estimates would be biased.
test "over many seeds, each household's weights come to about one for each seed" {
  method = each(
    Method.random(25),
    Method.systematic(4),
    Method.cluster(40),
    Method.stratified(20, 50, 100),
  )
  households = town(12, 5)
  var totals = List.filled(12, 0.0)
  for seed in 0..10_000 {
    for record in (Subscription { method, seed }).sample(0, households) {
      totals[record.number - 1] += F64(record.weight)
    }
  }

  // That's four standard deviations for the rarest household.
  expect totals.all(total => 9200.0 < total < 10_800.0)
}

test "neighbors in the stream are picked independently" {
  picked = Set.of(numbers(Subscription { method: :random(50), seed: 7 }, town(40_000, 9)))
  expect 19_600 < picked.size < 20_400
  expect 9550 < picked.count(number => picked.has(number + 1)) < 10_450
}
