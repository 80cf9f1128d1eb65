import ./comparison { Subscriber }
import ./household { Income, max_income }
import ./method { Method }
import ./sampling { Subscription }
import ./wording

fn home(group: Group, income: Income) -> Household {
  Household { neighborhood: "elm", group, income }
}

// Ends a round with one subscriber, and returns its true average and the explanation of her sample.
fn explained(households: [Household], method: Method, seed: u8) -> (Dollars, Explanation) {
  ann = Subscriber { student: "ann", subscription: Subscription { method, seed } }
  results = comparison.compare(households, [ann])
  (results.true_average, explain(households, results.true_average, results.sections[0].entries[0]))
}

test "a group that the town lacks has no averages" {
  (truth, explanation) = explained([home(:low, 10), home(:low, 21)], :systematic(2), 1)
  expect wording.explanation_lines(3, truth, explanation) == """
    ok explain round=3 true_average=15.50
      student ann systematic 2 seed=1 size=1 estimate=21.00 error=+5.50
    group low town=2 sampled=1 town_share=100.00% weighted_share=100.00% town_average=15.50 sample_average=21.00
    group middle town=0 sampled=0 town_share=0.00% weighted_share=0.00% town_average=none sample_average=none
    group high town=0 sampled=0 town_share=0.00% weighted_share=0.00% town_average=none sample_average=none
    neighborhoods town=1 sampled=1
    why mix=0.00 within=+5.50 unweighted=21.00
    done explain

    """
}

test "shares and averages round a half up" {
  town = [home(:low, 1)] + List.filled(7, home(:low, 0)) + List.filled(248, home(:high, 9))
  (_, explanation) = explained(town, :random(100), 1)
  low = explanation.groups[0]
  expect low.town_share == 3.13 and low.weighted_share == 3.13
  expect low.town_average == 0.13 and low.sample_average == 0.13
}

// With the exact averages, 0.125 and 0, the estimate would be 0.06. As printed, it's 0.065.
test "mix goes by each group's average as it's printed" {
  town = [home(:low, 1)] + List.filled(7, home(:low, 0)) + List.filled(8, home(:high, 0))
  (_, explanation) = explained(town, :random(100), 1)
  expect explanation.why == Why { mix: 0.01, within: -0.01, unweighted: 0.06 }
}

test "if a group's households all earn the same, the whole error is mix" (
  groups: List<Group>,
  step: u8,
  seed: u8,
) {
  town = (groups + [Group.low]).map(group => home(group, 1000 * Int(group) + 7))
  (truth, explanation) = explained(town, :systematic(Int(step % 4) + 1), seed)
  match explanation.entry.estimate {
    some(estimate) =>
      expect explanation.why is some(why) and why.mix == estimate - truth and why.within == 0
    none => expect explanation.why is none
  }
}

test "the largest round doesn't overflow" {
  (_, explanation) =
    explained(List.filled(max_households, home(:high, max_income)), :cluster(100), 1)
  expect explanation.why == Why { mix: 0, within: 0, unweighted: 1_000_000_000 }
}
