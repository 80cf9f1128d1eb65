// `explain`, which sets a sample beside the town.
import server/scenarios
import ../main { with_defaults }
import ../refusal { Refusal }
import ./helpers { after_small_round, ann_explained, end_round_of, receive, send, small_town }
import ./helpers { subscribe, teach }

with scenarios

test "anyone can have a subscriber's sample explained, and nobody else is sent it" {
  after_small_round(() => {
    for (who, words) in [("ann", ""), ("bob", " ANN"), ("teacher", " ann round=1")] {
      expect send(who, "explain{words}\n") == ann_explained
      expect receive("ann") + receive("bob") + receive("teacher") == ""
    }

    expect send("ann", "explain bob\n") == """
      ok explain round=1 true_average=50.00
        student bob random 0.01% seed=1 size=0 estimate=none
      group low town=2 sampled=0 town_share=50.00% weighted_share=none town_average=15.00 sample_average=none
      group middle town=1 sampled=0 town_share=25.00% weighted_share=none town_average=60.00 sample_average=none
      group high town=1 sampled=0 town_share=25.00% weighted_share=none town_average=110.00 sample_average=none
      neighborhoods town=2 sampled=0
      done explain

      """

    for words in ["eve", "ann=1", "ann bob"] {
      expect send("ann", "explain {words}\n") == Refusal.not_subscribed.line()
    }

    expect send("teacher", "explain\n") == Refusal.not_subscribed.line()
  })
}

test "explain is about any of the last eight rounds, and keeps its place among the replies" {
  with_defaults(() => {
    teach("teacher")
    subscribe("ann", "systematic 2 seed=1")
    _ = send("teacher", small_town)
    _ = receive("ann")
    none_yet = Refusal.no_results.line()
    expect send("ann", "explain\nexplain eve\nexplain round=1\n") == none_yet.repeat(3)
    expect send("teacher", "explain\n") == none_yet
    expect send("teacher", "end\nexplain ann\n").ends_with("done round=1\n" + ann_explained)
    _ = receive("ann")
    expect send("ann", "explain round=0\nexplain round=2\nexplain round=x\n") == none_yet.repeat(3)

    for _ in 2..=8 { end_round_of("publish elm low 1\n") }
    _ = receive("ann")
    status = "ok status round=9 households=0 connected=1 subscribed=0\n"
    expect send("ann", "status\nexplain round=1\nexplain\nstatus\n")
      == status + ann_explained + Refusal.not_subscribed.line() + status

    end_round_of("publish elm low 1\n")
    expect send("teacher", "explain ann round=1\n") == none_yet
  })
}
