// `repeat`, which draws one method's sample many times.
import tasks
import server/scenarios
import ../main { with_defaults }
import ../refusal { Refusal }
import ./helpers { end_round_of, households_in, join, publish, receive, send, small_town }
import ./helpers { subscribe, teach, try_method }

with scenarios

// Ends a round of each town, with no subscribers, and then Ann joins.
fn after_rounds(towns: [Str], scenario: fn()) {
  with_defaults(() => {
    teach("teacher")
    for town in towns { end_round_of(town) }
    join("ann")
    scenario()
  })
}

// The lines of Ann's repeat, without the bands that are empty.
fn repeated(words: Str) -> List<Text> {
  send("ann", "repeat {words}\n")
    .lines()
    .filter(line => not (line.starts_with("band ") and line.ends_with(" 0")))
    .map(line => copy line)
}

test "anyone can repeat a method, and nobody else is sent it" {
  after_rounds([small_town], () => {
    expect send(each("ann", "teacher"), "repeat systematic 2 times=10\n") == """
      ok repeat round=1 systematic 2 seed=1 times=10 true_average=50.00
      sizes lowest=2 mean=2.00 highest=2 empty=0
      weighted mean=47.00 bias=-3.00 standard_error=14.70 p5=35.00 p95=65.00
      unweighted mean=47.00 bias=-3.00 standard_error=14.70 p5=35.00 p95=65.00
      band -50%     0
      band -45%     0
      band -40%     0
      band -35%     0
      band -30%     6 ##############################
      band -25%     0
      band -20%     0
      band -15%     0
      band -10%     0
      band  -5%     0
      band   0%     0
      band  +5%     0
      band +10%     0
      band +15%     0
      band +20%     0
      band +25%     0
      band +30%     4 ####################
      band +35%     0
      band +40%     0
      band +45%     0
      band +50%     0
      done repeat

      """
    expect receive("ann") + receive("teacher") == ""
  })
}

test "empty samples count among a repeat's sizes, and in nothing after them" {
  after_rounds([small_town], () => {
    expect repeated("cluster 50% round=1 seed=1 times=8") == [
      "ok repeat round=1 cluster 50% seed=1 times=8 true_average=50.00",
      "sizes lowest=0 mean=2.00 highest=4 empty=1",
      "weighted mean=50.00 bias=0.00 standard_error=32.40 p5=15.00 p95=85.00",
      "unweighted mean=50.00 bias=0.00 standard_error=32.40 p5=15.00 p95=85.00",
      "band -50%     3 {"#".repeat(22)}",
      "band   0%     1 {"#".repeat(8)}",
      "band +50%     3 {"#".repeat(22)}",
      "done repeat",
    ]

    expect send("ann", "repeat random 0.01% times=3\n") == """
      ok repeat round=1 random 0.01% seed=1 times=3 true_average=50.00
      sizes lowest=0 mean=0.00 highest=0 empty=3
      done repeat

      """
  })
}

test "a repeat may be a census, whatever the highest rate" {
  method = each("random 100%", "systematic 1")
  after_rounds([small_town], () => {
    expect repeated(method) == [
      "ok repeat round=1 {method} seed=1 times=100 true_average=50.00",
      "sizes lowest=4 mean=4.00 highest=4 empty=0",
      "weighted mean=50.00 bias=0.00 standard_error=0.00 p5=50.00 p95=50.00",
      "unweighted mean=50.00 bias=0.00 standard_error=0.00 p5=50.00 p95=50.00",
      "band   0%   100 {"#".repeat(50)}",
      "done repeat",
    ]
  })
}

test "an error of 2.5% goes away from zero, and a true average of 0 has no chart" {
  after_rounds(
    ["publish elm low 39\npublish elm low 41\n", "publish elm low 0\n".repeat(2)],
    () => {
      expect repeated("systematic 2 times=10 round=1")[4..]
        == ["band  -5%     6 {"#".repeat(30)}", "band  +5%     4 {"#".repeat(20)}", "done repeat"]

      expect send("ann", "repeat systematic 2 times=10\n") == """
        ok repeat round=2 systematic 2 seed=1 times=10 true_average=0.00
        sizes lowest=1 mean=1.00 highest=1 empty=0
        weighted mean=0.00 bias=0.00 standard_error=0.00 p5=0.00 p95=0.00
        unweighted mean=0.00 bias=0.00 standard_error=0.00 p5=0.00 p95=0.00
        done repeat

        """
    },
  )
}

test "a repeat's own words are checked first, and then that its round has ended" {
  with_defaults(() => {
    teach("teacher")
    subscribe("ann", "systematic 2 seed=1")
    _ = send("teacher", small_town) + receive("ann")
    for (words, refusal) in [
      (" random 10%", Refusal.no_results),
      (" random 10% round=1", :no_results),
      (" random 10% times=0", :bad_times),
      (" random 10% times=10001", :bad_times),
      (" random 0%", :bad_rate),
      ("", :bad_method("repeat")),
      (" random 10% seed=9223372036854775807 times=2", :bad_seed),
    ] {
      expect send("ann", "repeat{words}\n") == refusal.line()
    }

    _ = send("teacher", "end\n") + receive("ann")
    expect repeated("random 10% seed=9223372036854775807 times=1")[0]
      == "ok repeat round=1 random 10% seed=9223372036854775807 times=1 true_average=50.00"
    for round in ["0", "2", "x"] {
      expect send("ann", "repeat random 10% round={round}\n") == Refusal.no_results.line()
    }
  })
}

test "a repeat's seed may stand anywhere, but a subscription's comes last, and once" {
  after_rounds([small_town], () => {
    for words in ["seed=1 systematic 2", "systematic 2 seed=1 seed=2"] {
      expect try_method("ann", words) == "bad_method"
    }

    expect send("ann", "status\n").ends_with(" subscribed=0\n")
    expect repeated("seed=2 systematic 2 times=1")[2]
      .starts_with("weighted mean=35.00 bias=-15.00 ")
  })
}

test "a mistyped method is told how to write the command that it was in" {
  after_rounds([small_town], () => {
    methods = "random 10%, systematic 10, cluster 25%, or stratified low=5% middle=10% high=50%\n"
    for line in ["repeat", "repeat randm 10%", "repeat stratified low=5%"] {
      expect send("ann", "{line}\n") == "error bad_method: write: repeat {methods}"
    }

    expect send("ann", "subscribe randm 10%\n") == "error bad_method: write: subscribe {methods}"
  })
}

test "repeats that race with a round come whole, and leave each asker's sample whole" {
  after_rounds([small_town], () => {
    line = "repeat systematic 2 times=10 round=1\n"
    answer = send("ann", line)
    for student in ["bob", "cat", "dan"] { subscribe(student, "systematic 2 seed=1") }
    lines = [("bob", line.repeat(2)), ("cat", line), ("teacher", small_town + "end\n")]
    replies = simulate(only: [], () => tasks.map(lines, ((who, text)) => send(who, text)))

    news = receive("dan")
    expect households_in(news).size == 2 and news.ends_with("done round=2\n")
    expect replies[0].count(answer) == 2 and replies[1].count(answer) == 1
    expect replies[..2].all(reply => reply.replace(answer, "") == news)
  })
}

test "a repeat of over 10,000,000 households in all is told the most times allowed" {
  after_rounds([], () => {
    publish(1, 1001)
    _ = send("teacher", "end\n") + receive("ann")
    expect send("ann", "repeat random 50% times=9991\n")
      == "error too_many_times: for a round with that many households, times is at most 9990\n"
  })
}
