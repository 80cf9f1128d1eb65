// Ending a round, its results, and the start of the next.
import tasks
import server/scenarios { close }
import ../main { with_any_rate, with_defaults }
import ../refusal { Refusal }
import ./helpers { households_in, join, publish, receive, send, small_town, subscribe, teach }

with scenarios

test "a round outlasts its teacher's connection, and a bad household isn't counted" {
  with_any_rate(() => {
    teach("before")
    expect send("before", "publish elm low 1\n\npublish elm low -1\npublish elm low 2")
      == "ok published number=1\n" + Refusal.bad_income.line()

    close("before")
    teach("after")
    expect send("after", "status\n").starts_with("ok status round=1 households=1 ")
    expect send("after", "publish oak high 3\n") == "ok published number=2\n"
  })
}

test "the true average is hidden until the teacher ends the round, and then everyone is told" {
  with_any_rate(() => {
    teach("teacher")
    join("idle")
    subscribe("ann", "systematic 2 seed=2")
    subscribe("gone", "systematic 2 seed=1")
    close("gone")
    expect send("teacher", "end\n") == Refusal.empty_round.line()
    publish(1, 4)
    expect send("ann", "end\nstatus\n") == """
      household number=1 neighborhood=n1 group=middle income=100 weight=2
      household number=3 neighborhood=n3 group=low income=300 weight=2
      error teacher_only: only a teacher can do that
      ok status round=1 households=4 connected=2 subscribed=2

      """
    expect receive("idle") + receive("teacher") == ""

    results = """
      results round=1 households=4 true_average=250.00
      method systematic students=2 mean=250.00 lowest=200.00 highest=300.00 typical_error=50.00
        student ann systematic 2 seed=2 size=2 estimate=200.00 error=-50.00
        student gone systematic 2 seed=1 size=2 estimate=300.00 error=+50.00
      done round=1

      """
    expect send("teacher", "end\n") == "ok ended round=1\n" + results
    for student in ["ann", "idle"] { expect receive(student) == results }
  })
}

test "a student who was away at the end can ask for the results, and only she is sent them" {
  with_defaults(() => {
    teach("teacher")
    subscribe("ann", "systematic 2 seed=1")
    close("ann")
    _ = send("teacher", small_town)
    expect send("teacher", "results\nresults 1\n") == Refusal.no_results.line().repeat(2)

    results = """
      results round=1 households=4 true_average=50.00
      method systematic students=1 mean=65.00 lowest=65.00 highest=65.00 typical_error=15.00
        student ann systematic 2 seed=1 size=2 estimate=65.00 error=+15.00
      done round=1

      """
    expect send("teacher", "end\n") == "ok ended round=1\n" + results
    join("ann")
    expect send("ann", "results\n") == "ok results round=1\n" + results
    expect receive("teacher") == ""
  })
}

fn results_of_one_household(round: Int) -> Text {
  "results round={round} households=1 true_average={round}.00\ndone round={round}\n"
}

test "the last eight rounds have results, and nothing else does" {
  with_any_rate(() => {
    teach("teacher")
    for round in 1..=9 {
      results = results_of_one_household(round)
      expect send("teacher", "publish elm low {round}\nend\nresults\n")
        == "ok published number=1\nok ended round={round}\n{results}ok results round={round}\n{results}"
    }

    _ = send("teacher", "publish elm low 10\n")
    join("ann")
    for client in ["teacher", "ann"] {
      expect send(client, "results\n") == "ok results round=9\n" + results_of_one_household(9)
      for round in 2..=9 {
        expect send(client, "results {round}\n")
          == "ok results round={round}\n" + results_of_one_household(round)
      }

      for words in ["1", "10", "11", "0", "x", "2 3", "9223372036854775807"] {
        expect send(client, "results {words}\n") == Refusal.no_results.line()
      }
    }
  })
}

test "results that are asked for while a sample arrives come whole, and leave it whole" {
  with_any_rate(() => {
    teach("teacher")
    _ = send("teacher", "publish elm low 1\nend\n")
    subscribe("ann", "systematic 2 seed=1")
    subscribe("bob", "systematic 2 seed=1")
    publish(1, 20)
    lines = [
      ("ann", "results 1\n".repeat(2)),
      ("teacher", "publish elm low 1\n".repeat(20) + "end\n"),
    ]
    replies = simulate(only: [], () => tasks.map(lines, ((who, line)) => send(who, line)))

    answer = "ok results round=1\n" + results_of_one_household(1)
    expect replies[0].count(answer) == 2
    expect replies[0].replace(answer, "") == receive("bob")
  })
}

test "the next round starts with no households and no subscriptions" {
  with_any_rate(() => {
    teach("teacher")
    subscribe("ann", "random 50% seed=1")
    publish(1, 20)
    _ = send("teacher", "end\n")
    first_sample = households_in(receive("ann"))

    publish(1, 20)
    expect receive("ann") == ""
    reply = send("ann", "subscribe random 50% seed=1\n")
    expect reply.starts_with("ok subscribed round=2 ")
    expect households_in(reply) == first_sample
  })
}

test "a subscription that races with the end is wholly in one round or the next" {
  with_any_rate(() => {
    teach("teacher")
    teach("assistant")
    join("ann")
    publish(1, 4)
    lines = [
      ("ann", "subscribe systematic 2 seed=2\n"),
      ("teacher", "end\n"),
      ("assistant", "end\n"),
    ]
    replies = simulate(only: [], () => tasks.map(lines, ((who, line)) => send(who, line)))
    expect replies.count(reply => reply.contains("ok ended round=1\n")) == 1
    expect replies.all(reply => reply.count("results round=") == 1)

    ann = replies[0]
    if ann.starts_with("ok subscribed round=1 ") {
      expect households_in(ann.cut_text("results").0).size == 2
      expect replies.all(reply => reply.contains("student ann systematic 2 seed=2 size=2 "))
    } else {
      expect ann == """
        results round=1 households=4 true_average=250.00
        done round=1
        ok subscribed round=2 systematic 2 seed=2

        """
    }
  })
}
