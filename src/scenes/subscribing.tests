// Which subscriptions are accepted, and which households each one takes.
import server/scenarios { close }
import ../main { with_any_rate, with_defaults, with_settings }
import ../refusal { Refusal }
import ./helpers { households_in, join, publish, receive, send, subscribe, teach, try_method }

with scenarios

test "a student can change a subscription until the first household" {
  with_any_rate(() => {
    teach("teacher")
    join("ann")
    expect send("teacher", "subscribe random 5%\n") == Refusal.student_only.line()
    expect send("ann", "subscribe random 5%\n").starts_with("ok subscribed round=1 random 5% seed=")
    expect send("ann", "subscribe cluster 0.010% seed=7\n")
      == "ok subscribed round=1 cluster 0.01% seed=7\n"

    _ = send("teacher", "publish elm low 1\n")
    expect send("ann", "subscribe random 5%\n") == Refusal.already_sampling.line()
    expect send("ann", "status\n") == "ok status round=1 households=1 connected=1 subscribed=1\n"
  })
}

test "the highest rate is 50% unless the teacher gives one, in every round" {
  with_defaults(() => {
    teach("teacher")
    join("ann")
    for _ in 0..2 {
      for method in ["random 50%", "systematic 2", "stratified low=5% middle=10% high=50%"] {
        expect try_method("ann", method) == "ok"
      }

      for method in [
        "random 50.01%",
        "cluster 99.99%",
        "stratified low=5% middle=10% high=100%",
        "stratified low=5% middle=50.01% high=5%",
        "stratified low=50.01% middle=5% high=5%",
      ] {
        expect send("ann", "subscribe {method}\n")
          == "error rate_too_high: no household's chance may be above the teacher's limit of 50%\n"
      }

      expect try_method("ann", "random 100%") == "census"
      _ = send("teacher", "publish elm low 1\nend\n")
      _ = receive("ann")
    }
  })
}

test "a step's chance isn't rounded, and a rate that's too high leaves the subscription as it was" {
  with_settings(["--max-rate", "33.33%"], () => {
    teach("teacher")
    subscribe("ann", "systematic 4")
    reply = send("ann", "subscribe systematic 3\n")
    expect reply.starts_with("error rate_too_high: ") and reply.ends_with(" 33.33%\n")
    expect send("teacher", "publish elm low 1\nend\n").contains("  student ann systematic 4 seed=")
  })

  with_settings(["--max-rate", "33.34%"], () => subscribe("ann", "systematic 3"))
}

test "a highest rate of 100% allows a whole group, but not a census" {
  with_any_rate(() => {
    subscribe("ann", "stratified low=5% middle=10% high=100%")
    expect try_method("ann", "random 100%") == "census"
  })
}

test "a selected household is sent at once, with its weight, and only to its subscriber" {
  with_any_rate(() => {
    teach("teacher")
    join("idle")
    subscribe("ann", "stratified low=0.01% middle=0.01% high=100% seed=1")
    expect send("teacher", "publish elm low 9000\npublish Oak high 250000\n")
      == "ok published number=1\nok published number=2\n"
    expect receive("ann")
      == "household number=2 neighborhood=oak group=high income=250000 weight=1\n"
    expect receive("idle") == ""
  })
}

test "a neighborhood sample has whole neighborhoods" {
  with_any_rate(() => {
    teach("teacher")
    subscribe("ann", "cluster 40% seed=3")
    publish(1, 60)
    sample = households_in(receive("ann"))
    counts = List.filled_by(10, n => sample.count(line => line.contains(" neighborhood=n{n} ")))
    expect Set.of(counts) == Set.of([0, 6])
    expect sample.all(line => line.ends_with(" weight=2.5"))
  })
}

test "a seed gives the same sample alone, in a crowd, late, or after a reconnection" {
  method =
    each("random 30%", "systematic 10", "cluster 50%", "stratified low=10% middle=20% high=50%")
  var alone = List<Text>()
  with_any_rate(() => {
    teach("teacher")
    subscribe("ann", "{method} seed=5")
    publish(1, 600)
    alone = households_in(receive("ann"))
  })

  expect alone.size >= 60
  with_any_rate(() => {
    teach("teacher")
    subscribe("bob", "{method} seed=6")
    subscribe("cat", "{method} seed=5")
    subscribe("dan", "{method} seed=5")
    publish(1, 50)
    close("bob")
    close("dan")
    subscribe("eve", "random 50%")
    publish(51, 600)
    expect households_in(receive("cat")) == alone
    expect households_in(send("late", "join late\nsubscribe {method} seed=5\n")) == alone
    expect households_in(send("dan", "join dan\n")) == alone
  })
}

test "the broker picks a fresh seed for each student, and the seed it names repeats the sample" {
  with_any_rate(() => {
    teach("teacher")
    publish(1, 100)
    ann = send("ann", "join ann\nsubscribe random 50%\n")
    bob = send("bob", "join bob\nsubscribe random 50%\n")
    expect households_in(ann) != households_in(bob)

    subscription = ann.lines()[1].trim_prefix("ok subscribed round=1 ")
    expect households_in(send("cat", "join cat\nsubscribe {subscription}\n")) == households_in(ann)
  })
}
