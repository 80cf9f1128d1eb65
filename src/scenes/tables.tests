// `sample`, which gives a sample as a table.
import runtime
import tasks
import server/scenarios
import ../main { with_defaults }
import ../refusal { Refusal }
import ./helpers { after_small_round, ann_table, elm_street, end_round_of, households_in, join }
import ./helpers { oak_street, receive, send, small_town, subscribe, table_of, teach, try_method }

with scenarios

test "anyone can get an ended round's sample as a table, and nobody else is sent it" {
  after_small_round(() => {
    for (who, words) in [("ann", ""), ("bob", " ANN"), ("teacher", " round=1 ann")] {
      expect send(who, "sample{words}\n") == ann_table
      expect receive("ann") + receive("bob") + receive("teacher") == ""
    }

    expect send("bob", "sample\n") == table_of("round=1 student=bob random 0.01% seed=1 size=0", "")
  })
}

test "a table that there's no memory for gets one error line, and can be asked for again" {
  after_small_round(() => {
    runtime.simulate_memory_shortage(true)
    expect send("ann", "sample\nsample eve\nstatus\n")
      == Refusal.no_memory.line()
        + Refusal.not_subscribed.line()
        + "ok status round=2 households=0 connected=2 subscribed=0\n"

    runtime.simulate_memory_shortage(false)
    expect send("ann", "sample\n") == ann_table
  })
}

test "a table's round is checked before its name, and a refusal is one line" {
  after_small_round(() => {
    for words in ["eve", "ann bob", "ann=1", "round=1 round=1"] {
      expect send("ann", "sample {words}\n") == Refusal.not_subscribed.line()
    }

    expect send("teacher", "sample\n") == Refusal.not_subscribed.line()
    for words in ["round=0", "round=2", "round=x", "eve round=3"] {
      expect send("ann", "sample {words}\n") == Refusal.no_results.line()
    }

    expect send("ann", "table\n").contains(" sample, ")
  })
}

test "the last eight rounds have tables, which keep their place among the replies" {
  after_small_round(() => {
    for _ in 2..=9 {
      expect try_method("ann", "systematic 2 seed=1") == "ok"
      end_round_of(small_town)
      _ = receive("ann")
    }

    expect send("ann", "sample round=2\nsample round=1\nsample\nstatus\n")
      == ann_table.replace("round=1", "round=2")
        + Refusal.no_results.line()
        + ann_table.replace("round=1", "round=9")
        + "ok status round=10 households=0 connected=2 subscribed=0\n"
  })
}

test "in the open round, a table has the households so far, and doesn't disturb their lines" {
  with_defaults(() => {
    teach("teacher")
    subscribe("ann", "systematic 2 seed=1")
    expect send("ann", "sample\nsample round=1\n") == Refusal.no_results.line().repeat(2)

    _ = send("teacher", "publish elm low 10\n")
    expect send("ann", "sample\n") == table_of("round=1 student=ann systematic 2 seed=1 size=0", "")

    _ = send("teacher", "publish elm low 20\n")
    expect send("ann", "sample\n")
      == "household number=2 neighborhood=elm group=low income=20 weight=2\n"
        + table_of("round=1 student=ann systematic 2 seed=1 size=1", "2,elm,low,20,2\n")

    _ = send("teacher", oak_street)
    expect send("ann", "sample\n")
      == "household number=4 neighborhood=oak group=high income=110 weight=2\n" + ann_table

    _ = send("teacher", "end\n")
    results = receive("ann")
    expect results.starts_with("results round=1 ") and results.contains(" estimate=65.00 ")
  })
}

test "a table is of the latest round that has a household" {
  after_small_round(() => {
    expect try_method("ann", "systematic 2 seed=2") == "ok"
    expect send("ann", "sample\n") == ann_table

    _ = send("teacher", "publish ash low 5\npublish ash low 7\n") + receive("ann")
    expect send("ann", "sample\nsample round=2\n")
      == table_of("round=2 student=ann systematic 2 seed=2 size=1", "1,ash,low,5,2\n").repeat(2)

    expect send("ann", "sample round=1\nsample round=3\n") == ann_table + Refusal.no_results.line()
    expect send("bob", "sample\nsample ann round=1\n") == Refusal.not_subscribed.line() + ann_table
  })
}

test "until its round ends, a table is only for those whose own sample it is" {
  with_defaults(() => {
    teach("teacher")
    join("idle")
    subscribe("ann", "systematic 2 seed=1")
    subscribe("twin", "systematic 2 seed=1")
    subscribe("bob", "systematic 2 seed=2")
    subscribe("cat", "random 0.01% seed=1")
    _ = send("teacher", small_town)
    for who in ["bob", "cat", "idle", "teacher"] {
      _ = receive(who)
      expect send(who, "sample ann\nsample round=1 ann\n") == Refusal.still_hidden.line().repeat(2)
      expect send(who, "sample idle\nsample ann bob\n") == Refusal.not_subscribed.line().repeat(2)
    }

    expect send("teacher", "sample\n") == Refusal.not_subscribed.line()
    expect send("bob", "sample cat\n") == Refusal.still_hidden.line()
    for who in ["ann", "twin"] {
      _ = receive(who)
      expect send(who, "sample ANN\n") == ann_table
    }

    _ = send("teacher", "end\n") + receive("bob")
    expect send("bob", "sample ann\n") == ann_table
  })
}

test "tables that race with a round come whole, and leave each asker's sample whole" {
  after_small_round(() => {
    askers = ["ann", "bob", "cat", "dan", "eve", "fay"]
    for student in askers[2..] { join(student) }
    for student in askers { expect try_method(student, "systematic 2 seed=1") == "ok" }
    subscribe("quiet", "systematic 2 seed=1")
    _ = send("teacher", elm_street)
    lines = askers.map(student => (copy student, "sample ann round=2\nsample ann round=1\n"))
      + [("teacher", oak_street + "end\n")]
    replies = simulate(only: [], () => tasks.map(lines, ((who, text)) => send(who, text)))

    news = receive("quiet")
    expect households_in(news).size == 2 and news.ends_with("done round=2\n")
    early = table_of("round=2 student=ann systematic 2 seed=1 size=1", "2,elm,low,20,2\n")
    late = ann_table.replace("round=1", "round=2")
    for reply in replies[..askers.size] {
      expect reply.count(early) + reply.count(late) == 1 and reply.count(ann_table) == 1
      expect reply.replace(early, "").replace(late, "").replace(ann_table, "") == news
    }
  })
}
