// `results`, `explain`, `repeat` and `sample`, side by side.
import server/scenarios { wait }
import ../main { with_defaults }
import ../refusal { Refusal }
import ./helpers { ann_explained, ann_table, end_round_of, join, receive, send, small_town }
import ./helpers { subscribe, table_of, teach, try_method }

with scenarios

test "questions that are sent in one write are answered whole and in order" {
  with_defaults(() => {
    teach("teacher")
    subscribe("ann", "systematic 2 seed=1")
    end_round_of(small_town)
    _ = receive("ann")
    repeat = send("teacher", "repeat random 100% times=1\n")
    expect repeat.contains("\nweighted mean=50.00 ") and repeat.ends_with("done repeat\n")

    expect send("ann", "sample\nrepeat random 100% times=1\nsample eve\nexplain\nresults\nstatus\n")
      == ann_table
        + repeat
        + Refusal.not_subscribed.line()
        + ann_explained
        + send("teacher", "results\n")
        + "ok status round=2 households=0 connected=1 subscribed=0\n"
  })
}

test "each question sees all of a round that just fills a page, or has one household more" {
  with_defaults(() => {
    teach("teacher")
    join("ann")
    for households in [1024, 1025] {
      expect try_method("ann", "systematic 2 seed=1") == "ok"
      end_round_of(List.filled_by(households, i => "publish elm low {i + 1}\n").join(""))
      _ = receive("ann")
    }

    rows = List.filled_by(512, i => "{2 * i + 2},elm,low,{2 * i + 2},2\n").join("")
    for round in 1..=2 {
      expect send("ann", "sample round={round}\n")
        == table_of("round={round} student=ann systematic 2 seed=1 size=512", rows)
    }

    first = send("ann", "explain round=1\nrepeat systematic 2 times=2 round=1\n").lines()
    expect first.has("ok explain round=1 true_average=512.50")
    expect first.has("why mix=0.00 within=+0.50 unweighted=513.00")
    expect first.has("sizes lowest=512 mean=512.00 highest=512 empty=0")
    expect first.has("weighted mean=512.50 bias=0.00 standard_error=0.50 p5=512.00 p95=513.00")

    second = send("ann", "explain round=2\nrepeat systematic 2 times=2 round=2\n").lines()
    expect second.has("ok explain round=2 true_average=513.00")
    expect second.has("why mix=0.00 within=0.00 unweighted=513.00")
    expect second.has("sizes lowest=512 mean=512.50 highest=513 empty=0")
    expect second.has("weighted mean=513.00 bias=0.00 standard_error=0.00 p5=513.00 p95=513.00")
  })
}

test "a teacher who asks too soon, or for the wrong thing, is told what to do" {
  with_defaults(() => {
    teach("teacher")
    subscribe("ann", "systematic 2 seed=1")
    early = send("teacher", "end\nresults\n")
    _ = send("teacher", small_town)
    expect early + send("teacher", "sample ann\nsample eve\nrepeat systematic 0\n") == """
      error empty_round: a round with no households has no average
      error no_results: ask about one of the last 8 rounds that have ended, as in results N or explain round=N
      error still_hidden: someone else's sample is hidden until its round ends, so wait or give an earlier round=N
      error not_subscribed: write: explain NAME or sample NAME, for a student who subscribed in that round
      error bad_step: a step is a whole number from 2 to 10000

      """
  })
}
