// Until a round ends, nobody is told anything of the incomes outside her own sample.
import server/scenarios { close, send_sigterm, wait }
import ../main { token, with_any_rate }
import ./helpers { households_in, receive, send, subscribe }

with scenarios

// Runs a round of 1,200 households but doesn't end it, and returns all that's sent to Ann, to a
// student who hasn't subscribed, and to the teacher. Each tries every command along the way.
fn sent_before_the_end(method: Str, income_of: fn(Int) -> Int) -> Text {
  var sent = ""
  with_any_rate(() => {
    sent.add(send("teacher", "teach {token}\nend\n"))
    sent.add(send("ann", "join ann\nsubscribe {method} seed=5\n"))
    subscribe("bob", "random 99% seed=6")
    for start in 1..1200 by 300 {
      lines = List.filled_by(300, i => {
        n = start + i
        "publish n{n % 10} {["low", "middle", "high"][n % 3]} {income_of(n)}\n"
      })

      sent.add(send("teacher", lines.join("") + "status\nsubscribe random 5%\npublish elm\n"))
      sent.add(send("teacher", "sample ann\nsample bob\n"))
      tries = "status\nend\npublish elm low 1\nsubscribe random 100%\nhelp\nresults\nresults 1\n"
        + "explain\nexplain bob round=1\nrepeat random 50%\nrepeat systematic 1 times=10000 round=1\n"
        + "sample\nsample ann\nsample bob\nsample bob round=1\n"
      sent.add(send("ann", tries + "subscribe random 5%\n"))
      sent.add(send("idle{start}", "join idle{start}\n" + tries))
      sent.add(send("twin{start}", "join ann\n"))
      _ = receive("bob")
    }

    close("ann")
    wait(1s)
    sent.add(send("ann", "join ann\n"))
    send_sigterm()
    for client in ["ann", "idle1", "teacher"] { sent.add(receive(client)) }
  })

  sent
}

test "until the end, nothing that Ann is sent depends on the incomes outside her sample" {
  method =
    each("random 30%", "systematic 10", "cluster 50%", "stratified low=10% middle=20% high=100%")
  sent = sent_before_the_end(method, n => 100 * n)
  sampled = Set.of(households_in(sent).map(line => copy line.cut_text(" neighborhood=").0))
  expect 100 < sampled.size < 1000

  other_income = each(0, 1_000_000_000)
  expect sent == sent_before_the_end(method, n => {
    if sampled.has("household number={n}") { 100 * n } else { other_income }
  })
}
