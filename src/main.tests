// These tests run the real main on a simulated network and clock, so a wait takes no time and a
// race can be repeated.
import tasks
import server/scenarios { checkpoint, close, send_sigterm, wait, write_bytes }
import ./refusal { Refusal }

with scenarios

const token = "0123456789abcdef0123456789abcdef"

fn with_server(scenario: fn()) {
  scenarios.run(main, settings: ["TEACHERS=rivera:{token}", "--listen", "127.0.0.1:8090"], scenario)
}

// Sends text on the named connection, which stays open, and returns what arrives within a second.
fn send(connection: Str, text: Str) -> Text {
  write_bytes(connection, text, 1s).bytes().utf8_lossy()
}

fn receive(connection: Str) -> Text { send(connection, "") }

fn teach(connection: Str) {
  expect send(connection, "teach {token}\n") == "ok teaching\n"
}

fn join(student: Str) {
  expect send(student, "join {student}\n") == "ok joined name={student}\n"
}

test "a name belongs to one connection, until that ends" {
  with_server(() => {
    expect send("first", "join Ann\r\n").starts_with("ok joined name=ann")
    expect send("second", "join ann\n").starts_with("error name_taken:")

    close("first")
    wait(1s)
    expect send("third", "join ann\n").starts_with("ok joined name=ann")
  })
}

test "of students who ask for one name at once, one gets it" {
  with_server(() => {
    replies = simulate(only: [], () => tasks.map_index(3, i => send("client-{i}", "join ann\n")))
    expect replies.count(reply => reply.starts_with("ok joined")) == 1
    expect replies.count(reply => reply.starts_with("error name_taken:")) == 2
  })
}

test "a bad first line closes the connection, but a later typo doesn't" {
  with_server(() => {
    reply = write_bytes("stranger", "EHLO there\njoin ann\n", 1s)
    expect reply.bytes() == Refusal.sign_in.line()
    expect reply.is_closed()

    _ = send("ann", "join ann\n")
    for _ in 0..2 {
      expect send("ann", "subscirbe\n").starts_with("error unknown_command:")
    }
  })
}

test "a line that is too long ends the connection" {
  with_server(() => {
    reply = write_bytes("ann", "join {"a".repeat(300)}\n", 1s)
    expect reply.bytes() == "bye a line is at most 256 bytes\n"
  })
}

test "a silent student keeps the connection, and doesn't hold up a shutdown" {
  with_server(() => {
    _ = send("ann", "join ann\n")
    wait(1h, jumps: 10)
    since = checkpoint()
    send_sigterm()
    expect since.exit_codes() == [0]
    expect checkpoint().at - since.at < 1000
    expect receive("ann") == "bye the broker is shutting down\n"
  })
}

test "only a teacher can publish" {
  with_server(() => {
    reply = write_bytes("guesser", "teach letmein\npublish elm low 1\n", 1s)
    expect reply.bytes() == Refusal.bad_token.line()
    expect reply.is_closed()

    join("rivera")
    expect send("rivera", "publish elm low 1\n") == Refusal.teacher_only.line()

    teach("teacher")
    expect send("teacher", "publish elm low 1\n") == "ok published number=1\n"
  })
}

test "a round outlasts its teacher's connection, and a bad household isn't counted" {
  with_server(() => {
    teach("before")
    expect send("before", "publish elm low 1\n\npublish elm low -1\npublish elm low 2")
      == "ok published number=1\n" + Refusal.bad_income.line()

    close("before")
    teach("after")
    expect send("after", "status\n").starts_with("ok status round=1 households=1 ")
    expect send("after", "publish oak high 3\n") == "ok published number=2\n"
  })
}

test "a student can change a subscription until the first household" {
  with_server(() => {
    teach("teacher")
    join("ann")
    expect send("teacher", "subscribe random 5%\n") == Refusal.student_only.line()
    expect send("ann", "subscribe random 5%\n").starts_with("ok subscribed round=1 random 5% seed=")
    expect send("ann", "subscribe cluster 0.010% seed=7\n")
      == "ok subscribed round=1 cluster 0.01% seed=7\n"

    _ = send("teacher", "publish elm low 1\n")
    expect send("ann", "subscribe random 5%\n") == Refusal.already_sampling.line()
    expect send("ann", "status\n") == "ok status round=1 households=1 connected=1 subscribed=1\n"
  })
}
