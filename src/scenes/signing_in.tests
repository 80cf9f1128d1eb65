// Who gets a name, and who may teach: tokens, the roster and the limit on guesses.
import tasks
import server/scenarios { close, wait, write_bytes }
import ../main { short_token, token, with_any_rate, with_settings }
import ../refusal { Refusal }
import ./helpers { join, send, teach, try_method }

with scenarios

test "a name belongs to one connection, until that ends" {
  with_any_rate(() => {
    expect send("first", "join Ann\r\n").starts_with("ok joined name=ann")
    expect send("second", "join ann\n").starts_with("error name_taken:")

    close("first")
    wait(1s)
    expect send("third", "join ann\n").starts_with("ok joined name=ann")
  })
}

test "of students who ask for one name at once, one gets it" {
  with_any_rate(() => {
    replies = simulate(only: [], () => tasks.map_index(3, i => send("client-{i}", "join ann\n")))
    expect replies.count(reply => reply.starts_with("ok joined")) == 1
    expect replies.count(reply => reply.starts_with("error name_taken:")) == 2
  })
}

test "only a teacher can publish" {
  with_any_rate(() => {
    reply = write_bytes("guesser", "teach letmein\npublish elm low 1\n", 1s)
    expect reply.bytes() == Refusal.bad_token.line()
    expect reply.is_closed()

    join("rivera")
    expect send("rivera", "publish elm low 1\n") == Refusal.teacher_only.line()

    teach("teacher")
    expect send("teacher", "publish elm low 1\n") == "ok published number=1\n"
  })
}

test "a student on the teacher's own network can't run through the short tokens" {
  with_any_rate(() => {
    guesses = tasks.map_index(100, i => send("guess{i}", "teach {i}\n"))
    expect guesses.count(reply => reply == Refusal.bad_token.line()) == 30
    expect guesses.count(reply => reply == Refusal.try_later.line()) == 70

    // Now even a right guess gets nowhere, but a long token and a student aren't locked out.
    expect send("lucky", "teach {short_token}\npublish elm low 1\n") == Refusal.try_later.line()
    teach("teacher")
    join("ann")

    wait(2s)
    expect send("okafor", "teach {short_token}\nstatus\n")
      == "ok teaching\nok status round=1 households=0 connected=1 subscribed=0\n"
  })
}

test "signing in with the right token uses up no tries" {
  with_any_rate(() => {
    replies = tasks.map_index(100, i => send("okafor{i}", "teach {short_token}\n"))
    expect replies.all(reply => reply == "ok teaching\n")
  })
}

const long_code = "0123456789abcdef"

fn with_roster(scenario: fn()) {
  with_settings(["STUDENTS=ann:k7Qm,bob:p2Xd,cat:{long_code},dan:d\u{fffd}"], scenario)
}

fn expect_turned_away(line: [u8], refusal: Refusal) {
  reply = write_bytes("stranger", concat([line, "\nsubscribe random 1%\n"]), 1s)
  expect reply.bytes() == refusal.line() and reply.is_closed()
  close("stranger")
}

test "with a roster, only Ann's own code joins as her, whether or not she's connected" {
  is_connected = each(true, false)
  with_roster(() => {
    expect send("ann", "join Ann k7Qm\r\n") == "ok joined name=ann\n"
    expect try_method("ann", "systematic 2 seed=1") == "ok"
    if is_connected { expect_turned_away("join ann k7Qm", :name_taken) } else { close("ann") }
    wait(1s)

    for words in ["ann", "ann k7qm", "ann p2Xd", "ann {token}", "eve k7Qm", "eve", "ann=1 k7Qm"] {
      expect_turned_away("join {words}", :bad_code)
    }

    expect_turned_away(concat(["join dan d", [0xff]]), :bad_code)
    expect_turned_away("teach k7Qm", :bad_token)
    teach("teacher")
    results = send("teacher", "publish elm low 1\nend\n")
    expect results.count("  student ") == 1 and results.contains(" ann systematic 2 seed=1 ")
  })
}

test "a code may make the first line look like HTTP, and real HTTP is still turned away" {
  with_settings(["STUDENTS=ann:HTTP/1.1"], () => {
    expect_turned_away("POST / HTTP/1.1\r\n\r\njoin ann HTTP/1.1", :sign_in)
    expect_turned_away("join ann HTTP/1.0", :bad_code)
    expect send("ann", "join ann HTTP/1.1\r\n") == "ok joined name=ann\n"
  })
}

test "without a roster, a code isn't expected" {
  with_any_rate(() => {
    join("ann")
    expect_turned_away("join {each("bob", "ann", "ann=1")} p2Xd", :sign_in)
    expect_turned_away("join ann=1", :bad_name)
  })
}

test "of those who race for Ann's name, only one with her code gets it" {
  with_roster(() => {
    lines = ["join ann p2Xd\n", "join ann k7Qm\n", "join ann k7Qm\n"]
    replies = simulate(only: [], () => tasks.map_index(3, i => send("client-{i}", lines[i])))
    expect replies[0] == Refusal.bad_code.line()
    expect replies[1..].sorted() == [Refusal.name_taken.line(), "ok joined name=ann\n"]
  })
}

test "wrong codes are limited as wrong tokens are, and right ones use up no tries" {
  with_roster(() => {
    right = tasks.map_index(40, i => send("bob{i}", "join bob p2Xd\n"))
    expect right.count(reply => reply == Refusal.name_taken.line()) == 39

    guesses = tasks.map_index(100, i => send("guess{i}", "join {["ann", "eve"][i % 2]} {i}\n"))
    expect guesses.count(reply => reply == Refusal.bad_code.line()) == 30
    expect guesses.count(reply => reply == Refusal.try_later.line()) == 70

    // Now even a right guess gets nowhere, but a long code and a long token aren't locked out.
    expect_turned_away("join ann k7Qm", :try_later)
    expect_turned_away(concat(["join ann ", [0xff; 6]]), :try_later)
    expect send("cat", "join cat {long_code}\n") == "ok joined name=cat\n"
    teach("teacher")

    wait(2s)
    expect send("ann", "join ann k7Qm\n") == "ok joined name=ann\n"
  })
}
