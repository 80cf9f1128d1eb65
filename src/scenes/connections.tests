// What ends a connection: a bad first line, a long one, silence, or not reading.
import server/scenarios { checkpoint, send_sigterm, wait, write_bytes, write_bytes_until }
import ../main { with_any_rate }
import ../refusal { Refusal }
import ./helpers { households_in, receive, send, subscribe, teach }

with scenarios

test "a bad first line closes the connection, but a later typo doesn't" {
  with_any_rate(() => {
    reply = write_bytes("stranger", "EHLO there\njoin ann\n", 1s)
    expect reply.bytes() == Refusal.sign_in.line()
    expect reply.is_closed()

    _ = send("ann", "join ann\n")
    for _ in 0..2 {
      expect send("ann", "subscirbe\n").starts_with("error unknown_command:")
    }
  })
}

test "a line that is too long ends the connection" {
  with_any_rate(() => {
    reply = write_bytes("ann", "join {"a".repeat(300)}\n", 1s)
    expect reply.bytes() == "bye a line is at most 256 bytes\n"

    teach("teacher")
    expect send("teacher", "publish elm low 1\r\npublish elm low 2\r\n{" ".repeat(300)}end\n")
      == "ok published number=1\nok published number=2\nbye a line is at most 256 bytes\n"
  })
}

test "a line may have 256 bytes but not 257, whether it comes alone or in a burst" {
  before = each("", "status\n")
  ending = each("\n", "\r\n")
  with_any_rate(() => {
    teach("teacher")
    longest = "publish elm low 1".pad_start(256)
    expect send("teacher", "{before}{longest}{ending}").ends_with("ok published number=1\n")
    expect send("teacher", "{before} {longest}{ending}")
      .ends_with("bye a line is at most 256 bytes\n")

    teach("assistant")
    expect send("assistant", "status\n").contains(" households=1 ")
  })
}

test "a silent student keeps the connection, and doesn't hold up a shutdown" {
  with_any_rate(() => {
    _ = send("ann", "join ann\n")
    wait(1h, jumps: 10)
    since = checkpoint()
    send_sigterm()
    expect since.exit_codes() == [0]
    expect checkpoint().at - since.at < 1000
    expect receive("ann") == "bye the broker is shutting down\n"
  })
}

test "a client that hasn't signed in after a minute is disconnected, silent or not" {
  (first, later) = each(("", ""), ("join ", ""), ("join ", "a"), ("", "a"))
  with_any_rate(() => {
    start = checkpoint().at
    var reply = write_bytes("stranger", first, 5s)
    while reply.bytes().is_empty() and checkpoint().at - start < 180_000 {
      reply = write_bytes("stranger", later, 5s)
    }

    expect reply.bytes() == "bye you were silent for too long\n"
    expect reply.is_closed()
    expect 60_000 <= checkpoint().at - start < 61_000
  })
}

test "a client that signs in just in time can then take as long as it likes over a line" {
  with_any_rate(() => {
    _ = send("ann", "join a")
    wait(57s)
    expect send("ann", "nn\nsta") == "ok joined name=ann\n"
    wait(1h, jumps: 10)
    expect send("ann", "tus\n").starts_with("ok status ")
  })
}

test "a student who can't be written to for a minute is disconnected, and can start again" {
  with_any_rate(() => {
    teach("teacher")
    subscribe("stuck", "systematic 2 seed=1")
    _ = send("teacher", "publish elm low 1\n".repeat(4000))
    wait(55s)
    expect send("teacher", "status\n").contains(" connected=1 ")
    wait(6s)
    expect send("teacher", "status\n").contains(" connected=0 ")

    cut_off = write_bytes_until("stuck", [], 5s, _ => false)
    expect cut_off.is_closed()
    whole = write_bytes_until("again", "join stuck\n", 5s, _ => false).bytes().utf8_lossy()
    expect households_in(whole).size == 2000
    expect whole.trim_prefix("ok joined name=stuck\n").starts_with(cut_off.bytes())
  })
}

test "a teacher who can't be written to for a minute is disconnected" {
  (pause, is_dropped) = each((55s, false), (62s, true))
  with_any_rate(() => {
    teach("stuck")
    teach("teacher")
    _ = send("teacher", "publish elm low 1\nend\n".repeat(1500))
    wait(pause)

    // If her connection is still there, she reads on until she's told how far behind she is.
    reply = write_bytes_until("stuck", [], 5s, _ => false)
    expect reply.is_closed()
    expect reply.bytes().ends_with("bye you fell too far behind\n") == not is_dropped
  })
}
