// The warning that `end` gets after a teacher's connection has broken.
import tasks
import server/scenarios { wait, write_bytes_until }
import ../main { token, with_any_rate, with_defaults }
import ../refusal { Refusal }
import ./helpers { after_small_round, dial, elm_street, join, oak_street, read_lines, receive }
import ./helpers { send, small_town, subscribe, table_of, teach }

with scenarios

// Sends the lines and reads a reply to each. Then it resets the connection, and waits a second.
fn send_and_reset(lines: Str) {
  socket = dial(lines)
  _ = read_lines(socket, lines.count("\n"))
  Net.reset_on_close(socket)
  Net.close(socket)
  wait(1s)
}

fn cut_short_at(households: Int) -> Text {
  "error cut_short: a teacher's connection broke, and the round has households={households}, "
    + "so publish the rest or send end again\n"
}

test "after her connection is reset, the teacher is warned, and can publish the rest" {
  with_defaults(() => {
    subscribe("ann", "systematic 2 seed=1")
    send_and_reset("teach {token}\n{elm_street}")
    teach("teacher")
    expect send("teacher", "end\n") == cut_short_at(2)
    expect receive("ann") == "household number=2 neighborhood=elm group=low income=20 weight=2\n"
    expect send("ann", "results\n") == Refusal.no_results.line()

    expect send("teacher", oak_street) == "ok published number=3\nok published number=4\n"
    results = send("teacher", "end\n")
    expect results.starts_with(
      "ok ended round=1\nresults round=1 households=4 true_average=50.00\n"
    )
    expect results.contains("  student ann systematic 2 seed=1 size=2 estimate=65.00 ")
    expect send("teacher", small_town + "end\n").contains("\nok ended round=2\n")
  })
}

test "nothing but a teacher's `end` uses up the warning" {
  with_defaults(() => {
    send_and_reset("teach {token}\n{elm_street}")
    join("bob")
    expect send("bob", "subscribe systematic 2 seed=2\n")
      == "ok subscribed round=1 systematic 2 seed=2\n"
        + "household number=1 neighborhood=elm group=low income=10 weight=2\n"
    expect send("bob", "sample\n")
      == table_of("round=1 student=bob systematic 2 seed=2 size=1", "1,elm,low,10,2\n")

    teach("teacher")
    expect send("teacher", "status\n").starts_with("ok status round=1 households=2 ")
    expect send("teacher", "results\n") == Refusal.no_results.line()
    expect send("teacher", oak_street) == "ok published number=3\nok published number=4\n"
    expect send("teacher", "end\n") == cut_short_at(4)
    results = send("teacher", "end\n")
    expect results.starts_with("ok ended round=1\n")
    expect results.contains("  student bob systematic 2 seed=2 size=2 estimate=35.00 ")
  })
}

test "a teacher who closes her sending side during a repeat gets all of it, and leaves no warning" {
  after_small_round(() => {
    line = "repeat systematic 2 times=10000\n"
    answer = send("ann", line)
    expect answer.starts_with("ok repeat round=1 ") and answer.ends_with("done repeat\n")

    socket = dial("teach {token}\n{small_town}{line}")
    Net.shutdown(socket)
    var bytes = List<u8>()
    while Net.read(socket, edit bytes, 4096) is :ok(_) {}
    published = List.filled_by(4, i => "ok published number={i + 1}\n").join("")
    expect bytes == "ok teaching\n{published}{answer}"

    wait(1s)
    expect send("teacher", "end\n")
      .starts_with("ok ended round=2\nresults round=2 households=4 true_average=50.00\n")
  })
}

type Ending = closed | half_closed | reset | line_too_long

type Event =
  | teacher_visits(publishes: Bool, Ending)
  | student_visits(Ending)
  | stranger_resets
  | teacher_ends

type Events = List<Event> where it.size <= 10

fn visit(lines: Str, ending: Ending) {
  if ending is :reset { return send_and_reset(lines) }
  socket = dial(lines)
  _ = read_lines(socket, lines.count("\n"))
  if ending is :half_closed { Net.shutdown(socket) }
  if ending is :line_too_long { expect Net.write(socket, "x".repeat(300)) is :sent }
  var rest = List<u8>()
  while ending is not :closed and Net.read(socket, edit rest, 4096) is :ok(_) {}
  Net.close(socket)
  wait(1s)
}

fn check_warnings(events: [Event]) {
  with_any_rate(() => {
    teach("teacher")
    join("ann")
    var households = 0, is_owed_a_warning = false
    for event in events + [:teacher_ends, :teacher_ends] {
      match event {
        :teacher_visits(publishes, ending) => {
          visit("teach {token}\n" + "publish elm low 1\n".repeat(Int(publishes)), ending)
          households += Int(publishes)
          if households > 0 and ending is :reset | :line_too_long { is_owed_a_warning = true }
        }
        :student_visits(ending) => visit("join bob\nend\n", ending)
        :stranger_resets => send_and_reset("teach letmein\n")
        :teacher_ends => {
          expect send("ann", "end\n") == Refusal.teacher_only.line()
          reply = send("teacher", "end\n")
          if is_owed_a_warning {
            expect reply == cut_short_at(households)
          } else if households == 0 {
            expect reply == Refusal.empty_round.line()
          } else {
            expect reply.starts_with("ok ended ") and reply.contains(" households={households} ")
            expect receive("ann") == reply.cut('\n').1
            households = 0
          }

          is_owed_a_warning = false
        }
      }
    }
  })
}

test "`end` is refused once if a teacher's connection broke in its round, and never otherwise" (
  events: Events,
) {
  check_warnings(events)
}

// A quick run generates few lists of events.
test "the warning is right after any two ways for a connection to end" {
  first = Event.teacher_visits(each(false, true), each(Ending.all))
  ending = each(Ending.all)
  check_warnings([first, each(Event.teacher_visits(true, ending), :student_visits(ending))])
}

test "a teacher whom the broker gives up on has broken her connection too" {
  has_fallen_behind = each(false, true)
  with_any_rate(() => {
    teach("stuck")
    teach("teacher")
    _ = send("teacher", "publish elm low 1\nend\n".repeat(1500) + small_town)
    if has_fallen_behind {
      reply = write_bytes_until("stuck", [], 5s, _ => false)
      expect reply.bytes().ends_with("bye you fell too far behind\n")
    } else {
      wait(62s)
    }

    expect send("teacher", "end\n") == cut_short_at(4)
  })
}

test "of teachers who end a round at once after two breaks, just one is warned" {
  with_any_rate(() => {
    send_and_reset("teach {token}\n{small_town}")
    send_and_reset("teach {token}\n")
    for i in 0..3 { teach("teacher{i}") }
    replies = simulate(only: [], () => tasks.map_index(3, i => send("teacher{i}", "end\n")))
    expect replies.count(reply => reply.starts_with(cut_short_at(4))) == 1
    expect replies.count(reply => reply.starts_with("ok ended round=1\n")) == 1
    expect replies.all(reply => reply.contains(" households=4 true_average=50.00\n"))
  })
}
