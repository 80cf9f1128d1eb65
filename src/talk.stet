// Handles one connection: it signs the client in, and then answers each line between the news.
import sockets { Sockets }
import tasks
import server/auth
import server/config
import server/listener
import ./access
import ./admission
import ./allowance
import ./classroom { Client, Cursor, FellBehind }
import ./commands { Reply }
import ./feed
import ./name { Name }
import ./protocol { max_line_size }
import ./refusal { Refusal }
import ./roster { Roster }
import ./wire

const max_burst_reply_size = 16 << 10
const sign_in_time = 60s

// A student's hold on a name, which is released however the connection ends.
unique type Seat { student: Name } cleanup access.leave(student)

// However a teacher's connection ends, even in a panic, it has broken unless this is canceled.
unique type BreakAlarm {} cleanup access.note_break()

pub fn handle_connection(
  edit connection: listener.Connection,
  teachers: config.Tokens,
  students: Roster?,
) {
  // A connection's commands are a teacher's only if its token was right, and a student's only if
  // it got that name.
  claim before commands.run(client, _) {
    match client {
      :teacher => auth.verify_token_text returned some(_)
      :student(student) => access.join(student) returned _
    }
  }

  // With a roster, it only gets a name by giving that student's own code.
  claim before access.join(student) {
    if students is some(listed) {
      last protocol.parse_sign_in returned :join(_, code) and listed.gives(student, code)
    }
  }

  // And it's only sent the sample of a name that it got.
  claim before access.next_delivery(client, _) {
    if client is :student(student) { access.join(student) returned _ }
  }

  connection.mark_idle()

  // The listener's idle timeout wouldn't do, since each byte starts it again.
  line = tasks.limit_waits(sign_in_time, () => connection.read_line(max_line_size))

  sign_in(edit connection, line, teachers, students) catch e {
    match e {
      // A refused first line closes the connection, since the client may speak another protocol.
      Refusal(refusal) => connection.send(refusal.line())
      FellBehind(_) => connection.send("bye you fell too far behind\n")
      listener.EndReason(reason) => fail reason
    }
  }
}

fn sign_in(
  edit connection: listener.Connection,
  line: [u8],
  teachers: config.Tokens,
  students: Roster?,
) {
  match protocol.parse_sign_in(line) {
    :join(asked_name, code) => {
      student = admission.admit_student(connection, asked_name, code, students)
      access.join(student)
      seat = Seat { student }
      serve(edit connection, :student(seat.student), "ok joined name={seat.student}\n")
    }
    :teach(token) => {
      admission.admit_teacher(connection, token, teachers)
      serve_teacher(edit connection)
    }
  }
}

fn serve_teacher(edit connection: listener.Connection) {
  // Only her own orderly close isn't a break.
  claim before BreakAlarm.cancel_cleanup(_) { serve failed listener.EndReason(:closed) }

  alarm = BreakAlarm {}
  serve(edit connection, :teacher, "ok teaching\n") catch listener.EndReason(:closed) {
    alarm.cancel_cleanup()
    fail listener.EndReason.closed
  }
}

fn serve(edit connection: listener.Connection, client: Client, welcome: Str) {
  // Each delivery is asked for from where the last one left off.
  claim before access.next_delivery(asker, cursor) {
    asker == client and last access.first_cursor returned first and carries_on(first, cursor)
  }

  // Before any record is on its way, the system has been told to give up on a client that vanishes.
  claim before access.next_delivery(_, _) {
    Sockets.set_option(_, :keepalive_idle, _) called
      and Sockets.set_option(_, :keepalive_interval, _) called
      and Sockets.set_option(_, :user_timeout, _) called
  }

  claim never uses Sockets.set_option except [wire.drop_when_dead]

  var cursor = access.first_cursor()
  wire.send(edit connection, client, welcome)
  connection.idle_timeout = forever  // A class mostly listens.
  wire.drop_when_dead(connection.socket)
  loop {
    invariant last access.first_cursor returned first and carries_on(first, cursor)

    feed.catch_up(edit connection, client, edit cursor)
    connection.mark_idle()
    line = feed.next_line(edit connection, client, edit cursor) else continue

    // News may have come with the line, and it has to be sent before the reply that follows it.
    feed.catch_up(edit connection, client, edit cursor)
    answer_burst(edit connection, client, edit cursor, line.utf8_lossy())
  }
}

// Whether the cursor is where the last delivery left off, or is `first` if none was asked for.
spec fn carries_on(first: Cursor, cursor: Cursor) -> Bool {
  if access.next_delivery called {
    (last access.next_delivery returned some(delivery) and cursor == delivery.next)
      or (last access.next_delivery(_, asked) returned none and cursor == asked)
  } else {
    cursor == first
  }
}

// The other lines that have arrived are answered too, so that a burst takes just one write. It
// stops at news, or at a reply that has to be worked out.
fn answer_burst(
  edit connection: listener.Connection,
  client: Client,
  edit cursor: Cursor,
  take line: Text,
) {
  var replies = ""
  loop {
    match take answer(client, line) {
      :ready(text) => replies.add(text)
      :study(study) => {
        wire.send(edit connection, client, replies)
        reply = feed.work_out(edit connection, client, edit cursor, study)
        return wire.send(edit connection, client, reply)
      }
      :sheet(sheet) => {
        // The sheet already holds its round in memory, so it's counted before any wait, and for as
        // long as `granted` lasts.
        granted = allowance.request(sheet.round, sheet.page_count())
        if granted is not none {
          wire.send(edit connection, client, replies)
          return sheet.send(piece => wire.send(edit connection, client, piece))
        }

        replies.add(Refusal.no_memory.line())
      }
    }

    if replies.size >= max_burst_reply_size or access.has_news(client, cursor) { break }
    line = wire.take_buffered_line(edit connection) else break
  }

  wire.send(edit connection, client, replies)
}

fn answer(client: Client, line: Str) -> Reply {
  if line.is_blank() { return :ready("") }
  commands.run(client, protocol.parse_command(line)) catch refusal { :ready(refusal.line()) }
}
