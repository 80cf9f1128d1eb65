// Handles one connection: it signs the client in, and then answers each line.
import net
import shared_state
import tasks
import server/auth_throttle
import server/config
import server/listener
import ./classroom { Shared }
import ./commands { Client }
import ./name { Name }
import ./protocol { max_line_size }
import ./refusal { Refusal }

pub const options: listener.Options = listener.Options {
  shutdown_timeout: 4s,
  files_per_connection: 0,
  limits: tasks.Limits { cpu: :per_slice(10s), memory: (1 << 20) + 16 * max_line_size },
}

// A student's hold on a name, which is released however the connection ends.
unique type Seat { student: Name } cleanup leave(student)

fn leave(student: Name) {
  shared_state.change(Shared, (room, _) => room.leave(student))
}

pub fn handle_connection(edit connection: listener.Connection, teachers: config.Tokens) {
  connection.mark_idle()
  line = connection.read_line(max_line_size).utf8_lossy()

  // A refused first line closes the connection, since the client may be speaking another protocol.
  sign_in(edit connection, line, teachers) catch Refusal(refusal) {
    connection.send(refusal.line())
  }
}

fn sign_in(edit connection: listener.Connection, line: Str, teachers: config.Tokens) {
  match protocol.parse_sign_in(line) {
    :join(student) => {
      shared_state.change(Shared, (room, _) => room.join(student))
      seat = Seat { student }
      connection.send("ok joined name={seat.student}\n")
      serve(edit connection, :student(seat.student))
    }
    :teach(token) => match auth_throttle.verify_token_text(connection.socket, token, teachers) {
      :invalid => fail Refusal.bad_token
      :try_later => fail Refusal.try_later
      :valid(_) => {
        connection.send("ok teaching\n")
        serve(edit connection, :teacher)
      }
    }
  }
}

fn serve(edit connection: listener.Connection, client: Client) {
  connection.idle_timeout = forever  // A class mostly listens. TCP keepalive drops a dead client.
  loop {
    connection.mark_idle()
    line = connection.read_line(max_line_size).utf8_lossy()
    if line.is_blank() { continue }
    reply = commands.run(client, protocol.parse_command(line)) catch refusal { refusal.line() }
    connection.send(reply)
  }
}

// The listener calls this whenever a connection ends, unless handle_connection returned normally.
pub fn send_goodbye(socket: net.Conn, reason: listener.EndReason) {
  why = match reason {
    :full => "the broker is full"
    :draining => "the broker is shutting down"
    :idle => "you were silent for too long"
    :too_long => "a line is at most {max_line_size} bytes"
    :stopped(_) | :closed | :aborted => return
  }

  _ = Net.write(socket, "bye {why}\n")
}
