// What's below the protocol: a connection's limits and socket options, its bytes and its goodbye.
import net
import sockets { Sockets }
import tasks
import server/listener
import ./classroom { Client }
import ./household { max_households }
import ./protocol { max_line_size }
import ./round { max_subscribers }

pub const options: listener.Options = listener.Options {
  write_timeout: 60s,
  shutdown_timeout: 4s,
  // Without this, one machine on the local network could take every slot. It only applies once
  // three quarters of them are taken, so a class that shares an address still fits.
  max_per_address: max_subscribers,
  files_per_connection: 0,
  memory_per_connection: 256 << 10,  // a batch of records, or a round's results
  // A teacher's connection can hold a population that it has yet to read, and a copy of a round.
  // Her `end` may compute for 5 s on a fast machine, and past the limit she gets no results.
  limits: tasks.Limits { cpu: :per_slice(2m), memory: 128 << 20 },
}

// Has the system end the connection within three minutes of the client vanishing. Keepalive alone
// wouldn't do, since it stops while anything that was sent is unacknowledged. A system that lacks
// one of these options takes longer, which is no reason to turn the client away.
pub fn drop_when_dead(socket: net.Conn) {
  // A record that's sent just before keepalive gives up starts the user timeout again, so each gets
  // half of the three minutes. A user timeout of 0 would mean none.
  claim before Sockets.set_option(_, option, value) {
    match option {
      :keepalive_idle => value is :time(time) and 1s <= time <= 60s
      :keepalive_interval => value is :time(time) and 1s <= time <= 10s
      :user_timeout => value is :time(time) and 1s <= time <= 3m / 2
      else => true
    }
  }

  _ = Sockets.set_option(socket, :keepalive_idle, :time(60s))
  _ = Sockets.set_option(socket, :keepalive_interval, :time(10s))
  _ = Sockets.set_option(socket, :user_timeout, :time(90s))
}

// Never waits. A line that's unfinished or too long is left for the listener's own read.
pub fn take_buffered_line(edit connection: listener.Connection) -> Text? {
  size = try connection.buffered().first_items(max_line_size).find('\n')
  line = connection.buffered()[..size].utf8_lossy()
  connection.skip(size + 1)
  line
}

// A teacher may send a whole population before she reads a reply. If the broker stopped reading
// while it waited for her, each would wait for the other.
pub fn send(edit connection: listener.Connection, client: Client, text: Str) {
  match client {
    :teacher => connection.send_while_reading(text, max_households * max_line_size)
    :student(_) => connection.send(text)
  }
}

// The listener calls this whenever a connection ends, unless handle_connection returned normally.
pub fn send_goodbye(socket: net.Conn, reason: listener.EndReason) {
  why = match reason {
    :full => "the broker is full"
    :draining => "the broker is shutting down"
    :idle => "you were silent for too long"
    :too_long => "a line is at most {max_line_size} bytes"
    :stopped(_) | :closed | :aborted => return
  }

  _ = Net.write(socket, "bye {why}\n")
}
