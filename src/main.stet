// TEACHERS=name:token [STUDENTS=name:code,…] broker --listen HOST:PORT [--max-rate RATE]
//
// Streams one made-up population to a class, where each student's subscription is a sampling
// method. README.md has the protocol.

import cli
import net
import tasks
import server/listener
import ./access
import ./average
import ./classroom { Shared }
import ./commands
import ./pages
import ./privacy
import ./protocol
import ./roster
import ./sheet
import ./talk
import ./teachers
import ./wire

// The true average isn't even worked out, except in ending a round.
claim never uses average.true_average except [classroom.Classroom.end_round]

// The only way to publish or to end a round is a command, from a connection that has signed in.
claim never uses classroom.Classroom.publish except [commands.apply]
claim never uses classroom.Classroom.end_round except [commands.apply]
claim never uses commands.apply except [commands.run]
claim never uses commands.run except [talk.handle_connection]

// Only a teacher's connection can leave a warning, and only a command can use one up.
claim never uses access.note_break except [talk.serve_teacher]
claim never uses classroom.Classroom.take_warning except [commands.apply]

// There's no way around the roster, to a name or to its sample.
claim never uses access.join except [talk.handle_connection]
claim never uses access.next_delivery except [talk.handle_connection]

claim before talk.handle_connection(students: given) {
  last roster.from_env returned listed and identical(given, listed)
}

// A table's households are only read to pick out its rows.
claim never uses pages.Snapshot.page except [sheet.Sheet.size, sheet.Sheet.piece]

// The classroom is only reached in the ways that privacy.stet covers.
claim never uses Shared except [
  commands.run,
  access.join,
  access.leave,
  access.note_break,
  access.first_cursor,
  access.has_news,
  access.next_delivery,
]

// The teacher gets the costliest round's results on a slow machine. Her `end` computes for up to
// five seconds on a fast one, and the processor limit has to allow for twelve times that. It's a
// limit on each stretch of work, or a long lesson could use it up.
claim before listener.serve(options: options) {
  options.limits.cpu is :per_slice(limit) and limit >= 12 * 5s
}

data Options {
  listen: net.Address,     // where the teacher and the students connect
  max_rate: Text = "50%",  // the greatest chance that a subscription may give a household
}

Options is cli.Cli { max_rate as "--max-rate RATE" }

// The exit code is 2 for a bad option or setting, and 1 for any other failure.
fn main() {
  Options { listen: address, max_rate: rate_text } = cli.read<Options>("broker")
  max_rate = protocol.parse_rate(rate_text) catch _ {
    fail cli.invalid("broker", "--max-rate is from 0.01% to 100%, with at most two decimals")
  }

  tokens = teachers.from_env()
  students = roster.from_env(tokens)
  with Shared = classroom.new(max_rate) {
    has_listened = listener.serve(
      address.host,
      address.port,
      // `join NAME CODE` can look like HTTP. A real request is refused as a bad first line.
      listener.Options { ..wire.options, http: students is not none },
      port => Console.line("listening on {address.line_with_port(port)}"),
      connection => talk.handle_connection(edit connection, tokens, students),
      wire.send_goodbye,
      background: classroom.announce_households,
    )
    if not has_listened { tasks.quit(1) }
  }
}
