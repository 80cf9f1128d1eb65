// Sends a client her news, which is her records and each round's results. That goes on while she's
// waiting, for her own next line or for the reply to a study.
import tasks
import server/listener
import ./access
import ./classroom { Client, Cursor }
import ./protocol { max_line_size }
import ./study { Study }
import ./wire
import ./wording

pub fn catch_up(edit connection: listener.Connection, client: Client, edit cursor: Cursor) {
  while access.next_delivery(client, cursor) is some(delivery) {
    wire.send(edit connection, client, match delivery.content {
      :records(records) => records.map(wording.record_line).join("")
      :results(comparison) => wording.comparison_lines(cursor.round, comparison.value)
    })

    cursor = delivery.next
    connection.mark_idle()

    // A long replay mustn't hold up the class. Only a shutdown cancels a connection.
    if not tasks.yield_now() { fail listener.EndReason.draining }
  }
}

// Returns none if there's news first.
pub fn next_line(
  edit connection: listener.Connection,
  client: Client,
  edit cursor: Cursor,
) -> List<u8>? {
  connection.read_line_or(
    max_line_size,
    classroom.news,
    () => access.has_news(client, cursor),
  ) catch reason {
    // The last few households may not have been announced yet, and she's still owed them.
    if client is :student(_) and reason is not :aborted {
      catch_up(edit connection, client, edit cursor)
    }

    fail reason
  }
}

// Tells the task that writes to a connection that its reply has been worked out.
shared port Progress = Work { finish, is_finished }

type Work { has_finished: Bool = false }

// The asker is waiting for news too, and a connection can only wait on one Notify. So this wakes
// the whole class, and whoever has no news goes back to waiting.
fn Work.finish(edit self) {
  @has_finished = true
  classroom.news.wake_all()
}

fn Work.is_finished(self) -> Bool { @has_finished }

// The asker is sent her news while her reply is worked out, or she could fall too far behind.
// `tasks.race` wouldn't do, since it could cut a send short.
pub fn work_out(
  edit connection: listener.Connection,
  client: Client,
  edit cursor: Cursor,
  study: Study,
) -> Text {
  connection.mark_idle()  // Otherwise a shutdown would reset the connection, with no goodbye.
  with Progress = Work {} {
    (_, reply) = tasks.all(
      () => keep_up(edit connection, client, edit cursor),
      () => {
        lines = study.reply()
        Progress.finish()
        lines
      },
    )

    reply else fail listener.EndReason.draining
  }
}

fn keep_up(edit connection: listener.Connection, client: Client, edit cursor: Cursor) {
  while not Progress.is_finished() {
    connection.flush()

    // A client that has closed its sending side may still be waiting for the reply. A shutdown
    // doesn't end this wait, and so it's a short one.
    woke = connection.wait_for(classroom.news, 1s, () => {
      Progress.is_finished() or access.has_news(client, cursor)
    })

    if woke is :timed_out and listener.is_draining() { fail listener.EndReason.draining }
    catch_up(edit connection, client, edit cursor)
  }
}
