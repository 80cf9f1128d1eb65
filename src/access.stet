// These six functions and `commands.run` are a connection's only ways to the classroom.
// privacy.stet proves what each may show, so keep them to the one call.
import shared_state
import ./classroom { Client, Cursor, Delivery, Shared }
import ./name { Name }

pub fn join(student: Name) { shared_state.change(Shared, (room, _) => room.join(student)) }

pub fn leave(student: Name) {
  shared_state.change(Shared, (room, _) => room.leave(student))
}

pub fn note_break() { shared_state.change(Shared, (room, _) => room.note_break()) }

pub fn first_cursor() -> Cursor { shared_state.read(Shared, room => room.first_cursor()) }

pub fn has_news(client: Client, cursor: Cursor) -> Bool {
  shared_state.read(Shared, room => room.has_news(client, cursor))
}

pub fn next_delivery(client: Client, cursor: Cursor) -> Delivery? {
  shared_state.read(Shared, room => room.delivery(client, cursor))
}
