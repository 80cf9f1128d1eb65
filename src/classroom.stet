// The state that all connections share, and its rules. A change runs on a draft, so if it fails or
// panics, the state stays as it was and the other connections carry on.
//
// Nothing is queued for a client. Each connection keeps a Cursor, and asks for what comes after it.
// So a late student gets the whole sample, and a slow one holds nobody up.
import shared_state { SharedState, Table, Tx, Visitor }
import tasks
import ./household { Household, Number }
import ./name { Name }
import ./refusal { Refusal }
import ./round { Round }
import ./sampling { Record, Subscription }

// Woken when a client may have something new to be sent.
pub const news = tasks.Notify.new()

pub type Client = teacher | student(Name)

pub shared port Shared = SharedState<Classroom>

pub type Classroom {
  connected: Table<Name, Bool> = Table(),  // the students who have a connection, as a set
  open: Round = Round.new(1),
}

fn Classroom.visit_tables(edit self, edit visitor: Visitor) {
  @connected.visit(edit visitor)
  @open.visit_tables(edit visitor)
}

pub fn new() -> SharedState<Classroom> { shared_state.new(Classroom {}, Classroom.visit_tables) }

pub fn Classroom.join(edit self, student: Name) {
  if @connected.has(student) { fail Refusal.name_taken }
  @connected.put(student, true)
}

pub fn Classroom.leave(edit self, student: Name) { @connected.remove(student) }

pub fn Classroom.publish(edit self, edit tx: Tx, household: Household) -> Number {
  tx.wake_all(news)
  @open.publish(household)
}

// Returns the number of the round that the subscription is for.
pub fn Classroom.subscribe(edit self, student: Name, subscription: Subscription) -> Int {
  @open.subscribe(student, subscription)
  @open.number
}

pub fn Classroom.status(self) -> Text {
  "ok status round={@open.number} households={@open.household_count()} "
    + "connected={@connected.size()} subscribed={@open.subscriber_count()}\n"
}

// How far a connection has got: it's in this round, and done with the first `skipped` households.
pub data Cursor { round: Int, skipped: Size = 0 }

// What to send a client next, and where that leaves its cursor.
pub data Delivery { records: List<Record>, next: Cursor }

// A new connection starts at the beginning of the open round.
pub fn Classroom.first_cursor(self) -> Cursor { Cursor { round: @open.number } }

pub fn Classroom.has_news(self, client: Client, cursor: Cursor) -> Bool {
  client is :student(student) and @open.has_more_for(student, cursor.skipped)
}

// Returns none if the client is up to date.
pub fn Classroom.delivery(self, client: Client, cursor: Cursor) -> Delivery? {
  if client is :student(student) and @open.has_more_for(student, cursor.skipped) {
    batch = @open.batch_for(student, cursor.skipped)
    return Delivery { records: batch.records, next: Cursor { ..cursor, skipped: batch.through } }
  }

  none
}
