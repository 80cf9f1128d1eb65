// The state that all connections share, and its rules. A change runs on a draft, so if it fails or
// panics, the state stays as it was and the other connections carry on.
import shared_state { SharedState, Table, Visitor }
import ./household { Household, Number }
import ./name { Name }
import ./refusal { Refusal }
import ./round { Round }
import ./sampling { Subscription }

pub shared port Shared = SharedState<Classroom>

pub type Classroom {
  connected: Table<Name, Bool> = Table(),  // the students who have a connection, as a set
  open: Round = Round.new(1),
}

fn Classroom.visit_tables(edit self, edit visitor: Visitor) {
  @connected.visit(edit visitor)
  @open.visit_tables(edit visitor)
}

pub fn new() -> SharedState<Classroom> { shared_state.new(Classroom {}, Classroom.visit_tables) }

pub fn Classroom.join(edit self, student: Name) {
  if @connected.has(student) { fail Refusal.name_taken }
  @connected.put(student, true)
}

pub fn Classroom.leave(edit self, student: Name) { @connected.remove(student) }

pub fn Classroom.publish(edit self, household: Household) -> Number { @open.publish(household) }

// Returns the number of the round that the subscription is for.
pub fn Classroom.subscribe(edit self, student: Name, subscription: Subscription) -> Int {
  @open.subscribe(student, subscription)
  @open.number
}

pub fn Classroom.status(self) -> Text {
  "ok status round={@open.number} households={@open.household_count()} "
    + "connected={@connected.size()} subscribed={@open.subscriber_count()}\n"
}
