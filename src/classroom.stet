// The state that all connections share, and its rules. A change runs on a draft, so if it fails or
// panics, the state stays as it was and the other connections carry on.
//
// Nothing is queued for a client. Each connection keeps a Cursor, and asks for what comes after it.
// So a late student gets the whole sample, and a slow one holds nobody up.
import shared_state { SharedState, Table, Tx, Visitor }
import tasks
import ./comparison { Comparison }
import ./household { Household, Number }
import ./method { Rate }
import ./name { Name }
import ./refusal { Refusal }
import ./round { EndedRound, Round }
import ./sampling { Record, Subscription }

// How many ended rounds are kept, for clients that are still reading them or ask about them.
pub const kept_rounds = 8

// Woken when a client may have something new to be sent.
pub const news = tasks.Notify.new()

// Waking a full class costs as much as publishing many households, so it's woken just once for all
// that come within this time. That has to leave most of a tenth of a second for sending them.
const gathering_time = 40ms
const household_added = tasks.Notify.new()

// Runs beside the connections, so the class is woken whatever becomes of the teacher's.
pub fn announce_households() {
  while household_added.wait() is :woke and tasks.sleep(gathering_time) is :woke { news.wake_all() }
}

pub type Client = teacher | student(Name)

pub shared port Shared = SharedState<Classroom>

pub type Classroom {
  connected: Table<Name, Bool> = Table(),  // the students who have a connection, as a set
  pub readonly open: Round,
  // A teacher's connection broke while the open round had households, and no `end` has been told.
  pub readonly owes_warning: Bool = false,
  // the rounds just before the open one, by number
  ended: Table<Int, Frozen<EndedRound>> = Table(),
}
  claim @open.number >= 1
  claim every number: Int {
    @ended.has(number) == (max(1, @open.number - kept_rounds) <= number < @open.number)
  }

  claim every number: Int {
    if @ended.get(number) is some(ended) { ended.round.number == number }
  }

  // No change, now or added later, takes back what a client may already have been sent.
  claim every method { @continues(old self) }

  // A round's results stay as they were when it ended, for as long as it's kept.
  claim every method {
    every number: Int {
      if (old self).ended_round(number) is some(was) and @ended_round(number) is some(now) {
        identical(now.comparison, was.comparison)
      }
    }
  }

  // A warning is about the open round, which can't end while it's owed.
  claim if @owes_warning { @open.population().size > 0 }
  claim every method {
    if old @owes_warning { @open.number == old @open.number }
  }

  claim every method except [take_warning] { @owes_warning or not old @owes_warning }

  // Every round has the highest rate that the broker started with.
  claim every method { @open.max_rate == old @open.max_rate }

// The round with this number, if it's open or still kept.
pub spec fn Classroom.round(self, number: Int) -> Round? {
  if number == @open.number { @open } else { @ended.get(number)?.round }
}

// The round with this number, if it has ended and is still kept.
pub fn Classroom.ended_round(self, number: Int) -> read EndedRound? {
  // The last eight rounds have results, and the open one has none.
  claim (result is not none) == (number >= 1 and @open.number - 8 <= number < @open.number)

  @ended.get(number)?.value
}

pub spec fn Classroom.continues(self, earlier: Classroom) -> Bool {
  @open.number >= earlier.open.number and every number: Int {
    if earlier.round(number) is some(was) and @round(number) is some(now) { now.continues(was) }
  }
}

// Whether the two are the same, apart from which households the open round has. A field that's
// added here is shown by privacy.stet to hold nothing about them.
pub spec fn Classroom.differs_only_in_households(self, other: Classroom) -> Bool {
  identical(@connected, other.connected)
    and identical(@ended, other.ended)
    and @owes_warning == other.owes_warning
    and @open.differs_only_in_households(other.open)
}

fn Classroom.visit_tables(edit self, edit visitor: Visitor) {
  @connected.visit(edit visitor)
  @open.visit_tables(edit visitor)
  @ended.visit(edit visitor)
}

pub fn new(max_rate: Rate) -> SharedState<Classroom> {
  shared_state.new(Classroom { open: Round.new(1, max_rate) }, Classroom.visit_tables)
}

pub fn Classroom.join(edit self, student: Name) {
  claim identical(@open, old @open) and identical(@ended, old @ended)

  // A name is given out only if it's free, and nobody else loses theirs.
  claim fails == (old @connected).has(student)
  claim every other: Name {
    @connected.has(other) == (other == student or (old @connected).has(other))
  }

  if @connected.has(student) { fail Refusal.name_taken }
  @connected.put(student, true)
}

pub fn Classroom.leave(edit self, student: Name) {
  claim identical(@open, old @open) and identical(@ended, old @ended)
  claim every other: Name {
    @connected.has(other) == (other != student and (old @connected).has(other))
  }

  @connected.remove(student)
}

pub fn Classroom.publish(edit self, edit tx: Tx, household: Household) -> Number {
  tx.wake_all(household_added)
  @open.publish(household)
}

// Returns the number of the round that the subscription is for.
pub fn Classroom.subscribe(edit self, student: Name, subscription: Subscription) -> Int {
  @open.subscribe(student, subscription)
  @open.number
}

// A teacher's connection has broken, so some of what she sent may never have arrived.
pub fn Classroom.note_break(edit self) {
  claim identical(self, Classroom { ..old self, owes_warning: @open.population().size > 0 })

  @owes_warning = @open.household_count() > 0
}

// Returns whether a warning was owed, which the caller then has to give.
pub fn Classroom.take_warning(edit self) -> Bool { replace(edit @owes_warning, false) }

// Ends the open round, opens the next, and returns the number of the one that ended.
pub fn Classroom.end_round(edit self, edit tx: Tx) -> Int {
  proved require not @owes_warning

  claim fails == (old @open.population().size == 0)

  // The round is kept just as it was, and so EndedRound's claim ties its comparison to it.
  claim if succeeds {
    result == old @open.number
      and @ended.get(result) is some(ended)
      and identical(ended.round, old @open)
  }

  // The next round starts empty.
  claim if succeeds {
    @open.number == result + 1
      and @open.population().size == 0
      and every student: Name { @open.subscription_of(student) is none }
  }

  // The other rounds that are still kept haven't changed.
  claim every earlier in @open.number - kept_rounds..old @open.number {
    identical(@ended.get(earlier), (old @ended).get(earlier))
  }

  if @open.household_count() == 0 { fail Refusal.empty_round }
  number = @open.number
  round = replace(edit @open, Round.new(number + 1, @open.max_rate))
  @ended.put(number, Frozen.of(EndedRound(round)))
  @ended.remove(number - kept_rounds)
  tx.wake_all(news)
  number
}

pub fn Classroom.status(self) -> Text {
  "ok status round={@open.number} households={@open.household_count()} "
    + "connected={@connected.size()} subscribed={@open.subscriber_count()}\n"
}

// How far a connection has got: it's in this round, and done with the first `skipped` households.
pub data Cursor { round: Int, skipped: Size = 0 }

// What to send a client next, and where that leaves its cursor.
pub data Delivery { content: Content, next: Cursor }
pub type Content = records(List<Record>) | results(Frozen<Comparison>)

// The client's round is no longer kept.
pub data FellBehind {}

// Whether a client could have got this far. Only a subscriber gets past a round's start.
pub spec fn Classroom.is_reachable(self, client: Client, cursor: Cursor) -> Bool {
  1 <= cursor.round <= @open.number
    and if cursor.skipped > 0 and @round(cursor.round) is some(round) {
      cursor.skipped <= round.population().size
        and client is :student(student)
        and round.subscription_of(student) is not none
    }
}

// The records of its round that a client has been sent, by the time that it has this cursor.
pub spec fn Classroom.sent(self, client: Client, cursor: Cursor) -> [Record] {
  :student(student) = client else return []
  round = @round(cursor.round) else return []
  round.sample_through(student, cursor.skipped)
}

// A client's sample of all the households that a round has so far.
pub spec fn Classroom.whole_sample(self, client: Client, number: Int) -> [Record] {
  :student(student) = client else return []
  round = @round(number) else return []
  round.sample_through(student, round.population().size)
}

// Whatever happens between two deliveries, the second starts from what was sent by the first.
pub proof fn cursors_keep_their_meaning(
  earlier: Classroom,
  later: Classroom,
  client: Client,
  cursor: Cursor,
) {
  require later.continues(earlier), earlier.is_reachable(client, cursor)
  claim later.is_reachable(client, cursor)
  claim if later.round(cursor.round) is not none {
    later.sent(client, cursor) == earlier.sent(client, cursor)
  }
}

// A new connection starts at the beginning of the open round.
pub fn Classroom.first_cursor(self) -> Cursor {
  claim result.round == @open.number
  claim every client: Client {
    @is_reachable(client, result) and @sent(client, result).size == 0
  }

  Cursor { round: @open.number }
}

pub fn Classroom.has_news(self, client: Client, cursor: Cursor) -> Bool {
  cursor.round < @open.number
    or (client is :student(student) and @open.has_more_for(student, cursor.skipped))
}

// Returns none if the client is up to date. A round's results come after the last of its records.
pub fn Classroom.delivery(self, client: Client, cursor: Cursor) -> Delivery? {
  require cursor.round <= @open.number

  // A client in the open round gets no results.
  claim if succeeds and result is some(delivery) and delivery.content is :results(_) {
    cursor.round < @open.number
  }

  // A client is only cut off if its round is no longer kept, and is woken for anything that's due.
  claim fails == (@round(cursor.round) is none)
  claim @has_news(client, cursor) == (fails or result is not none)

  // A client that's up to date has all of its sample of the open round.
  claim if succeeds and result is none {
    cursor.round == @open.number and @sent(client, cursor) == @whole_sample(client, cursor.round)
  }

  // Records carry on from the ones before, with no gap or repeat.
  claim if succeeds and result is some(delivery) and delivery.content is :records(records) {
    delivery.next.round == cursor.round
      and delivery.next.skipped > cursor.skipped
      and @sent(client, cursor) + records == @sent(client, delivery.next)
  }

  // The results are their round's own. They come after the whole sample, and just before the start
  // of the next round.
  claim if succeeds and result is some(delivery) and delivery.content is :results(comparison) {
    @ended.get(cursor.round) is some(ended)
      and identical(comparison, ended.comparison)
      and identical(@ended_round(cursor.round)?.comparison, some(comparison))
      and ended.round.is_compared_in(comparison.value)
      and @sent(client, cursor) == @whole_sample(client, cursor.round)
      and delivery.next.round == cursor.round + 1
      and delivery.next.skipped == 0
  }

  // My estimate is made from exactly what I was sent.
  claim if succeeds and result is some(delivery) and delivery.content is :results(comparison) {
    every section in comparison.sections {
      every entry in section.entries {
        if client == :student(entry.subscriber.student) {
          entry.is_made_from(@sent(client, cursor))
        }
      }
    }
  }

  claim if @is_reachable(client, cursor) and succeeds and result is some(delivery) {
    @is_reachable(client, delivery.next)
  }

  if cursor.round == @open.number { return next_records(@open, client, cursor) }
  ended = @ended_round(cursor.round) else fail FellBehind {}
  next_records(ended.round, client, cursor)
    else Delivery { content: :results(ended.comparison), next: Cursor { round: cursor.round + 1 } }
}

fn next_records(round: Round, client: Client, cursor: Cursor) -> Delivery? {
  :student(student) = client else return none
  if not round.has_more_for(student, cursor.skipped) { return none }
  batch = round.batch_for(student, cursor.skipped)
  Delivery { content: :records(batch.records), next: Cursor { ..cursor, skipped: batch.through } }
}
