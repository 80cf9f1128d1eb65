// The commands that ask about a round: `results`, `explain`, `repeat` and `sample`. They only read
// the classroom, and `commands.apply` has the claims about their replies.
import ./classroom { Classroom, Client }
import ./comparison { Entry }
import ./refusal { Refusal }
import ./repetition { Plan }
import ./round { EndedRound, Round }
import ./sheet { Sheet }
import ./study { Study }
import ./wording

pub fn results(room: Classroom, asked: Int?) -> Text {
  ended = find_ended(room, asked)
  number = ended.round.number
  "ok results round={number}\n" + wording.comparison_lines(number, ended.comparison.value)
}

pub fn explain(room: Classroom, client: Client, named: Text?, asked: Int?) -> Study {
  ended = find_ended(room, asked)
  Study(ended, :explain(find_entry(ended, client, named)))
}

pub fn repeat(room: Classroom, plan: Plan, asked: Int?) -> Study {
  ended = find_ended(room, asked)
  most = repetition.most_times(ended.comparison.households)
  if plan.times > most { fail Refusal.too_many_times(most) }
  Study(ended, :repeat(plan))
}

pub fn sample(room: Classroom, client: Client, named: Text?, asked: Int?) -> Sheet {
  if means_open_round(room.open, asked) { return open_sheet(room.open, client, named) }
  ended = find_ended(room, asked)
  Sheet(ended.round, find_entry(ended, client, named).subscriber)
}

// The open round has no tables until its first household. From then on it's the default.
fn means_open_round(open: Round, asked: Int?) -> Bool {
  open.household_count() > 0 and (asked is none or asked == open.number)
}

// The round that was asked for, or else the last one that ended.
fn find_ended(room: Classroom, asked: Int?) -> read EndedRound {
  room.ended_round(asked else room.open.number - 1) else fail Refusal.no_results
}

fn find_entry(ended: EndedRound, client: Client, named: Text?) -> Entry {
  student = subject(client, named) else fail Refusal.not_subscribed
  ended.comparison.entry_of(student) else fail Refusal.not_subscribed
}

// Until a round ends, nobody is told an income outside her own sample. So she only gets a
// classmate's table if the two have the same method and seed.
fn open_sheet(open: Round, client: Client, named: Text?) -> Sheet {
  student = subject(client, named) else fail Refusal.not_subscribed
  subscriber = open.find_subscriber(student) else fail Refusal.not_subscribed
  :student(asker) = client else fail Refusal.still_hidden
  if open.find_subscriber(asker)?.subscription != subscriber.subscription {
    fail Refusal.still_hidden
  }

  Sheet(open, subscriber)
}

// Whose sample `explain` or `sample` is about. A student who gives no name means herself.
pub fn subject(client: Client, named: Text?) -> Text? {
  if named is none and client is :student(student) { student } else { named }
}
