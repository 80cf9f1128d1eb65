// Decides who may run each command, runs it, and words the reply.
import shared_state { Tx }
import ./classroom { Classroom, Client, Shared }
import ./comparison { Entry }
import ./household { max_households }
import ./name { Name }
import ./protocol { Command }
import ./refusal { Refusal }
import ./repetition { Plan }
import ./round { EndedRound, Round }
import ./sampling { Seed, Subscription }
import ./sheet { Sheet }
import ./study { Study }
import ./wording

// A seed that the broker picks is short enough to write down.
const picked_seeds = 1_000_000

// The lines to send, or what the connection has to work them out from.
pub type Reply = ready(Text) | study(Study) | sheet(Sheet)

// Keep the logic in `apply`, which is what privacy.stet is about.
pub fn run(client: Client, command: Command) -> Reply {
  claim before apply(client: actor, command: action) { actor == client and action == command }

  spare_seed = Random.below(picked_seeds)
  shared_state.change(Shared, (room, tx) => apply(edit room, edit tx, client, command, spare_seed))
}

// `spare_seed` is for a subscription that doesn't give one.
pub fn apply(
  edit room: Classroom,
  edit tx: Tx,
  client: Client,
  command: Command,
  spare_seed: Seed,
) -> Reply uses nothing {
  // A student can't add to the population, or bring the true average out early.
  claim if client is not :teacher {
    Classroom.publish never called and Classroom.end_round never called
  }

  // Whatever a student types, the round, its population and everyone else's subscription stay.
  claim if client is :student(student) {
    room.open.number == old room.open.number
      and room.open.population() == old room.open.population()
      and every other: Name {
        other == student
          or room.open.subscription_of(other) == (old room.open).subscription_of(other)
      }
  }

  // Only `end` ends a round, and a teacher's does if there's anything to average and no warning.
  claim (room.open.number != old room.open.number)
    == (client is :teacher
      and command is :end
      and old room.open.population().size > 0
      and not old room.owes_warning)

  // A warning is owed until a teacher's `end` is given it, and that changes nothing else.
  claim if client is :teacher and command is :end and old room.owes_warning {
    succeeds
      and result is :ready(text)
      and text == Refusal.cut_short(room.open.population().size).line()
      and not room.owes_warning
      and identical(room.open, old room.open)
  } else {
    room.owes_warning == old room.owes_warning
  }

  // A teacher's household is added as it was given, if there's room.
  claim if client is :teacher and command is :publish(household) {
    succeeds == (old room.open.population().size < max_households)
      and if succeeds {
        room.open.population() == old room.open.population() + [household]
      }
  }

  // A student gets the method and the seed that they asked for.
  claim if client is :student(student) and command is :subscribe(method, seed) {
    succeeds == (old room.open).accepts(student, method)
      and if succeeds {
        room.open.subscription_of(student) is some(subscription)
          and subscription.method == method
          and subscription.seed == (seed else spare_seed)
      }
  }

  // Anyone gets a kept round's results, in the words that `end` used, and asking changes nothing.
  claim if command is :results(asked) {
    number = asked else room.open.number - 1
    identical(room, old room) and match room.ended_round(number) {
      some(kept) => succeeds
        and result is :ready(text)
        and text
          == "ok results round={number}\n" + wording.comparison_lines(number, kept.comparison.value)
      none => fails
    }
  }

  // `explain` and `repeat` change nothing. They're given only the ended round that was asked for.
  claim if command is :explain(_, asked) | :repeat(_, asked) {
    identical(room, old room)
      and if succeeds {
        result is :study(study)
          and study.round == (asked else room.open.number - 1)
          and study.round < room.open.number
          and room.round(study.round) is some(round)
          and study.households.value == round.population()
          and room.ended_round(study.round)?.comparison.true_average == study.true_average
      }
  }

  // `explain` describes the named subscriber or else the asker, by her line of the results.
  claim if command is :explain(named, asked) {
    match (room.ended_round(asked else room.open.number - 1), subject(client, named)) {
      (some(kept), some(student)) => match kept.comparison.entry_of(student) {
        some(entry) => succeeds and result is :study(study) and study.question == :explain(entry)
        none => fails
      }
      else => fails
    }
  }

  // A kept round can be repeated as asked, up to 10,000,000 households in all.
  claim if command is :repeat(plan, asked) {
    succeeds
        == (room.ended_round(asked else room.open.number - 1) is some(kept)
          and plan.times * kept.comparison.households <= 10_000_000)
      and if succeeds { result is :study(study) and study.question == :repeat(plan) }
  }

  // `sample` changes nothing. It's granted for any subscriber of a kept round, and in the open one
  // for the asker's own sample.
  claim if command is :sample(named, asked) {
    identical(room, old room) and every student: Name {
      if subject(client, named) == student {
        succeeds == may_have_table(room, client, table_round(room, asked), student)
      }
    }
  }

  // It's about the round and the subscriber that were asked for.
  claim if command is :sample(named, asked) and succeeds {
    result is :sheet(sheet)
      and sheet.round == table_round(room, asked)
      and subject(client, named) == sheet.subscriber.student
      and room.round(sheet.round) is some(round)
      and sheet.is_from(round)
  }

  // A table of the open round has the asker's own method and seed.
  claim if succeeds and result is :sheet(sheet) and sheet.round >= room.open.number {
    client is :student(asker) and room.open.subscription_of(asker) == sheet.subscriber.subscription
  }

  claim room.continues(old room)

  match command {
    :status => :ready(room.status())
    :publish(household) => {
      if client is not :teacher { fail Refusal.teacher_only }
      :ready("ok published number={room.publish(edit tx, household)}\n")
    }
    :end => {
      if client is not :teacher { fail Refusal.teacher_only }

      // Failing would undo the change, and then every `end` would be refused.
      if room.take_warning() {
        return :ready(Refusal.cut_short(room.open.household_count()).line())
      }

      :ready("ok ended round={room.end_round(edit tx)}\n")
    }
    :subscribe(method, seed) => {
      :student(student) = client else fail Refusal.student_only
      subscription = Subscription { method, seed: seed else spare_seed }
      round = room.subscribe(student, subscription)
      :ready("ok subscribed round={round} {wording.subscription_text(subscription)}\n")
    }
    :results(asked) => :ready(results(room, asked))
    :explain(named, asked) => :study(explain(room, client, named, asked))
    :repeat(plan, asked) => :study(repeat(room, plan, asked))
    :sample(named, asked) => :sheet(sample(room, client, named, asked))
  }
}

spec fn table_round(room: Classroom, asked: Int?) -> Int {
  asked else room.open.number - Int(room.open.population().size == 0)
}

spec fn may_have_table(room: Classroom, client: Client, number: Int, student: Name) -> Bool {
  round = room.round(number) else return false
  subscription = round.subscription_of(student) else return false
  number < room.open.number
    or (round.population().size > 0
      and client is :student(asker)
      and round.subscription_of(asker) == subscription)
}

fn results(room: Classroom, asked: Int?) -> Text {
  ended = find_ended(room, asked)
  number = ended.round.number
  "ok results round={number}\n" + wording.comparison_lines(number, ended.comparison.value)
}

fn explain(room: Classroom, client: Client, named: Text?, asked: Int?) -> Study {
  ended = find_ended(room, asked)
  Study(ended, :explain(find_entry(ended, client, named)))
}

fn repeat(room: Classroom, plan: Plan, asked: Int?) -> Study {
  ended = find_ended(room, asked)
  most = repetition.most_times(ended.comparison.households)
  if plan.times > most { fail Refusal.too_many_times(most) }
  Study(ended, :repeat(plan))
}

fn sample(room: Classroom, client: Client, named: Text?, asked: Int?) -> Sheet {
  if means_open_round(room.open, asked) { return open_sheet(room.open, client, named) }
  ended = find_ended(room, asked)
  Sheet(ended.round, find_entry(ended, client, named).subscriber)
}

// The open round has no tables until its first household. From then on it's the default.
fn means_open_round(open: Round, asked: Int?) -> Bool {
  open.household_count() > 0 and (asked is none or asked == open.number)
}

// The round that was asked for, or else the last one that ended.
fn find_ended(room: Classroom, asked: Int?) -> read EndedRound {
  room.ended_round(asked else room.open.number - 1) else fail Refusal.no_results
}

fn find_entry(ended: EndedRound, client: Client, named: Text?) -> Entry {
  student = subject(client, named) else fail Refusal.not_subscribed
  ended.comparison.entry_of(student) else fail Refusal.not_subscribed
}

// Until a round ends, nobody is told an income outside her own sample. So she only gets a
// classmate's table if the two have the same method and seed.
fn open_sheet(open: Round, client: Client, named: Text?) -> Sheet {
  student = subject(client, named) else fail Refusal.not_subscribed
  subscriber = open.find_subscriber(student) else fail Refusal.not_subscribed
  :student(asker) = client else fail Refusal.still_hidden
  if open.find_subscriber(asker)?.subscription != subscriber.subscription {
    fail Refusal.still_hidden
  }

  Sheet(open, subscriber)
}

// Whose sample `explain` or `sample` is about. A student who gives no name means herself.
fn subject(client: Client, named: Text?) -> Text? {
  if named is none and client is :student(student) { student } else { named }
}
