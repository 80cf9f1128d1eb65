// Decides who may run each command, runs it, and words the reply.
import shared_state { Tx }
import ./classroom { Classroom, Client, Shared }
import ./household { max_households }
import ./name { Name }
import ./protocol { Command }
import ./questions { subject }
import ./refusal { Refusal }
import ./repetition { Plan }
import ./sampling { Seed, Subscription }
import ./sheet { Sheet }
import ./study { Study }
import ./wording

// A seed that the broker picks is short enough to write down.
const picked_seeds = 1_000_000

// The lines to send, or what the connection has to work them out from.
pub type Reply = ready(Text) | study(Study) | sheet(Sheet)

// Keep the logic in `apply`, which is what privacy.stet is about.
pub fn run(client: Client, command: Command) -> Reply {
  claim before apply(client: actor, command: action) { actor == client and action == command }

  spare_seed = Random.below(picked_seeds)
  shared_state.change(Shared, (room, tx) => apply(edit room, edit tx, client, command, spare_seed))
}

// `spare_seed` is for a subscription that doesn't give one.
pub fn apply(
  edit room: Classroom,
  edit tx: Tx,
  client: Client,
  command: Command,
  spare_seed: Seed,
) -> Reply uses nothing {
  // A student can't add to the population, or bring the true average out early.
  claim if client is not :teacher {
    Classroom.publish never called and Classroom.end_round never called
  }

  // Whatever a student types, the round, its population and everyone else's subscription stay.
  claim if client is :student(student) {
    room.open.number == old room.open.number
      and room.open.population() == old room.open.population()
      and every other: Name {
        other == student
          or room.open.subscription_of(other) == (old room.open).subscription_of(other)
      }
  }

  // Only `end` ends a round, and a teacher's does if there's anything to average and no warning.
  claim (room.open.number != old room.open.number)
    == (client is :teacher
      and command is :end
      and old room.open.population().size > 0
      and not old room.owes_warning)

  // A warning is owed until a teacher's `end` is given it, and that changes nothing else.
  claim if client is :teacher and command is :end and old room.owes_warning {
    succeeds
      and result is :ready(text)
      and text == Refusal.cut_short(room.open.population().size).line()
      and not room.owes_warning
      and identical(room.open, old room.open)
  } else {
    room.owes_warning == old room.owes_warning
  }

  // A teacher's household is added as it was given, if there's room.
  claim if client is :teacher and command is :publish(household) {
    succeeds == (old room.open.population().size < max_households)
      and if succeeds {
        room.open.population() == old room.open.population() + [household]
      }
  }

  // A student gets the method and the seed that they asked for.
  claim if client is :student(student) and command is :subscribe(method, seed) {
    succeeds == (old room.open).accepts(student, method)
      and if succeeds {
        room.open.subscription_of(student) is some(subscription)
          and subscription.method == method
          and subscription.seed == (seed else spare_seed)
      }
  }

  // A question changes nothing.
  claim if command is :results(_) | :explain(_, _) | :repeat(_, _) | :sample(_, _) {
    identical(room, old room)
  }

  // Anyone gets a kept round's results, in the words that `end` used.
  claim if command is :results(asked) {
    number = asked else room.open.number - 1
    match room.ended_round(number) {
      some(kept) => succeeds
        and result is :ready(text)
        and text
          == "ok results round={number}\n" + wording.comparison_lines(number, kept.comparison.value)
      none => fails
    }
  }

  // The other questions go by the three rules below, where a refusal is a reply of none.
  claim {
    reply: Reply? = if succeeds { result } else { none }
    match command {
      :explain(named, asked) => answers_explain(reply, room, client, named, asked)
      :repeat(plan, asked) => answers_repeat(reply, room, plan, asked)
      :sample(named, asked) => answers_sample(reply, room, client, named, asked)
      else => true
    }
  }

  // A table of the open round has the asker's own method and seed.
  claim if succeeds and result is :sheet(sheet) and sheet.round >= room.open.number {
    client is :student(asker) and room.open.subscription_of(asker) == sheet.subscriber.subscription
  }

  claim room.continues(old room)

  match command {
    :status => :ready(room.status())
    :publish(household) => {
      if client is not :teacher { fail Refusal.teacher_only }
      :ready("ok published number={room.publish(edit tx, household)}\n")
    }
    :end => {
      if client is not :teacher { fail Refusal.teacher_only }

      // Failing would undo the change, and then every `end` would be refused.
      if room.take_warning() {
        return :ready(Refusal.cut_short(room.open.household_count()).line())
      }

      :ready("ok ended round={room.end_round(edit tx)}\n")
    }
    :subscribe(method, seed) => {
      :student(student) = client else fail Refusal.student_only
      subscription = Subscription { method, seed: seed else spare_seed }
      round = room.subscribe(student, subscription)
      :ready("ok subscribed round={round} {wording.subscription_text(subscription)}\n")
    }
    :results(asked) => :ready(questions.results(room, asked))
    :explain(named, asked) => :study(questions.explain(room, client, named, asked))
    :repeat(plan, asked) => :study(questions.repeat(room, plan, asked))
    :sample(named, asked) => :sheet(questions.sample(room, client, named, asked))
  }
}

// `explain` describes the named subscriber or else the asker, by her line of the results.
pub spec fn answers_explain(
  reply: Reply?,
  room: Classroom,
  client: Client,
  named: Text?,
  asked: Int?,
) -> Bool {
  kept = room.ended_round(asked else room.open.number - 1) else return reply is none
  student = subject(client, named) else return reply is none
  entry = kept.comparison.entry_of(student) else return reply is none
  reply is some(:study(study)) and study.question == :explain(entry) and is_of(study, room, asked)
}

// A kept round can be repeated as asked, up to 10,000,000 households in all.
pub spec fn answers_repeat(reply: Reply?, room: Classroom, plan: Plan, asked: Int?) -> Bool {
  kept = room.ended_round(asked else room.open.number - 1) else return reply is none
  if plan.times * kept.comparison.households > 10_000_000 { return reply is none }
  reply is some(:study(study)) and study.question == :repeat(plan) and is_of(study, room, asked)
}

// Both are given only the ended round that was asked for.
spec fn is_of(study: Study, room: Classroom, asked: Int?) -> Bool {
  study.round == (asked else room.open.number - 1)
    and study.round < room.open.number
    and room.round(study.round) is some(round)
    and study.households.value == round.population()
    and room.ended_round(study.round)?.comparison.true_average == study.true_average
}

// `sample` is about the round and the subscriber that were asked for. It's granted for any
// subscriber of a kept round, and in the open one for the asker's own sample.
pub spec fn answers_sample(
  reply: Reply?,
  room: Classroom,
  client: Client,
  named: Text?,
  asked: Int?,
) -> Bool {
  number = asked else room.open.number - Int(room.open.population().size == 0)
  (every student: Name {
    if subject(client, named) == student {
      (reply is not none) == may_have_table(room, client, number, student)
    }
  })
    and if reply is not none {
      reply is some(:sheet(sheet))
        and sheet.round == number
        and subject(client, named) == sheet.subscriber.student
        and room.round(number) is some(round)
        and sheet.is_from(round)
    }
}

spec fn may_have_table(room: Classroom, client: Client, number: Int, student: Name) -> Bool {
  round = room.round(number) else return false
  subscription = round.subscription_of(student) else return false
  number < room.open.number
    or (round.population().size > 0
      and client is :student(asker)
      and round.subscription_of(asker) == subscription)
}
