// Decides who may run each command, runs it, and words the reply.
import shared_state { Tx }
import ./classroom { Classroom, Client, Shared }
import ./protocol { Command }
import ./refusal { Refusal }
import ./sampling { Seed, Subscription }
import ./wording

// A seed that the broker picks is short enough to write down.
const picked_seeds = 1_000_000

// Keep the logic in `apply`, which is what privacy.stet is about.
pub fn run(client: Client, command: Command) -> Text {
  spare_seed = Random.below(picked_seeds)
  shared_state.change(Shared, (room, tx) => apply(edit room, edit tx, client, command, spare_seed))
}

// `spare_seed` is for a subscription that doesn't give one.
pub fn apply(
  edit room: Classroom,
  edit tx: Tx,
  client: Client,
  command: Command,
  spare_seed: Seed,
) -> Text uses nothing {
  // A student can't add to the population, or bring the true average out early.
  claim if client is not :teacher {
    Classroom.publish never called and Classroom.end_round never called
  }

  match command {
    :status => room.status()
    :publish(household) => {
      if client is not :teacher { fail Refusal.teacher_only }
      "ok published number={room.publish(edit tx, household)}\n"
    }
    :end => {
      if client is not :teacher { fail Refusal.teacher_only }
      "ok ended round={room.end_round(edit tx)}\n"
    }
    :subscribe(method, seed) => {
      :student(student) = client else fail Refusal.student_only
      subscription = Subscription { method, seed: seed else spare_seed }
      round = room.subscribe(student, subscription)
      "ok subscribed round={round} {wording.subscription_text(subscription)}\n"
    }
  }
}
