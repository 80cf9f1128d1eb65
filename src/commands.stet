// Decides who may run each command, runs it, and words the reply.
import shared_state
import ./classroom { Client, Shared }
import ./protocol { Command }
import ./refusal { Refusal }
import ./sampling { Subscription }
import ./wording

// A seed that the broker picks is short enough to write down.
const picked_seeds = 1_000_000

pub fn run(client: Client, command: Command) -> Text {
  // A student can't add to the population, or bring the true average out early.
  claim if client is not :teacher {
    classroom.Classroom.publish never called and classroom.Classroom.end_round never called
  }

  match command {
    :status => shared_state.read(Shared, room => room.status())
    :publish(household) => {
      if client is not :teacher { fail Refusal.teacher_only }
      number = shared_state.change(Shared, (room, tx) => room.publish(edit tx, household))
      "ok published number={number}\n"
    }
    :end => {
      if client is not :teacher { fail Refusal.teacher_only }
      round = shared_state.change(Shared, (room, tx) => room.end_round(edit tx))
      "ok ended round={round}\n"
    }
    :subscribe(method, seed) => {
      :student(student) = client else fail Refusal.student_only
      subscription = Subscription { method, seed: seed else Random.below(picked_seeds) }
      round = shared_state.change(Shared, (room, _) => room.subscribe(student, subscription))
      "ok subscribed round={round} {wording.subscription_text(subscription)}\n"
    }
  }
}
