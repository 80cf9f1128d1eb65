// Decides who may run each command, runs it, and words the reply.
import shared_state
import ./classroom { Shared }
import ./name { Name }
import ./protocol { Command }
import ./refusal { Refusal }

pub type Client = teacher | student(Name)

pub fn run(client: Client, command: Command) -> Text {
  match command {
    :status => shared_state.read(Shared, room => room.status())
    :publish(household) => {
      if client is not :teacher { fail Refusal.teacher_only }
      number = shared_state.change(Shared, (room, _) => room.publish(household))
      "ok published number={number}\n"
    }
  }
}
