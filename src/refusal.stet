// Why a line was refused. The client gets "error", the case's name and the advice.
pub table Refusal | advice: Str {
  sign_in         | "begin with: join NAME"
  bad_name        | "a name is 1 to 32 of a-z, 0-9, - and _"
  name_taken      | "someone with that name is connected"
  unknown_command | "there is no such command"
}

pub fn Refusal.line(self) -> Text { "error {@name}: {@advice}\n" }
